// Numbers the releases so that each one is directly followed by all those that descend from it.
// Descent is then a comparison of numbers, and needs no lineage.
import ./names { Name }
import ./state { Releases }

// The numbers of a release and its descendants. `start` is the release's own, and `end` is one past
// the last of them.
pub data Span { start: Int, end: Int }

pub fn Span.has(self, number: Int) -> Bool { @start <= number < @end }

pub type Tree { spans: Map<Name, Span> }

pub fn Tree.new(releases: Releases) -> Tree {
  parents_first = releases.all().to_list().sorted_by(((_, release)) => release.depth)
  var sizes = Map.of(parents_first, ((name, _)) => (name, 1))
  for _, (name, release) in reverse parents_first {
    if release.follows is some(parent) { sizes[parent] += sizes[name] }
  }

  // A span begins with just its own release, and grows by each child's size as that's placed.
  var spans = Map<Name, Span>()
  for (name, release) in parents_first {
    var start = 0  // Only the very first release follows no other.
    if release.follows is some(parent) {
      start = spans[parent].end
      spans[parent].end += sizes[name]
    }

    spans[name] = Span { start, end: start + 1 }
  }

  Tree { spans }
}

pub fn Tree.size(self) -> Size { @spans.size }

pub fn Tree.span(self, release: Str) -> Span {
  @spans.get(release) else panic("a release that's in use was removed")
}

pub fn Tree.number(self, release: Str) -> Int { @span(release).start }
