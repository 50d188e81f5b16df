import ./plans
import ./state { Release, State }

// Each number adds a release, and says how far back the one that it follows is.
pub type Shape = List<u8> where it.size <= 11

// The releases are r0, r1 and so on.
pub fn with_releases(shape: Shape) -> State {
  var state = State {}, depths: List<Int> = [0]
  state.releases.put("r0", Release { branch: "r0", follows: none, depth: 0 })
  for last, back in shape {
    (name, parent) = ("r{last + 1}", last - Int(back) % (last + 1))
    depth = depths[parent] + 1
    depths.push(depth)
    state.releases.put(name, Release { branch: name, follows: "r{parent}", depth })
  }

  state
}

test "a release's span has its descendants, and no other release" (shape: Shape) {
  releases = with_releases(shape).releases
  (tree, names) = (Tree(releases), releases.all().keys())
  expect names.map(name => tree.number(name)).sorted() == List.filled_by(tree.size(), i => i)
  for name in names {
    ancestors = plans.lineage(releases, name).depths
    expect names.all(other => tree.span(other).has(tree.number(name)) == ancestors.has(other))
  }
}
