// Where one change stands in every release. That only differs from the release before where the
// change has a record, so the work goes by the number of records, and not of releases.
import ./history { Record }
import ./standings { Standing }
import ./trees { Span, Tree }

// A release that has a record. `previous` is the position of the nearest stop among its ancestors.
pub data Stop { span: Span, previous: Int?, standing: Standing }

// The stops are in the order of their numbers, so each comes after its ancestors.
pub type Trail { pub readonly stops: List<Stop> }

// `installed` is the number of the client's installed release.
pub fn Trail.new(tree: Tree, history: [Record], installed: Int) -> Trail {
  spans = history.map(record => tree.span(record.release))
  var stops = List<Stop>()
  for at in List.filled_by(history.size, at => at).sorted_by(at => spans[at].start) {
    span = spans[at]
    previous = nearest(stops, span.start)
    standing = standing_of(stops, previous).after(history[at], is_on_way: not span.has(installed))
    stops.push(Stop { span, previous, standing })
  }

  Trail { stops }
}

// Returns the standing in the release that has this number.
pub fn Trail.at(self, number: Int) -> Standing { standing_of(@stops, nearest(@stops, number)) }

fn nearest(stops: [Stop], number: Int) -> Int? {
  stops.find_last_where(stop => stop.span.has(number))
}

fn standing_of(stops: [Stop], position: Int?) -> Standing {
  if position is some(at) { stops[at].standing } else { Standing {} }
}
