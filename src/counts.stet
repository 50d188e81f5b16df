// Counts the entries of every target's preview, in one pass over the changes. A filter may have to
// search all 10,000 releases, which would take minutes if each one's preview were worked out.
import json { Json }
import ./access { Notebook }
import ./acknowledgments
import ./posts { Change }
import ./standings { Gist, Standing }
import ./terms { is_acknowledged }
import ./trails { Trail }
import ./trees { Span, Tree }

// README.md says what each of these counts.
pub data Counts {
  new: Int = 0,
  lost: Int = 0,
  action_only: Int = 0,
  missing: Int = 0,
  actions: Int = 0,
  unacknowledged: Int = 0,
  dropped: Int = 0,
}

pub Counts is Json

fn Counts.add(edit self, other: Counts, times: Int = 1) {
  @new += other.new * times
  @lost += other.lost * times
  @action_only += other.action_only * times
  @missing += other.missing * times
  @actions += other.actions * times
  @unacknowledged += other.unacknowledged * times
  @dropped += other.dropped * times
}

// What's true of one change whatever the target is. `acknowledged` is its entry under the saved
// target, if that's acknowledged now.
data Given { had: Bool, has_own_action: Bool, acknowledged: Gist? = none }

// Returns what the change adds to the counts of a target where it has this standing.
fn Given.counts(self, standing: Standing) -> Counts {
  gist = standing.gist(@had, @has_own_action)
  is_kept = @acknowledged is not none and @acknowledged == gist
  actions = gist?.actions else 0
  Counts {
    new: one_if(gist?.status == :new),
    lost: one_if(gist?.status == :lost),
    action_only: one_if(gist?.status == :action_only),
    missing: one_if(gist?.status == :lost and not standing.is_reversed_on_way),
    actions,
    unacknowledged: one_if(actions > 0 and not is_kept),
    dropped: one_if(@acknowledged is not none and not is_kept),
  }
}

fn one_if(is_true: Bool) -> Int {
  if is_true { 1 } else { 0 }
}

// For each release's number, how its counts differ from those of the number before.
type Differences { list: List<Counts> }

fn Differences.add(edit self, span: Span, counts: Counts) {
  @list[span.start].add(counts)
  if span.end < @list.size { @list[span.end].add(counts, times: -1) }
}

fn Differences.add_change(edit self, trail: Trail, given: Given) {
  without_records = given.counts(Standing {})
  @add(Span { start: 0, end: @list.size }, without_records)

  // Within its span, each stop's counts take the place of the previous stop's.
  at_stops = trail.stops.map(stop => given.counts(stop.standing))
  for at, stop in trail.stops {
    var difference = copy at_stops[at]
    replaced = if stop.previous is some(previous) { at_stops[previous] } else { without_records }
    difference.add(replaced, times: -1)
    @add(stop.span, difference)
  }
}

fn Differences.into_totals(take self) -> List<Counts> {
  var totals = take @list
  for number in 1..totals.size { totals[number].add(totals[number - 1]) }
  totals
}

// Returns the counts of each target, by its number in the tree.
pub fn of_every_target(notebook: Notebook, tree: Tree) -> List<Counts> {
  upgrade = notebook.viewer.client(notebook.state).upgrade
  (installed, target) = (tree.number(upgrade.installed), tree.number(upgrade.target))
  var differences = Differences { list: List.filled(tree.size(), Counts {}) }
  for row in notebook.state.changes.all() {
    row.read(change => {
      if not notebook.plan.covers(change.post) { return }
      trail = Trail(tree, change.history, installed)
      (had, has_own_action) = (trail.at(installed).has_change(), change.post.action is not none)
      var given = Given { had, has_own_action }
      if has_receipt(notebook, row.key(), change) {
        given.acknowledged = trail.at(target).gist(had, has_own_action)
      }

      differences.add_change(trail, given)
    })
  }

  differences.into_totals()
}

pub fn has_receipt(notebook: Notebook, id: Str, change: Change) -> Bool {
  claim if notebook.state.changes.row(id) == change {
    result == is_acknowledged(notebook.state, notebook.viewer.client_id(), id)
  }

  // The first test only saves working out an entry that nobody has acknowledged.
  notebook.viewer.acknowledgment(notebook.state, id) is not none
    and notebook.plan.entry(change) is some(entry)
    and acknowledgments.receipt(notebook.state, notebook.viewer, id, entry) is not none
}
