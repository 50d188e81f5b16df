// Changing a client's upgrade, which keeps the acknowledgments of identical entries, and no others.
//
// Comparing the entries can take seconds for the largest notes, which is too long for a write. So:
// 1. `foresee` compares them on a snapshot, and returns what it found as a Forecast.
// 2. The write only compares those that were edited or acknowledged since, and saves the upgrade.
// 3. If those are too many, the write gives way, and the forecast is brought up to date.
import server/http { Patch, Request, Response, SignedIn }
import server/private_rows { Private }
import server/verbs { Verbs }
import ./access { Viewer }
import ./clients
import ./entries { Plan }
import ./giving_way { TooMuchWork }
import ./plans { Outline, outline }
import ./state { Changes, Client, database, State, Upgrade }
import ./terms { is_identical, upgrade_of }

pub fn add_routes(edit router: http.Router<Text>) {
  router.write("PATCH /clients/:client", change_upgrade)
}

fn change_upgrade(
  caller: SignedIn<Text>,
  request: Request,
  client: Str,
  patch: Patch<Upgrade>,
) -> Response {
  // This only repeats if other writes got in first, and the request's time limit ends it.
  var forecast: Forecast? = none
  loop {
    snapshot = database.state()
    forecast = request.compute(() => {
      // The write makes the same checks, and it decides whether the request is refused.
      foresee(snapshot, caller, client, patch, earlier: forecast) catch _ { none }
    })

    outcome = giving_way.try_write(request, caller, (state, tx) => {
      viewer = access.administrator_for(state, tx, client)
      var row = viewer.client(state)
      row.upgrade = patch.applied_to(row.upgrade)
      clients.require_known(state, row.upgrade)
      save_client(edit state, viewer, row, forecast)
      http.json_of(200, clients.view(client, row))
    })

    if outcome is some(response) { return response }
  }
}

fn foresee(
  snapshot: Frozen<State>,
  caller: SignedIn<Text>,
  client: Str,
  patch: Patch<Upgrade>,
  earlier: Forecast?,
) -> Forecast? {
  current = access.viewer_for(snapshot, caller, client).client(snapshot).upgrade
  wanted = patch.applied_to(current)
  clients.require_known(snapshot, wanted)
  Forecast(
    snapshot,
    client,
    before: outline(snapshot.releases, current),
    after: outline(snapshot.releases, wanted),
    earlier,
  )
}

// A new upgrade keeps the acknowledgments of the entries that stay identical, and no others.
pub fn save_client(edit state: State, viewer: Viewer, row: Client, forecast: Forecast?) {
  spec id = viewer.client_id()
  claim state.clients.differs_only_at((old state).clients, id)
  claim identical(state, State {
    ..old state,
    clients: state.clients,
    acknowledgments: state.acknowledgments,
  })

  claim if succeeds { upgrade_of(state, id) == row.upgrade }

  spec is_same_upgrade = upgrade_of(old state, id) == row.upgrade
  claim if succeeds {
    every key: (Text, Text) {
      if key.0 != id or is_same_upgrade or is_identical(old state, state, id, key.1) {
        state.acknowledgments.row(key) == (old state).acknowledgments.row(key)
      } else {
        state.acknowledgments.row(key) is none
      }
    }
  }

  client = viewer.client_id()
  current = viewer.client(state).upgrade
  if row.upgrade != current {
    (before, after) = (outline(state.releases, current), outline(state.releases, row.upgrade))
    keep_identical(edit state, client, before, after, forecast)
  }

  state.clients.put(client, Private(client, row))
}

// This many of the largest entries take about 15 ms.
const max_compared_in_write = 100

// Removes the others for good, so going back to an earlier target doesn't bring them back. Gives
// way if the forecast leaves too many entries to compare.
fn keep_identical(
  edit state: State,
  client: Str,
  before: Outline,
  after: Outline,
  forecast: Forecast?,
) {
  claim if succeeds {
    every key: (Text, Text) {
      if key.0 != client or is_unchanged(state.changes, key.1, before.plan(), after.plan()) {
        state.acknowledgments.row(key) == (old state).acknowledgments.row(key)
      } else {
        state.acknowledgments.row(key) is none
      }
    }
  }

  claim is_unchanged.calls.size <= max_compared_in_write

  (old_plan, new_plan) = ((copy before).plan(), (copy after).plan())
  keys = state.acknowledgments.all().under(client).keys()
  known = of_move(forecast, before, after)
  var stale = List<(Text, Text)>(), compared = 0
  for done, key in keys {
    invariant is_unchanged.calls.size <= compared <= max_compared_in_write
    invariant every other: (Text, Text) {
      stale.has(other)
        == (keys[..done].has(other)
          and not is_unchanged(state.changes, other.1, old_plan, new_plan))
    }

    is_kept = known?.verdict(state.changes, key.1) else {
      if compared == max_compared_in_write { fail TooMuchWork {} }
      compared += 1
      is_unchanged(state.changes, key.1, old_plan, new_plan)
    }

    if not is_kept { stale.push(key) }
  }

  for done, key in stale {
    invariant identical(state.changes, (old state).changes)
    invariant every other: (Text, Text) {
      state.acknowledgments.row(other)
        == if stale[..done].has(other) { none } else { (old state).acknowledgments.row(other) }
    }

    state.acknowledgments.remove(key)
  }
}

// Whether the change has an entry under both plans, and they're identical.
fn is_unchanged(changes: Changes, id: Str, before: Plan, after: Plan) -> Bool {
  change = changes.get(id) else return false
  before.entry(change) is some(entry) and after.entry(change) == entry
}

// Which of a client's acknowledged entries were identical under two upgrades, in one snapshot.
pub type Forecast {
  snapshot: Frozen<State>,
  before: Outline,
  after: Outline,
  verdicts: Map<Text, Bool>,  // by change
}
  claim every id, verdict in @verdicts {
    verdict == is_unchanged(@snapshot.changes, id, @before.plan(), @after.plan())
  }

// A forecast is of another move if someone has changed the upgrade since it was made.
fn of_move(forecast: Forecast?, before: Outline, after: Outline) -> read Forecast? {
  if forecast is some(known) and known.before == before and known.after == after {
    known
  } else {
    none
  }
}

// It reuses what's still true of the `earlier` forecast.
fn Forecast.new(
  snapshot: Frozen<State>,
  client: Str,
  take before: Outline,
  take after: Outline,
  earlier: Forecast? = none,
) -> Forecast {
  (old_plan, new_plan) = ((copy before).plan(), (copy after).plan())
  known = of_move(earlier, before, after)
  var verdicts = Map<Text, Bool>()
  for (_, id) in snapshot.acknowledgments.all().under(client).keys() {
    verdicts[id] = known?.verdict(snapshot.changes, id)
      else is_unchanged(snapshot.changes, id, old_plan, new_plan)
  }

  Forecast { snapshot, before, after, verdicts }
}

// Returns none if the change wasn't compared, or has been edited since.
fn Forecast.verdict(self, changes: Changes, id: Str) -> Bool? {
  claim if result is some(verdict) {
    verdict == is_unchanged(changes, id, @before.plan(), @after.plan())
  }

  verdict = try @verdicts.get(id)
  if is_same_row(@snapshot.changes, changes, id) { verdict } else { none }
}

// This is quick for a row that wasn't edited, since both tables then share its texts.
fn is_same_row(earlier: Changes, later: Changes, id: Str) -> Bool {
  earlier.read(id, was => later.read(id, now => now == was) == true) == true
}
