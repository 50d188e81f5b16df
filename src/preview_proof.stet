// Proves that a preview shows what choosing its target then gives. It compares the code that reads
// the notes with the code that saves an upgrade, and states no rule of its own. Nothing calls it.
import server/http { SignedIn }
import ./access { may_view }
import ./names { Name }
import ./notes { EntryView, is_right, belongs_on_page, Wanted }
import ./previews { Preview }
import ./state { State }
import ./terms {
  acknowledgment_of, entry_at, entry_of, is_acknowledged, is_identical, upgrade_of, is_known_target,
  plan_at, plan_of, stays_acknowledged,
}
import ./upgrades { Forecast }

// Returns none where the route gives 404.
fn entry(state: State, caller: SignedIn<Text>, client: Str, target: Text?, id: Str) -> EntryView? {
  claim if result is some(item) { is_right(state, client, target, id, item) }
  claim (result is not none)
    == (may_view(state, caller, client)
      and is_known_target(state, target)
      and entry_at(state, client, target, id) is not none)

  notes.one_entry(state, caller, client, target, id) catch _ { none }
}

// Returns none if the change isn't on any page.
fn row(state: State, caller: SignedIn<Text>, client: Str, wanted: Wanted, id: Str) -> EntryView? {
  claim if succeeds and result is some(item) { is_right(state, client, wanted.target, id, item) }
  claim if succeeds {
    is_known_target(state, wanted.target)
      and (result is not none) == belongs_on_page(state, client, wanted.target, id, wanted)
  }

  preview = Preview(state, access.viewer_for(state, caller, client), wanted.target)
  notes.listed(preview, wanted, id, try state.changes.get(id))
}

pub fn choosing_gives_the_preview(
  edit state: State,
  caller: SignedIn<Text>,
  client: Str,
  target: Name,
  forecast: Forecast?,
  filters: Wanted,
  id: Str,
) -> ProofOnly<Bool> {
  claim if succeeds { result }

  previewed_entry = entry(state, caller, client, target, id)
  previewed_row = row(state, caller, client, Wanted { ..filters, target }, id)

  viewer = access.viewer_for(state, caller, client)
  var chosen = viewer.client(state)
  chosen.upgrade.target = target
  upgrades.save_client(edit state, viewer, chosen, forecast)

  prove identical(plan_of(state, client), plan_at(old state, client, target))
  prove entry_at(state, client, none, id) == entry_at(old state, client, target, id)
  prove if upgrade_of(old state, client) == chosen.upgrade {
    entry_of(old state, client, id) == entry_of(state, client, id)
  }

  prove if is_identical(old state, state, client, id) {
    acknowledgment_of(state, client, id) == acknowledgment_of(old state, client, id)
  }

  prove if is_acknowledged(state, client, id) { is_identical(old state, state, client, id) }
  prove stays_acknowledged(state, client, none, id)
    == stays_acknowledged(old state, client, target, id)
  prove if stays_acknowledged(state, client, none, id) {
    acknowledgment_of(state, client, id) == acknowledgment_of(old state, client, id)
  }

  later_entry = entry(state, caller, client, none, id)
  later_row = row(state, caller, client, Wanted { ..filters, target: none }, id)
  proof_only(later_entry == previewed_entry and later_row == previewed_row)
}
