// Proves that what a client is shown doesn't depend on another client's secrets. Nothing calls this
// code. A proof can't follow a walk through a table that has changed, so for a list it covers each
// row, and privacy.tests covers the whole reply.
import error
import server/http { SignedIn }
import server/private_rows { Private }
import ./access { Notebook }
import ./clients { ClientView }
import ./counts
import ./notes { EntryView, Wanted }
import ./posts { Change }
import ./previews { Preview }
import ./questions
import ./shared_questions { SharedQuestion }
import ./state { Acknowledgment, Client, engineer_role, Question, State }
import ./terms { row_of }

// Each read of a client's rows. Add a case for each new one.
pub type Read =
  | upgrade
  | entry(target: Text?, change: Text)
  | row_of_notes(wanted: Wanted, id: Text, change: Change)
  | change_in_counts(id: Text, change: Change)
  | row_of_questions(upgrade_to: Text?, id: Text, stored: Private<Question>)

type Outcome =
  | upgrade(ClientView)
  | entry(EntryView?)
  | is_acknowledged(Bool)
  | question(SharedQuestion?)
  | refused(error.Error)

fn reply_to(state: State, caller: SignedIn<Text>, client: Str, asked: Read) -> Outcome {
  match asked {
    :upgrade => :upgrade(clients.view_for(state, caller, client))
    :entry(target, change) => :entry(notes.one_entry(state, caller, client, target, change))
    :row_of_notes(wanted, id, change) => {
      viewer = access.viewer_for(state, caller, client)
      :entry(notes.listed(Preview(state, viewer, wanted.target), wanted, id, change))
    }
    :change_in_counts(id, change) => {
      viewer = access.viewer_for(state, caller, client)
      :is_acknowledged(counts.has_receipt(viewer.notebook(state), id, change))
    }
    :row_of_questions(upgrade_to, id, stored) => {
      viewer = access.viewer_for(state, caller, client)
      :question(questions.listed(viewer.notebook(state), upgrade_to, id, stored))
    }
  }
}

fn outcome_of(state: State, caller: SignedIn<Text>, client: Str, asked: Read) -> Outcome {
  reply_to(state, caller, client, asked) catch refusal { :refused(refusal) }
}

pub type Secret =
  | upgrade(Client)
  | acknowledged(change: Text, row: Acknowledgment)
  | withdrawn(change: Text)

// Whatever another client does to its upgrade or acknowledgments, the caller gets the same reply or
// the same refusal, whichever client they ask about.
pub fn other_clients_change_no_reply(
  edit state: State,
  caller: SignedIn<Text>,
  client: Str,
  asked: Read,
  other: Text,
  secret: Secret,
) -> ProofOnly<Bool> fails nothing {
  claim result

  if caller.role >= engineer_role or state.administrators.has((other, caller.id)) {
    return proof_only(true)
  }

  before = outcome_of(state, caller, client, asked)
  match secret {
    :upgrade(row) => state.clients.put(other, Private(other, row))
    :acknowledged(change, row) => state.acknowledgments.put((other, change), Private(other, row))
    :withdrawn(change) => state.acknowledgments.remove((other, change))
  }

  after = outcome_of(state, caller, client, asked)
  proof_only(identical(before, after))
}

// Another client's question looks the same whichever client it is, whoever asked for them, and
// whatever upgrade they had. No filter tells those apart either.
pub proof fn asker_is_hidden(
  notebook: Notebook,
  upgrade_to: Text?,
  id: Str,
  a: Private<Question>,
  b: Private<Question>,
) {
  require a.owner != notebook.viewer.client_id() and b.owner != notebook.viewer.client_id()
  require row_of(a) is some(first)
    and row_of(b) is some(second)
    and first == Question { ..second, by: first.by, upgrade: first.upgrade }

  claim notebook.read_question(id, a) == notebook.read_question(id, b)
  claim questions.listed(notebook, upgrade_to, id, a)
    == questions.listed(notebook, upgrade_to, id, b)
}
