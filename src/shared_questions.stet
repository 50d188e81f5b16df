// What a client is shown of a question. access.stet says which questions reach it.
import json { Json }
import ./state { AskedUpgrade, Question }

// It has nothing that says who asked.
pub data SharedQuestion {
  id: Text,
  change: Text,
  text: Text,
  at: Moment,
  answer: Text?,
  upgrade: AskedUpgrade?,
  is_ours: Bool,
}

pub SharedQuestion is Json { writes_null = true }

// Only the client who asked is shown the upgrade, since its releases are private (rule 6).
pub fn share(id: Str, question: Question, is_ours: Bool) -> SharedQuestion {
  Question { change, text, at, answer, upgrade: asked, by: _ } = question
  upgrade = if is_ours { asked } else { none }
  SharedQuestion { id, change, text, at, answer, upgrade, is_ours }
}

// The same for claims, which would notice a slip in `share`.
pub spec fn is_shared_from(shared: SharedQuestion, id: Str, asked: Question, is_own: Bool) -> Bool {
  shared == SharedQuestion {
    id,
    change: asked.change,
    text: asked.text,
    at: asked.at,
    answer: asked.answer,
    upgrade: if is_own { asked.upgrade } else { none },
    is_ours: is_own,
  }
}
