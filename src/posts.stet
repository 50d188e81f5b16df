// What an engineer writes about a change.
import json { Json }
import ./history { Record }
import ./names { Instructions, Name, Title }

pub type Kind = fix | feature

pub type Body = Text where it.size <= 10_000, "must be at most 10,000 bytes"
pub type Modules = List<Name> where it.size <= 1_000, "must have at most 1,000 modules"

// A post with no modules concerns every client. `action` is required of those who gain the change,
// and again of those who keep it through a reversal that left an action.
pub data Post {
  title: Title,
  kind: Kind,
  modules: Modules,
  body: Body = "",
  action: Instructions? = none,
}

pub Post is Json { writes_null = true }

pub const max_records = 100

pub data Change { post: Post, history: List<Record> }
