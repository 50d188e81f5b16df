// The kinds of text that callers may save.

const name_bytes = ascii_set_where(c => c is 'a'..='z' | '0'..='9' | '.' | '-' | '_')

fn is_name(text: Str) -> Bool {
  first = text.get(0) else return false
  text.size <= 64 and first is 'a'..='z' | '0'..='9' and text.bytes.all(c => name_bytes.has(c))
}

// Names a release, a branch or a module. It has one spelling, and can go in a path as it is.
pub type Name = Text
  where is_name(it),
    "must be up to 64 of a-z, 0-9, '.', '-' and '_', and begin with a letter or a digit"

pub type Title = Text where not it.is_blank() and it.size <= 200, "must be 1 to 200 bytes of text"

// What a client is required to do.
pub type Instructions = Text
  where not it.is_blank() and it.size <= 2_000, "must be 1 to 2,000 bytes of text"

// A question or an answer.
pub type Message = Text
  where not it.is_blank() and it.size <= 4_000, "must be 1 to 4,000 bytes of text"

expect is_name("4.2.0-rc_1") and is_name("a".repeat(64))
expect ["", "..", "Payroll", "a/b", "a b", "a".repeat(65)].all(text => not is_name(text))
