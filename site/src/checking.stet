// Tests what's been typed against a type's own `where`, so that a form needs no copy of the rule or
// of its message.
import json { Json }

pub type Checked<T> = valid(T) | invalid(Text)

// `typed` has the shape of a T, without its rule. Only a reader can tell a rule's message, so this
// reads the value back just as the server would.
pub fn check<T: Json + Owned, Typed: Json>(typed: Typed) -> Checked<T> {
  :valid(json.decode<T>(json.encode(typed)) catch e { return :invalid("{e.reason}") })
}
