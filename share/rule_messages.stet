// Gets the message of a type's `where`, so that a form can show it without a copy of its own.
import json { Json }

// `example` is the JSON of a T that breaks the rule, since only a reader is told the message. Call
// this in a constant, or the page would have to download that reader.
pub fn broken_by<T: Json + Owned>(example: Str) -> Text {
  _ = json.decode<T>(example) catch refusal { return "{refusal.reason}" }
  panic("the example keeps the rule")
}
