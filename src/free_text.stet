// The rule for a name or an address. Its length is in its type. The rest is only for text that a
// request sends, because the types also read saved rows, and some of those are blank.
import error
import json
import server/http

pub type Name = Text where 1 <= it.char_count() <= 100
pub type Address = Text where 1 <= it.char_count() <= 300

const white_space = ascii_set(" \t\n\r")

// Fails with 400, and names the field, if the text is blank or has a NUL.
pub fn validate(field: Str, text: Str) {
  if text.bytes.all(byte => white_space.has(byte)) { fail invalid(field, "can't be blank") }
  if text.bytes.has(0) { fail invalid(field, "can't have a NUL") }
}

// For a PATCH, which may leave the field out. Apply the patch before this, since that refuses a
// value that isn't text, and its refusals come first.
pub fn validate_if_sent(field: Str, body: http.Later<json.Doc>) {
  if body.read().at(field).as_text() is some(text) { validate(field, text) }
}

fn invalid(field: Str, take reason: error.Sentence) -> error.Error {
  error.with_field(error.new_with_cause(400, reason, :invalid), field)
}
