// The rule for a name or an address that's sent. It isn't in their types, because those also read
// saved rows, and some of those are blank.
import error

const white_space = ascii_set(" \t\n\r")

// Fails with 400, and names the field, if the text is blank or has a NUL.
pub fn refuse(field: Str, text: Str) {
  if text.bytes.all(byte => white_space.has(byte)) { reject(field, "can't be blank") }
  if text.bytes.has(0) { reject(field, "can't have a NUL") }
}

fn reject(field: Str, reason: Literal) { error.check_field<()>(field, none, reason) }
