// What a new title or name may not have. Those that are already saved may, so this is a check on
// what's sent, and not part of their types.
import error

// These can end a reader's line, or turn the rest of it around.
fn is_control(c: Char) -> Bool {
  c is '\u{0}'..='\u{1f}' | '\u{7f}'..='\u{9f}' | '\u{2028}'..='\u{202e}' | '\u{2066}'..='\u{2069}'
}

pub fn check_no_controls(field: Str, text: Str) {
  if text.chars.any(is_control) {
    fail error.with_field(error.bad_request("must have no control characters"), field)
  }
}
