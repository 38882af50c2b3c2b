// Text that someone typed, and that's safe to set inside one of the board's own sentences.

pub type Line = Text where every c in it.chars { not (is_control(c) or sets_direction(c)) }

// These include everything that can start a new line.
fn is_control(c: Char) -> Bool { Int(c) is 0..=0x1f | 0x7f..=0x9f | 0x2028 | 0x2029 }

// One of these can have all that follows it drawn backward, digits included.
fn sets_direction(c: Char) -> Bool { Int(c) is 0x202a..=0x202e | 0x2066..=0x2069 }

// Puts a space for each control character, and leaves out each change of direction.
pub fn flatten(typed: Str) -> Line {
  var flat = ""
  for c in typed.chars {
    if not sets_direction(c) {
      flat.push_char(if is_control(c) { ' ' } else { c })
    }
  }

  Line.of(flat) else panic("each character that it refuses was taken out")
}
