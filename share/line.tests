import unicode

// Persian needs its joiner, and these marks don't reach past the next letter.
const marks = "\u{200c}\u{200e}\u{200f}\u{61c}"

test "just the characters that Unicode says can break or turn a line are taken out" {
  bounds = unicode.property_ranges("Bidi_Control") else panic("Unicode has that property")
  for code in 0..0xd800 {
    c = Char(code)
    is_bidi =
      bounds.chunks(2).any(range => range[0] <= code <= range[1]) and not marks.contains("{c}")
    is_break = "{c}".has_controls() or "\u{2028}\u{2029}".contains("{c}")
    expect flatten("a{c}b") == if is_bidi { "ab" } else if is_break { "a b" } else { "a{c}b" }
  }
}

test "any text can be flattened, and once is enough" (typed: Text) {
  expect flatten(flatten(typed)) == flatten(typed)
}

test "a name in any script stays as it was typed" {
  name = each("Ólafur Þórðarson", "שרה כהן", "علی\u{200c}رضا", "𠮷田")
  expect flatten(name) == name
}
