// What it means for a name to be safe to show, in an outline or in a failure's message.

part of verdict

// A name as an outline shows it: with a space for each line break or other control, and then
// without the blanks at its start.
spec fn name_as_shown(name: Str) -> [u8] { encoded(after_blanks(with_spaces_for_controls(name))) }

spec fn with_spaces_for_controls(name: Str) -> [Char] {
  name.chars.remaining().map(c => if c.is_unsafe_to_print() { ' ' } else { c })
}

spec fn after_blanks(chars: [Char]) -> [Char] {
  if chars.size > 0 and looks_blank(chars[0]) { after_blanks(chars[1..]) } else { chars }
}

spec fn encoded(chars: [Char]) -> [u8] { chars.flat_map(c => utf8_of(Int(c))) }

spec fn looks_blank(c: Char) -> Bool { c.is_space() or unicode.is_default_ignorable(c) }

// Whether a name has no line break or other control in it, and doesn't start blank.
pub spec fn is_plain(name: Str) -> Bool {
  not starts_blank(name) and every c in name.chars.remaining() { not c.is_unsafe_to_print() }
}

pub spec fn starts_blank(text: Str) -> Bool {
  text.chars.remaining().first() is some(c) and looks_blank(c)
}

// Whether the text has no control, no line or paragraph separator, and no mark that changes its
// direction.
pub spec fn is_safe_to_log(text: Str) -> Bool {
  every c in text.chars.remaining() {
    Int(c) is not (0..=0x1f | 0x7f..=0x9f | 0x2028 | 0x2029)
      and Int(c) is not (0x61c | 0x200e | 0x200f | 0x202a..=0x202e | 0x2066..=0x2069)
  }
}
