// What it means for a name to be safe to show, in an outline or in a failure's message.

part of verdict

// Whether a name has no line break or other control in it, and doesn't start blank.
pub spec fn is_plain(name: Str) -> Bool {
  not starts_blank(name) and every c in name.chars.remaining() { not c.is_unsafe_to_print() }
}

pub spec fn starts_blank(text: Str) -> Bool {
  text.chars.remaining().first() is some(c) and (c.is_space() or unicode.is_default_ignorable(c))
}

// Whether the text has no control, no line or paragraph separator, and no mark that changes its
// direction.
pub spec fn is_safe_to_log(text: Str) -> Bool {
  every c in text.chars.remaining() {
    Int(c) is not (0..=0x1f | 0x7f..=0x9f | 0x2028 | 0x2029)
      and Int(c) is not (0x61c | 0x200e | 0x200f | 0x202a..=0x202e | 0x2066..=0x2069)
  }
}
