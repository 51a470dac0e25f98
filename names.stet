// Makes a fact's name safe to show, in an outline, a statement or a failure's message.

part of verdict

// Returns the name with a space for each line break or other control, and nothing blank at its
// start.
fn on_one_line(name: Str) -> Text {
  claim result.bytes == name_as_shown(name)
  claim not result.bytes.has('\n') and not result.bytes.has('\r')
  claim not starts_blank(result)
  claim if is_plain(name) { result == name }

  var line = ""
  for c in name.chars {
    invariant name_as_shown(name)
      == if line.is_empty() {
        name_as_shown(_rest)
      } else {
        line.bytes + encoded(with_spaces_for_controls(_rest))
      }

    invariant not starts_blank(line)
    invariant if is_plain(name) { line.bytes + _rest.bytes == name.bytes }

    shown = if c.is_unsafe_to_print() { ' ' } else { c }
    if not (line.is_empty() and is_blank(shown)) { line.push_char(shown) }
  }

  line
}

fn is_blank(c: Char) -> Bool { c.is_space() or unicode.is_default_ignorable(c) }

// Returns the name with an escape, such as \u{1b}, for each line break, control or direction mark.
fn with_escapes(name: Str) -> Text {
  claim is_safe_to_log(result)

  var shown = ""
  for c in name.chars {
    invariant is_safe_to_log(shown)

    if needs_escape(c) { shown.add("\\u\{{Int(c).hex(1)}}") } else { shown.push_char(c) }
  }

  shown
}

// Returns whether it's a line break, a control or a direction mark.
fn needs_escape(c: Char) -> Bool { c.is_unsafe_to_print() and not stands_for_a_byte(c) }

// Std uses these private-use characters for the bytes of a file name that aren't UTF-8, and so
// calls them unsafe to print. They can't break a line or control a terminal.
fn stands_for_a_byte(c: Char) -> Bool { Int(c) is 0x10fe80..=0x10feff }
