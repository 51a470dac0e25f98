import unicode
import verdict { Assessment, NoSuchFact, RepeatedFact, all_of, fact }

// What each of the two failures says about this name.
fn messages(name: Str) -> List<Text> { ["{RepeatedFact { name }}", "{NoSuchFact { name }}"] }

const hostile = "x\n\u{1b}[2Jy"

test "a failure carries the exact name" {
  expect Assessment(all_of([fact(hostile, true), fact(hostile, true)])) fails RepeatedFact {
    name: hostile,
  }

  var assessment = Assessment(fact("a", true))
  expect assessment.set(hostile, true) fails NoSuchFact { name: hostile }
}

test "a failure's message shows a line feed and an escape code as escapes" {
  expect messages(hostile) == [
    `the rule uses "x\u{a}\u{1b}[2Jy" more than once`,
    `the rule has no fact called "x\u{a}\u{1b}[2Jy"`,
  ]
}

test "a failure's message shows any other name as it is" {
  name = each("a", "b", "café", "x  [2Jy", "", " a", `C:\new "b"`, "\u{200b}a\u{200d}b")
  expect messages(name)
    == ["the rule uses \"{name}\" more than once", "the rule has no fact called \"{name}\""]
}

test "just line breaks, controls and direction marks are escaped" {
  direction_marks = unicode.property_ranges("Bidi_Control") else panic("Unicode has that property")
  for code in 0..=0x10ffff {
    c = Char.of(u32(code)) else continue
    is_escaped = unicode.category(c).label is "Cc" | "Zl" | "Zp"
      or direction_marks.chunks(2).any(range => range[0] <= code <= range[1])

    shown = if is_escaped { "\\u\{{code.hex(1)}}" } else { "{c}" }
    expect messages("a{c}b")
      == ["the rule uses \"a{shown}b\" more than once", "the rule has no fact called \"a{shown}b\""]
  }
}
