// How a name is shown in an outline or a statement. failures.tests has the failures' messages.

import verdict { Assessment, Change, all_of, any_of, fact, negated }

test "a name prints as it is" {
  name = each("", "Über 18 ", "a: no", "two  spaces", "10\u{a0}km", "C:\\new", "a\u{200d}b")
  expect "{negated(fact(name, true))}" == "not this: no\n  {name}: yes"
}

test "a name loses the spaces at its start, and its line breaks become spaces" {
  (name, shown) = each((" Über 18 ", "Über 18 "), ("two\nlines", "two lines"), ("\n\t a", "a"))
  expect "{negated(fact(name, true))}" == "not this: no\n  {shown}: yes"
}

test "a line break in a name can't put a false line in the outline" {
  rule = all_of([fact("has a lease: yes\n  has a reference", false)])
  expect "{rule}".lines().size == 2
}

test "spaces before a name don't move its fact into another group" {
  rule = all_of([any_of([fact("is a citizen", true)]), fact("  has a lease", false)])
  expect "{rule}" == """
    all of these: no
      any of these: yes
        is a citizen: yes
      has a lease: no
    """
}

test "invisible characters before a name don't move its fact into another group" {
  name = each("\u{200b}  lease", " \u{feff} lease")
  rule = all_of([any_of([fact("citizen", true)]), fact(name, false)])
  expect "{rule}" == """
    all of these: no
      any of these: yes
        citizen: yes
      lease: no
    """

  statement = Assessment(rule).statement_for(true) else panic("there's no statement")
  expect "{statement}".lines()[1] == "  lease: needs yes, is no (ruled out)"
  expect statement.requirement is :group(group)
    and group.unmet[0].requirement is :fact(entry)
    and entry.name == name
}

test "a name that's all blank prints as nothing, and a plan still has it exactly" {
  name = " \u{200b}\t"
  assessment = Assessment(all_of([fact(name, false, cost: 5)]))
  expect "{assessment.rule}".lines()[1] == "  : no"
  expect assessment.statement_for(true) is some(statement)
    and "{statement}".lines()[1] == "  : needs yes, is no (costs 5)"
  expect assessment.cheapest_way_to(true)?.changes == [Change { name, to: true, cost: 5 }]
}

// What might be mistaken for the outline's own layout, by a person or by a terminal.
const awkward: List<Text> = [
  " ",
  "\n",
  "\r",
  "\t",
  "\u{b}",
  "\u{8}",
  "\u{1b}[A",
  "\u{85}",
  "\u{a0}",
  "\u{ad}",
  "\u{200b}",
  "\u{2028}",
  "\u{202e}",
  "\u{3000}",
  "\u{feff}",
  ": yes",
  "a",
]

test "whatever its name, a fact is one line at its own depth" (picks: List<u8>, rest: Text) {
  name = picks.map(pick => awkward[pick % awkward.size]).join("") + rest
  lines = "{all_of([negated(fact(name, false)), fact("last", true)])}".split('\n').list()
  expect lines is ["all of these: yes", "  not this: yes", _, "  last: yes"]

  shown = lines[2].strip_prefix("    ")?.strip_suffix(": no")?.char_list()
  expect shown is some(chars)
    and chars.first().map(is_blank) != true
    and not chars.any(c => c.is_unsafe_to_print())
    and chars.filter(is_visible) == after_blanks(name).filter(is_visible)
}

test "a statement shows a name just as an outline does" (picks: List<u8>, rest: Text) {
  lone = fact(picks.map(pick => awkward[pick % awkward.size]).join("") + rest, false, cost: 1)
  expect Assessment(all_of([lone])).statement_for(true) is some(statement)
    and "{lone}".strip_suffix(": no") is some(name)
    and "{statement}" == "needs 1 of 1, has 0 (costs 1)\n  {name}: needs yes, is no (costs 1)"
}

fn is_visible(c: Char) -> Bool { not c.is_space() and not c.is_unsafe_to_print() }

fn is_blank(c: Char) -> Bool { not is_visible(c) or is_ignorable(c) }

fn after_blanks(name: Str) -> List<Char> {
  chars = name.char_list()
  chars[(chars.find_where(c => not is_blank(c)) else chars.size)..]
}

// Unicode's Default_Ignorable_Code_Point, written out so as not to share a table with the code.
fn is_ignorable(c: Char) -> Bool {
  Int(c) is 0xad | 0x34f | 0x61c | 0x115f..=0x1160 | 0x17b4..=0x17b5 | 0x180b..=0x180f
    or Int(c) is 0x200b..=0x200f | 0x202a..=0x202e | 0x2060..=0x206f | 0x3164 | 0xfe00..=0xfe0f
    or Int(c) is 0xfeff | 0xffa0 | 0xfff0..=0xfff8 | 0x1bca0..=0x1bca3 | 0x1d173..=0x1d17a
    or Int(c) is 0xe0000..=0xe0fff
}

test "just spaces, controls and ignorable characters go from a name's start, and only from there" {
  for code in 0..=0x10ffff {
    c = Char.of(u32(code)) else continue
    inside = if c.is_unsafe_to_print() { ' ' } else { c }
    start = if inside.is_space() or is_ignorable(c) { "" } else { "{c} {c} " }
    expect "{fact("{c} {c} a{c}b", true)}" == "{start}a{inside}b: yes"
  }
}
