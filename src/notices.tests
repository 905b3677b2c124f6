import ./geometry { Area }

fn pages_of(labels: [Str]) -> List<Page> {
  labels.map(label => Page { label, area: Area(0.0, 0.0, 1.0, 1.0) })
}

// Reads a line on the second of these pages.
fn reading(line: Str, labels: [Str] = ["1", "2", "3", "4"]) -> Text {
  notice = read(line, pages_of(labels), 1) else return "no notice"
  "{notice.direction.name} {notice.page} [{notice.cue.join(" ")}]"
}

test "the ways to say where a story goes" {
  expect reading(
    each(
      "See BRIDGE, page 4",
      "Please see Bridge on Page Four",
      "■ Please turn to BRIDGE, Pg. 4",
      "BRIDGE continued on page 4",
      "(Continued on page 4, see BRIDGE)",
      "See ‘BRIDGE’ on the back page",
    )
  ) == "continues_on 4 [bridge]"

  expect reading(
    each(
      "(Continued on Page 4, Col. 2)",
      "cont’d on p. 4",
      "Turn to page 4",
      "Story continues on page 4",
    )
  ) == "continues_on 4 []"

  expect reading("Continued on page 1204") == "continues_on 1204 []"
  expect reading("Continued on next page") == "continues_on 3 []"
  expect reading("See SCHOOL BOARD, page 12") == "continues_on 12 [school board]"
}

test "the ways to say where a story came from" {
  expect reading(each("BRIDGE, from page 1", "Bridge\n(Continued from Page One)"))
    == "continued_from 1 [bridge]"
  expect reading(each("From page 1", "Continued from the front page", "Cont. from previous page"))
    == "continued_from 1 []"
}

test "pages may be in sections" {
  line =
    each("See BRIDGE, B4", "See BRIDGE, page 4-B", "See BRIDGE, Page B-4", "See BRIDGE, page 4")
  expect reading(line, ["A4", "B1", "B4"]) == "continues_on b4 [bridge]"
}

test "ordinary lines aren't notices" {
  expect reading(
    each(
      "See the results, page 4",
      "See Related Story, page 4",
      "See page 4.",
      "The debate continued on page 4",
      "Continued on Monday",
      "From 1985",
      "from page 3",
      "Page 4",
      "",
    )
  ) == "no notice"
}

fn short_reading(text: Str) -> Text {
  (rest, notice) = split_off_short(text, pages_of(["A1", "A2", "A3"]), 0) else return "no notice"
  "{rest}|{notice.page} [{notice.cue.join(" ")}]"
}

test "the short ways to say where a story goes" {
  expect short_reading(each("BRIDGE, Page 2", "■ Bridge, pg. A2", "BRIDGE,\nPage Two"))
    == "|a2 [bridge]"
  expect short_reading(each("See Page 3", "(See page A3)", "See the back page")) == "|a3 []"
  expect short_reading("It fell.\nSCHOOL BOARD, Page 2\n") == "It fell.|a2 [school board]"
}

test "other lines about a page aren't short notices" {
  expect short_reading(
    each(
      "BRIDGE, Page 2.",
      "(See Page 3.)",
      "see page 3",
      "BRIDGE Page 2",
      "The results, page 2",
      ", Page 2",
      "BRIDGE, Page 2\nIt fell.",
      "",
    )
  ) == "no notice"
}

test "the word Page isn't a cue just because a section's letter follows it" {
  expect reading(each("See Page B4", "See Page 4-B."), ["A4", "B1", "B4"]) == "no notice"
  expect reading("See PAGE, B4", ["A4", "B1", "B4"]) == "continues_on b4 [page]"
}

table Lead  | text: Str {
  sentence  | "continued on"
  subject   | "Work continues on"
  onward    | "Chase Continued To"
  lessons   | "Lessons from"
  origin    | "From"
  direction | "Turn to"
}

const letters = "ABCDEFGHIJKLMNOQRSTUVWXYZ"  // P stands for "page".

type Letter = Int where 0 <= it < 25
type Number = Int where 1 <= it <= 99

test "a letter and a number in a sentence are only a page if the issue has it" (
  lead: Lead,
  letter: Letter,
  number: Number,
) {
  section = letters[letter..letter + 1]
  line = "{lead.text} {each("{section}-{number}", "{number}-{section}", "{section}{number}")}"
  expect reading(line, ["A100", "B100"]) == "no notice"
  expect reading(line, ["A100", "B100", "{section}{number}"])
    .contains(" {section.lower_ascii()}{number} ")
}

test "a line that can only be a notice may name a page that's missing from the export" {
  line = each("See BRIDGE, C4", "Please turn to BRIDGE, C4", "(Continued on C4)", "Turn to page C4")
  expect reading(line, ["A1", "A2"]).starts_with("continues_on c4")
}

fn parting(text: Str) -> Text {
  parted = split_off(text, pages_of(["1", "2"]), 0)
  notice = parted.continues_on else return parted.text
  "{parted.text}|{notice.page} [{notice.cue.join(" ")}]"
}

test "the words before a notice in parentheses are its cue if they're in capitals or alone" {
  expect parting("It fell.\nFIRE (Continued on page 2)") == "It fell.|2 [fire]"
  expect parting("It fell.\nFIRE (Continued\non page 2)") == "It fell.|2 [fire]"
  expect parting("Fire (Continued on page 2)") == "|2 [fire]"
  expect parting("SCHOOL\nBOARD (Continued on page 2)") == "|2 [school board]"
  expect parting("It fell.\n■ (Continued on page 2)") == "It fell.|2 []"
}

test "words before a notice in parentheses that aren't its cue stay as they were printed" {
  words = each(
    "It fell.\nFire",
    "It fell.\n  The coun-",
    "COSTS RISE\nAnn Lee",
    "the town",
    "Ann Lee And Jo Cruz Did",
  )

  expect parting("{words} (Continued on page 2)\n") == "{words}|2 []"
  expect parting("{words}(Continued on page 2, see FIRE)") == "{words}|2 [fire]"
}

test "what's left of a continuation's box isn't a box by itself" {
  expect parting("Continued from page 2\nAnn Lee (Continued on page 2)") == "Ann Lee|2 []"
}

test "only a continued-on notice in parentheses may share a line with the text" {
  text = "It fell on\nthe town " + each(
    "(See BRIDGE, page 2)",
    "(Continues on page 2)",
    "(Continued from page 2)",
    "(Continued on Monday)",
    "(Continued on page 2) today.",
    "(Continued on page 2)\nIt is old.",
    "(Continued on page 2",
    "Continued on page 2",
  )

  expect parting(text) == text
}
