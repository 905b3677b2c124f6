import ./geometry { Area }

// Reads a line on the second of these pages.
fn reading(line: Str, labels: [Str] = ["1", "2", "3", "4"]) -> Text {
  pages = labels.map(label => Page { label, area: Area(0.0, 0.0, 1.0, 1.0) })
  notice = read(line, pages, 1) else return "no notice"
  "{notice.direction.name} {notice.page} [{notice.cue.join(" ")}]"
}

test "the ways to say where a story goes" {
  expect reading(
    each(
      "See BRIDGE, page 4",
      "Please see Bridge on Page Four",
      "■ Please turn to BRIDGE, Pg. 4",
      "BRIDGE continued on page 4",
      "(Continued on page 4, see BRIDGE)",
      "See ‘BRIDGE’ on the back page",
    )
  ) == "continues_on 4 [bridge]"

  expect reading(
    each(
      "(Continued on Page 4, Col. 2)",
      "cont’d on p. 4",
      "Turn to page 4",
      "Story continues on page 4",
    )
  ) == "continues_on 4 []"

  expect reading("Continued on page 1204") == "continues_on 1204 []"
  expect reading("Continued on next page") == "continues_on 3 []"
  expect reading("See SCHOOL BOARD, page 12") == "continues_on 12 [school board]"
}

test "the ways to say where a story came from" {
  expect reading(each("BRIDGE, from page 1", "Bridge\n(Continued from Page One)"))
    == "continued_from 1 [bridge]"
  expect reading(each("From page 1", "Continued from the front page", "Cont. from previous page"))
    == "continued_from 1 []"
}

test "pages may be in sections" {
  line =
    each("See BRIDGE, B4", "See BRIDGE, page 4-B", "See BRIDGE, Page B-4", "See BRIDGE, page 4")
  expect reading(line, ["A4", "B1", "B4"]) == "continues_on b4 [bridge]"
}

test "ordinary lines aren't notices" {
  expect reading(
    each(
      "See the results, page 4",
      "See Related Story, page 4",
      "See page 4.",
      "The debate continued on page 4",
      "Continued on Monday",
      "From 1985",
      "from page 3",
      "Page 4",
      "",
    )
  ) == "no notice"
}
