import ./decided { decide }
import ./edition { Edition }
import ./export { PageBox }
import ./layouts { body, bold_line, cell, edition_of, headline, picture, summary }
import ./samples { figure, pull_quote, story }

test "columns that open like a byline keep their words" {
  page = [
    headline("h", cell(0, 4, 100, 122), "Bridge to close", 18.0),
    body("a", cell(0, 1, 126, 226), "By Jo Park\n  The bridge was inspected"),
    body("b", cell(1, 1, 126, 226), "by the State Highway\nDepartment in March."),
    body(
      "c",
      cell(2, 1, 126, 226),
      "  By Labor Day, Mayor\nAnn Lee said, it will close.\n  The plan was opposed",
    ),
    body("d", cell(3, 1, 126, 226), "by Councilman Tom Cruz."),
  ]

  expect summary([page]) == "1 article, 0 boxes not placed, 0 removed, 0 to check"
  article = edition_of([page]).articles[0]
  expect article.bylines == ["By Jo Park"]
  expect article.body.map(block => block.text) == [
    "The bridge was inspected by the State Highway Department in March.",
    "By Labor Day, Mayor Ann Lee said, it will close.",
    "The plan was opposed by Councilman Tom Cruz.",
  ]
}

// Words that read as a byline, where a story is broken before them. `before` ends the text up to
// there, and `after` is the rest of their paragraph.
table Lookalike | before: Str          | line: Str                 | after: Str {
  agency        | "It was inspected"   | "by the State Highway"    | "Department in March."
  name          | "It was opposed"     | "by Councilman Tom Cruz." | ""
  with_job      | "It was first told"  | "by Ann Lee, a reporter"  | "Tom Cruz had hired."
  deadline      | "It will be mended." | "  By Labor Day, Mayor"   | "Ann Lee said, it will close."
  job           | "It was told by the" | "Associated Press"        | "in March."
}

// Where the rest of the story is.
type Resumption =
  | next_column
  | higher_column
  | beside_subhead
  | uncovered_column
  | under_story
  | under_quote
  | quoted_column
  | past_advert
  | continuation
  | own_notice
  | placed
  | joined

data Resumed { words: Lookalike, resumption: Resumption, has_own_box: Bool }

const opening = "  “We cannot wait for another winter,” the town engineer said.\n  "

// The boxes with the rest of the story, of which the first is `b`.
fn Resumed.rest(self, column: Int, top: Int, notice: Str = "") -> List<PageBox> {
  (line, after) = (notice + @words.line, @words.after)
  text = if after.is_empty() { "  That is all." } else { "{after}\n  That is all." }
  if not @has_own_box {
    return [body("b", cell(column, 1, top, top + 60), "{line}\n{text}")]
  }

  [
    body("b", cell(column, 1, top, top + 22), line),
    body("c", cell(column, 1, top + 23, top + 60), text),
  ]
}

fn Resumed.edition(self) -> Edition {
  text = opening + @words.before
  wide = headline("h", cell(0, 2, 100, 122), "Bridge to close", 18.0)
  (front, leaving) = (story("a", 0, "Bridge", text), "{text}\nSee BRIDGE, page 2")
  match @resumption {
    :next_column => edition_of([[wide, front[1]] + @rest(1, 126)])
    :higher_column => edition_of([
      [wide, body("a", cell(0, 1, 210, 300), text)] + figure("p", 0, 126) + @rest(1, 126),
    ])
    :beside_subhead => edition_of([
      [wide, bold_line("s", 0, 126, "Repairs"), body("a", cell(0, 1, 140, 300), text)]
        + @rest(1, 126),
    ])
    :uncovered_column => edition_of([front + @rest(1, 126)])
    :under_story => edition_of([front + @rest(0, 228)])
    :under_quote => edition_of([front + [pull_quote("q", 0, 230)] + @rest(0, 270)])
    :quoted_column => edition_of([[wide, front[1], pull_quote("q", 1, 126)] + @rest(1, 166)])
    :past_advert => edition_of([
      front
        + [bold_line("ad", 0, 230, "ADVERTISEMENT"), picture("p", cell(0, 1, 243, 300))]
        + @rest(0, 310),
    ])
    :continuation =>
      edition_of([story("a", 0, "Bridge", leaving), @rest(0, 126, "BRIDGE from page 1\n")])
    :own_notice => edition_of([
      story("a", 0, "Bridge", leaving),
      [bold_line("from", 0, 112, "BRIDGE from page 1")] + @rest(0, 126),
    ])
    :placed => decide(
      [front + @rest(3, 600)],
      if @has_own_box { "place b a\nplace c b" } else { "place b a" },
    )
    :joined => decide([front, story("x", 0, "Span")[..1] + @rest(0, 126)], "join a b")
  }
}

test "wherever a story resumes, no words of its sentences become a byline" (resumed: Resumed) {
  words = resumed.words

  // Only an unfinished sentence is followed past an advertisement.
  if resumed.resumption is :past_advert and prose.ends_sentence(words.before) { return }

  [article] = resumed.edition().articles else panic("expected one article")
  expect article.bylines.is_empty()
  expect article.body.filter(block => not block.is_subhead).map(block => block.text).join(" ")
    == unicode.words("{opening}{words.before} {words.line} {words.after} That is all.").join(" ")
}

fn bylines_of(page: List<PageBox>) -> List<List<Text>> {
  edition_of([page]).articles.map(article => article.bylines)
}

test "after the first text, a byline opens with a capital By and ends its paragraph" {
  (text, expected) = each(
    ("By Ann Lee\n  It fell.", "By Ann Lee"),
    ("BY ANN LEE\n\nIt fell.", "BY ANN LEE"),
    ("By Ann Lee\nStaff Writer\n  It fell.", "By Ann Lee, Staff Writer"),
    ("By Ann Lee", "By Ann Lee"),
    ("By Ann Lee\nIt fell.", ""),
    ("By Ann Lee\nStaff Writer\nIt fell.\n\n", ""),
    ("by Ann Lee\n  It fell.", ""),
    ("Staff Writer", ""),
  )

  article = edition_of([story("a", 0, "One") + [body("b", cell(0, 1, 228, 300), text)]]).articles[0]
  expect article.bylines.join("|") == expected
  expect article.body.map(block => block.text).join(" ").count("It fell.") == text.count("It fell.")
}

test "a byline in other type is one anywhere, and keeps a job title that's under it" {
  first =
    each(bold_line("by", 0, 228, "by Ann Lee"), body("by", cell(0, 1, 228, 239), "By Ann Lee"))
  job = each(
    bold_line("job", 0, 240, "Staff Writer"),
    body("job", cell(0, 1, 240, 251), "Staff Writer"),
  )
  page = story("a", 0, "One") + [first, job]
  expect bylines_of(page) == [[first.text, "Staff Writer"]]
}

test "a small by heads a story, over its first column or centered over them all" {
  line = body("by", cell(each(0, 1), 1, 126, 137), "by Ann Lee")
  columns = List.filled_by(3, at => body("a{at}", cell(at, 1, 140, 300), "It fell, they said."))
  expect bylines_of([headline("h", cell(0, 3, 100, 122)), line] + columns) == [["by Ann Lee"]]
}

test "a byline with a small by shows that the large type over it isn't a pull quote" {
  page = story("a", 0, "One") + [
    headline("t", cell(0, 1, 230, 260), "“We can’t wait.”", 18.0),
    body("b", cell(0, 1, 264, 300), "by Jo Cruz\nSo she said."),
  ]

  expect bylines_of(page) == [[], ["by Jo Cruz"]]
}

test "a byline with no headline isn't run into the story beside it" {
  page = story("a", 0, "One") + [
    body("by", cell(1, 1, 126, 137), each("By Ann Lee", "by Ann Lee")),
    body("b", cell(1, 1, 140, 300)),
  ]

  expect edition_of([page]).unplaced.map(entry => entry.id) == ["by", "b"]
}

test "a line that's put back after a move is there once, with its line breaks" {
  page = story("a", 0, "One", "  It was inspected")
    + [body("b", cell(3, 1, 600, 700), "by the State Highway\nDepartment.\n\n")]
  expect decide([page], "place b a").articles[0].body.map(block => block.text)
    == ["It was inspected by the State Highway Department."]
}

test "a story's last line isn't a byline because the first column starts lower" {
  over: List<PageBox> = each(List<PageBox>(), [bold_line("by", 0, 126, "By Jo Park")])
  page = over + [
    headline("h", cell(0, 2, 100, 122)),
    body("a", cell(0, 1, 140, 226), "  The plan was opposed"),
    body("b", cell(1, 1, 126, 137), "by Councilman Tom Cruz."),
  ]

  expect bylines_of(page) == [over.map(box => box.text)]
}
