import ./export { PageBox, Style }
import ./geometry { Area }
import ./layouts {
  body, caption, cell, edition_of, headline, light_headline, outline, picture, quote_type, styled,
  summary,
}
import ./report
import ./samples { speech }

fn story_around(take inset: List<PageBox>, rest: Str = "The vote is on Monday.") -> List<PageBox> {
  [headline("h", cell(0, 1, 100, 130)), body("a", cell(0, 1, 135, 300), speech)]
    + inset
    + [body("b", cell(0, 1, 380, 500), rest)]
}

test "a repeated quote is removed with its speaker, and the column runs on past it" {
  text =
    each("“We can’t wait.”", "It is not safe to drive.", "It is not safe to drive on it any more")
  expect outline([
    story_around([
      headline("q", cell(0, 1, 305, 360), text, 16.0),
      body("who", cell(0, 1, 362, 374), "— Ann Lee"),
    ]),
  ]) == ["h a b", "q: repeated_quote", "who: repeated_quote"]
}

test "a quote that the text wraps around, or that stands beside it, is removed" {
  area = each(Area(80.0, 180.0, 140.0, 60.0), cell(1, 1, 200, 260))
  expect outline([story_around([headline("q", area, "“We can’t wait.”", 16.0)], "x.")[..3]])
    == ["h a", "q: repeated_quote"]
}

test "a quote that the article doesn't repeat is kept" {
  edition = edition_of([
    story_around([headline("q", cell(0, 1, 305, 375), "“We can wait.”\n— Jo Cruz", 16.0)]),
  ])
  expect edition.unplaced.is_empty() and edition.articles[0].quotes == ["“We can wait.” — Jo Cruz"]
}

test "a headline that's a quotation, or that the text repeats, still opens a story" {
  (title, text) = each(
    ("‘We can’t wait’", "So she said."),
    ("“We can’t wait”", "So she said."),
    ("“We can’t wait.”", "By Jo Cruz\nSo she said."),
    ("It is not safe to drive", "It is not safe to drive, she said."),
  )

  expect outline([story_around([headline("t", cell(0, 1, 310, 375), title)], text)])
    == ["h a", "t b"]
}

test "a headline isn't a quote because its second column starts in the middle of a sentence" {
  expect outline([
    [
      headline("h", cell(0, 2, 100, 130)),
      body("a", cell(0, 2, 135, 300)),
      headline("t", cell(0, 2, 310, 340), "Council puts off its vote"),
      body("b", cell(0, 1, 345, 500), "It was"),
      body("c", cell(1, 1, 345, 500), "too late."),
    ],
  ]) == ["h a", "t b c"]
}

test "stacked stories without bylines each keep their headline" {
  page: List<PageBox> = [
    headline("h1", cell(0, 1, 120, 160), "Library adds hours", 18.0),
    body(
      "t1",
      cell(0, 1, 164, 197),
      "  The library will stay open late\non Fridays, its board decided at a\nmeeting this week.",
    ),
    headline("h2", cell(0, 1, 210, 250), "Fire damages home on Elm St.", 18.0),
    body(
      "t2",
      cell(0, 1, 254, 287),
      "  Nobody was hurt when a kitchen\nfire spread to the attic on Sunday\nmorning, the fire chief said.",
    ),
    light_headline("h3", cell(0, 1, 300, 340), "“Annie” opens Friday at school", 18.0),
    body(
      "t3",
      cell(0, 1, 344, 377),
      "  The drama club has rehearsed\nsince January, and the band will\nplay at both performances.",
    ),
    headline("h4", cell(0, 1, 390, 430), "Blood drive set for Friday at the Legion hall", 14.0),
    body(
      "t4",
      cell(0, 1, 434, 467),
      "  There is a blood drive set for\nFriday at the Legion hall, from\nnoon until six.",
    ),
  ]

  expect outline([page]) == ["h1 t1", "h2 t2", "h3 t3", "h4 t4"]
  expect summary([page]) == "4 articles, 0 boxes not placed, 0 removed, 0 to check"
}

test "a headline may end in Sr. or a.m." {
  page: List<PageBox> = [
    headline("h1", cell(0, 1, 120, 160), "Edna Cruz", 18.0),
    body(
      "t1",
      cell(0, 1, 164, 197),
      "  She taught the third grade for\nthirty years, and died on Monday\nat the county hospital.",
    ),
    headline("h2", cell(0, 1, 210, 250), "Harold J. “Hal” Brandt Sr.", 18.0),
    body(
      "t2",
      cell(0, 1, 254, 287),
      "  He farmed east of the river for\nfifty years, and died at home on\nSaturday at the age of 84.",
    ),
    headline("h3", cell(0, 1, 300, 340), "Polls will open at 7 a.m.", 18.0),
    body(
      "t3",
      cell(0, 1, 344, 377),
      "  Voters in both wards will use\nthe fire hall on Tuesday, the town\nclerk announced.",
    ),
  ]

  expect outline([page]) == ["h1 t1", "h2 t2", "h3 t3"]
  expect summary([page]) == "3 articles, 0 boxes not placed, 0 removed, 0 to check"
}

test "a quote that's kept is listed, and those that are removed aren't" {
  italic = Style { font: "Times", size: 14.0, is_italic: true }
  page: List<PageBox> = [
    headline("h", cell(0, 1, 120, 142), "Bridge to close", 18.0),
    body(
      "t1",
      cell(0, 1, 146, 201),
      "  The bridge will close on Monday.\n  “We cannot wait for another\nwinter,” said Mayor Ruth Okafor.\n"
        + "  Two of its girders have rusted\nthrough.",
    ),
    styled("q1", cell(0, 1, 206, 256), "“We cannot wait for\nanother winter.”", italic),
    body(
      "t2",
      cell(0, 1, 262, 295),
      "  The vote was four to one, after\na debate that lasted for most of\nthe evening.",
    ),
    styled("q2", cell(0, 1, 300, 350), "The bridge will close\non Monday.", italic),
    body(
      "t3",
      cell(0, 1, 356, 389),
      "  The county has promised half of\nthe cost, and the rest has to be\nborrowed.",
    ),
    styled("q3", cell(0, 1, 394, 444), "“The money is not\nthere.”\n— Hal Brandt", italic),
    body("t4", cell(0, 1, 450, 472), "  Voters will decide at a special\nmeeting on March 30."),
  ]

  expect outline([page]) == ["h q3 t1 t2 t3 t4", "q1: repeated_quote", "q2: repeated_quote"]
  expect summary([page]) == "1 article, 0 boxes not placed, 2 removed, 1 to check"
  expect report.as_text(edition_of([page]))
    .lines()
    .has(
      `  page 1, "Bridge to close": a pull quote is possibly a headline: `
        + `"“The money is not there.” — Hal Brandt" (box q3)`
    )
}

test "a long quote is listed by its opening words" {
  quote = "“We can wait,\nand wait, and wait,\nuntil the river has carried\nthe whole bridge away.”"
  edition = edition_of([story_around([headline("q", cell(0, 1, 305, 375), quote, 16.0)])])
  [warning] = edition.articles[0].warnings else panic("expected one warning")
  expect warning.text.ends_with(`: "“We can wait, and wait, and wait, until the river has carri…"`)
}

table Opening | text: Str {
  plain       | "Crowd is due"
  title       | "“Arsenic and Old Lace” opens"
  exclaimed   | "“Oklahoma!” opens"
  nickname    | "Harold “Hal” Brandt sings"
}

table Ending | text: Str {
  word       | "at the school"
  street     | "on Elm St."
  weekday    | "on Friday."
  time       | "at 7 p.m."
  initials   | "in the U.S."
  title      | "after “Annie.”"
}

type UnderHeadline = text | deck | photograph
type PullQuote = absent | repeated | unrepeated

// One of the stories in a column. None has a byline, so only its headline parts it from the one
// above.
data Stacked {
  opening: Opening,
  ending: Ending,
  is_bold: Bool,
  is_echoed: Bool,  // its first paragraph repeats its headline
  under: UnderHeadline,
  quote: PullQuote,
}

type Stack = List<Stacked> where it.size <= 4

fn Stacked.title(self, at: Int) -> Text { "{@opening.text} in ward {at} {@ending.text}" }

// Each box's id begins with the story's position.
fn Stacked.boxes(self, at: Int) -> List<PageBox> {
  top = 100 + at * 250
  area = cell(0, 1, top, top + if @under is :text { 76 } else { 30 })
  var boxes: List<PageBox> = [
    if @is_bold {
      headline("{at}h", area, @title(at), 18.0)
    } else {
      light_headline("{at}h", area, @title(at), 18.0)
    },
  ]

  match @under {
    :text => {}
    :deck => boxes.push(headline("{at}d", cell(0, 1, top + 33, top + 76), "Seats are left", 13.0))
    :photograph => {
      boxes.push(picture("{at}p", cell(0, 1, top + 33, top + 64)))
      boxes.push(caption("{at}c", cell(0, 1, top + 66, top + 76)))
    }
  }

  lead = if @is_echoed { @title(at) } else { "It is news" }
  sentence = "Ward {at} will vote on Monday."
  boxes.push(
    body("{at}a", cell(0, 1, top + 80, top + 140), "  {lead}\nor so we hear.\n  {sentence}")
  )
  if @quote is not :absent {
    quote = if @quote is :repeated { sentence } else { "“Nobody has asked us.”" }
    boxes.push(light_headline("{at}q", cell(0, 1, top + 144, top + 180), quote, 14.0))
  }

  text_top = top + if @quote is :absent { 144 } else { 184 }
  boxes + [body("{at}b", cell(0, 1, text_top, top + 238), "  That is all that anyone knows.")]
}

test "whatever its headline says, a story is one article and has no part of another" (
  stack: Stack,
) {
  printed = List.filled_by(stack.size, at => stack[at].boxes(at))
  edition = edition_of([printed.flat_map(boxes => boxes)])
  expect edition.articles.map(article => article.headline)
    == List.filled_by(stack.size, at => stack[at].title(at))
  expect edition.unplaced.all(entry => entry.reason is :repeated_quote)
  for at, story in stack {
    kept = printed[at].map(box => box.id).filter(id => id != "{at}q" or story.quote is :unrepeated)
    expect edition.articles[at].boxes.sorted() == kept.sorted()
  }
}

test "a repeated quote in single marks is removed from the top of its story's second column" {
  quote = each("‘We cannot wait for another winter.’", "'We cannot wait for another winter.'")
  page: List<PageBox> = [
    headline("h", cell(0, 2, 100, 122), "Library adds hours", 18.0),
    body(
      "a",
      cell(0, 1, 126, 226),
      "  The board met on Monday.\n  “We cannot wait for another\nwinter,” Lee said.",
    ),
    styled("q", cell(1, 1, 126, 176), quote, quote_type),
    body("b", cell(1, 1, 182, 226), "  The town will pay for it."),
  ]

  expect outline([page]) == ["h a b", "q: repeated_quote"]
  expect summary([page]) == "1 article, 0 boxes not placed, 1 removed, 0 to check"
}

// A quote that its story repeats. The angle brackets stand for either kind of mark.
table Excerpt | text: Str {
  sentence    | "<We cannot wait for another winter.>"
  fragment    | "<We cannot wait>"
  apostrophes | "<The farmers’ market won’t last.>"
  shortened   | "<We cannot wait … another winter.>"
  speaker     | "<We cannot wait,> says Lee."
  two_parts   | "<We cannot wait,> Lee said. <The farmers’ market won’t last.>"
  signed      | "<We cannot wait.>\n— Ann Lee"
}

type Position = second_column | middle_column | in_column | at_foot | beside
type Source = before | after | next_page
type QuoteSize = Int where 11 <= it <= 16

data Pulled {
  excerpt: Excerpt,
  position: Position,
  source: Source,
  size: QuoteSize,
  is_italic: Bool,
}

fn Pulled.outline(self, open: Str, close: Str) -> List<Text> {
  said =
    "\n  “We cannot wait for another\nwinter,” Ann Lee said. “The\nfarmers’ market won’t last.”"
  text = @excerpt.text.replace("<", open).replace(">", close)
  style = Style { font: "Helvetica", size: F64(@size), is_italic: @is_italic }
  (span, quote, rest) = match @position {
    :second_column => (2, cell(1, 1, 126, 176), cell(1, 1, 182, 300))
    :middle_column => (3, cell(1, 1, 126, 176), cell(1, 1, 182, 300))
    :in_column => (1, cell(0, 1, 304, 354), cell(0, 1, 360, 400))
    :at_foot => (2, cell(0, 1, 304, 354), cell(1, 1, 126, 354))
    :beside => (2, cell(2, 1, 200, 250), cell(1, 1, 126, 300))
  }

  parts = Source.all.map(
    source => "  The board met on Monday, as it does each week."
      + if source == @source { said } else { "" }
  )
  outline([
    [
      headline("h", cell(0, span, 100, 122), "Library adds hours", 18.0),
      body("a", cell(0, 1, 126, 300), parts[0]),
      styled("q", quote, text, style),
      body("b", rest, parts[1] + "\nSee HOURS, page 2"),
    ],
    [body("x", cell(0, 1, 126, 300), "HOURS from page 1\n" + parts[2])],
  ])
}

test "a repeated quote is removed in single marks wherever it is in double ones" (pulled: Pulled) {
  (open, close) = each(("‘", "’"), ("'", "'"))
  in_double = pulled.outline("“", "”")
  if in_double.has("q: repeated_quote") { expect pulled.outline(open, close) == in_double }
  if pulled.size >= 12 and pulled.is_italic { expect in_double == ["h a b x", "q: repeated_quote"] }
}

test "a headline in single marks stays one if its story doesn't repeat it, or only opens with it" {
  (title, text) = each(
    ("‘We will rebuild’", "  The barn burned."),
    ("'We will rebuild.'", "  The barn burned."),
    ("‘We will rebuild’", "  “We will rebuild,” Cruz said.\n  The barn burned."),
    ("‘Annie’ opens Friday", "  It is a play.\n  “Annie” opens Friday at school."),
  )

  expect outline([story_around([styled("t", cell(0, 1, 310, 375), title, quote_type)], text)])
    == ["h a", "t b"]
}

test "a headline in single marks under a photograph stays one, if its text would have no other" {
  expect outline([
    [
      picture("p", cell(0, 1, 100, 200)),
      caption("c", cell(0, 1, 202, 212)),
      styled("t", cell(0, 1, 216, 246), "‘We will rebuild.’", quote_type),
      body("a", cell(0, 1, 250, 400), "  The barn burned.\n  “We will rebuild,” Cruz said."),
    ],
  ]) == ["p c t a"]
}

test "atop a column, single marks only remove what the story repeats, even in the next paragraph" {
  (text, expected) = each(
    ("  “We cannot wait,” Lee said.", "h a b|q: repeated_quote"),
    ("  “We can wait,” Lee said.", "h a|q b"),
  )

  expect outline([
    [
      headline("h", cell(0, 2, 100, 122), "Library adds hours", 18.0),
      body("a", cell(0, 1, 126, 226)),
      styled("q", cell(1, 1, 126, 176), "‘We cannot wait’", quote_type),
      body("b", cell(1, 1, 182, 226), text),
    ],
  ]).join("|") == expected
}
