import ./decided { decide }
import ./export { PageBox, Style }
import ./geometry { Area }
import ./layouts {
  body, bold, caption, cell, edition_of, headline, outline, picture, styled, summary, warnings_of,
}
import ./samples { bridge_rest, bridge_text, continuation, tall_story }

test "a story is followed over three pages, and a word that's broken between two is repaired" {
  edition = edition_of([
    tall_story("a", 0, "Span to close", "  So said the coun-")
      + [body("on", cell(0, 1, 402, 412), "Please see BRIDGE,\npage 3")],
    tall_story("c", 0, "Bridge", "From page 3\nand left."),
    tall_story(
      "b",
      0,
      "BRIDGE: Vote is split",
      "Continued from page 1\ncil, which voted\nSee BRIDGE, page 2",
    ),
  ])

  [article] = edition.articles else panic("expected one article")
  expect article.headline == "Span to close" and article.pages == ["1", "3", "2"]
  expect article.body.map(block => block.text) == ["So said the council, which voted and left."]
  expect article.jump_headlines == ["BRIDGE: Vote is split", "Bridge"]
  expect article.missing_page is none and article.warnings.is_empty()
  expect edition.unplaced.is_empty()
}

test "cue words tell apart two stories that go to one page" {
  expect outline([
    tall_story("a", 0, "One", "It\nSee BRIDGE, page 2")
      + tall_story("b", 1, "Two", "It\nSee FAIR, page 2"),
    tall_story("y", 0, "FAIR\nContinued from page 1", "opens.")
      + tall_story("x", 1, "Bridge", "closes."),
  ]) == ["A a X x", "B b Y y"]
}

test "a continuation is kept apart from the story above it" {
  top = each(
    [body("n", cell(0, 1, 405, 428), "BRIDGE, from page 1")],
    [styled("n", cell(0, 1, 405, 428), "BRIDGE\nFrom page 1", Style { size: 9.0, is_bold: true })],
  )

  expect outline([
    tall_story("a", 0, "One", "It\nSee BRIDGE, page 2"),
    tall_story("b", 0, "Two", "Another story, in the type that most of the issue is in.")
      + top
      + [body("x", cell(0, 1, 430, 500), "closes.")],
  ]) == ["A a n x", "B b"]
}

test "a small jump headline is found by the notice under it" {
  expect outline([
    tall_story("a", 0, "One", "It\nSee BRIDGE, page 2"),
    tall_story("b", 0, "Two", "Another story.") + [
      body("j", cell(0, 1, 405, 415), "BRIDGE"),
      body("x", cell(0, 1, 417, 500), "Continued from page 1\ncloses."),
    ],
  ]) == ["A a j x", "B b"]
}

test "with two candidates, neither is joined and the article is marked" {
  pages = [
    tall_story("a", 0, "One", "It\nSee BRIDGE, page 2"),
    tall_story("x", 0, "Bridge club", "From page 1\nmeets.")
      + tall_story("y", 1, "Bridge", "From page 1\nfell."),
  ]

  expect outline(pages) == ["A a"] + ["X", "x", "Y", "y"].map(id => "{id}: ambiguous_continuation")
  article = edition_of(pages).articles[0]
  expect article.missing_page == "2"
  expect warnings_of(article)
    == ["incomplete: more than one reading fits its notice for page 2 (box a)"]
}

test "a continuation with the wrong page or cue isn't joined" {
  notice = each("See BRIDGE, page 3", "See FAIR, page 2")
  pages = [
    tall_story("a", 0, "One", "It\n{notice}"),
    tall_story("x", 0, "Bridge", "From page 1\nfell."),
  ]
  expect outline(pages) == ["A a", "X: stray_continuation", "x: stray_continuation"]
  expect edition_of(pages).articles[0].warnings[0].text
    .starts_with("incomplete: no continuation fits")
}

test "a story with two different notices follows neither" {
  expect outline([
    [
      headline("A", cell(0, 2, 100, 130)),
      body("a", cell(0, 1, 135, 400), "It\nSee BRIDGE, page 2"),
      body("b", cell(1, 1, 135, 400), "It\nSee FAIR, page 2"),
    ],
    tall_story("x", 0, "Bridge", "From page 1\nfell."),
  ]) == ["A a b", "X: ambiguous_continuation", "x: ambiguous_continuation"]
}

test "continuations that lead to each other are reported" {
  expect outline([
    tall_story("x", 0, "Loop", "From page 2\nand\nSee LOOP, page 2"),
    tall_story("y", 0, "Loop", "From page 1\nso\nSee LOOP, page 1"),
  ]) == ["X", "x", "Y", "y"].map(id => "{id}: stray_continuation")
}

test "a join that only a headline confirms is pointed out" {
  pages = [
    tall_story("a", 0, "One", "It\nSee BRIDGE, page 2"),
    tall_story("x", 0, "Bridge", "fell."),
  ]
  expect edition_of(pages).articles.map(warnings_of)
    == [["the part on page 2 has the cue, but no continued-from notice (box A)"]]
}

test "an incomplete article's warning names the box that prints its last notice" {
  first =
    tall_story("a", 0, "One", "  It begins in the type that the paper uses.\nSee BRIDGE, page 2")
  rest = tall_story("x", 0, "Bridge", "From page 1\nIt goes on.")
  last: List<PageBox> = each(
    [body("n", cell(0, 1, 402, 412), "See BRIDGE, page 3")][..],
    [
      picture("p", cell(0, 1, 405, 500)),
      caption("n", cell(0, 1, 502, 522), "The span.\nSee BRIDGE, page 3"),
    ][..],
  )

  expect edition_of([first, rest + last]).articles.map(warnings_of)
    == [["incomplete: no continuation fits its notice for page 3 (box n)"]]
}

test "short notices are followed, and aren't shown" {
  pages: List<List<PageBox>> = [
    [
      headline("bridge-head", cell(0, 1, 120, 142), "Bridge to close", 18.0),
      body(
        "bridge-1",
        cell(0, 1, 146, 179),
        "  The bridge will close in April,\nand the repairs will need the\napproval of",
      ),
      styled("bridge-on", cell(0, 1, 182, 193), "BRIDGE, Page 2", bold),
      headline("levy-head", cell(2, 1, 120, 142), "Levy passes", 18.0),
      body(
        "levy-1",
        cell(2, 1, 146, 179),
        "  The school levy passed by nine\nvotes on Tuesday, and it will pay\nfor a new",
      ),
      styled("levy-on", cell(2, 1, 182, 193), "See Page 3", bold),
    ],
    continuation("BRIDGE", "voters at a special meeting.", "bridge-2"),
    continuation("Levy", "roof on the gymnasium.", "levy-2"),
  ]

  expect summary(pages) == "2 articles, 0 boxes not placed, 0 removed, 0 to check"
  articles = edition_of(pages).articles
  expect articles.map(article => article.pages) == [["1", "2"], ["1", "3"]]
  expect articles.flat_map(article => article.body.map(block => block.text)) == [
    "The bridge will close in April, and the repairs will need the approval of voters at a "
      + "special meeting.",
    "The school levy passed by nine votes on Tuesday, and it will pay for a new roof on the "
      + "gymnasium.",
  ]
}

test "a short notice with two candidates joins neither" {
  pages: List<List<PageBox>> = [
    [
      headline("bridge-head", cell(0, 1, 120, 142), "Bridge to close", 18.0),
      body(
        "bridge-1",
        cell(0, 1, 146, 190),
        "  The bridge will close in April,\nand the repairs will need the\n"
          + "approval of the voters.\nBRIDGE, Page 2",
      ),
    ],
    continuation("BRIDGE", "  They will meet on March 30.", "left")
      + continuation("BRIDGE", "  The card club meets at noon.", "right", 2),
  ]

  edition = edition_of(pages)
  expect edition.articles[0].missing_page == "2"
  expect edition.unplaced.all(entry => entry.reason is :ambiguous_continuation)
  expect summary(pages) == "1 article, 6 boxes not placed, 0 removed, 1 to check"
}

test "a road or a club isn't a page" {
  page = tall_story("a", 0, "Chase ends", "  Police said that the chase\ncontinued on I-95.")
    + tall_story("b", 1, "Work continues on I-95", "  Crews are paving.")
    + tall_story("c", 2, "Lessons from 4-H", "  Members spoke.")
  expect outline([page]) == ["A a", "B b", "C c"]
  expect edition_of([page]).articles[0].body[0].text
    == "Police said that the chase continued on I-95."
}

test "the space under a continued-from notice doesn't split a paragraph" {
  top = each("Continued from page 1", "BRIDGE\nContinued from page 1", "Continued from\npage 1")
  gap = each("\n", "\n\n", "\n \n\n")
  (rest, expected) = each(
    ("close in May.", "The span will close in May."),
    ("Mayor Lee said.", "The span will Mayor Lee said."),
    ("  It is old.", "The span will|It is old."),
  )

  edition = edition_of([
    tall_story("a", 0, "Span", "  The span will{gap}See BRIDGE, page 2"),
    tall_story("x", 0, "Bridge", top + gap + rest),
  ])

  expect edition.articles[0].body.map(block => block.text).join("|") == expected
}

test "a story doesn't get the ending of a column that has no headline" {
  expect outline([
    tall_story("a", 0, "Span to close", "  The span will\nContinued on page 2")
      + [body("o", cell(2, 1, 500, 600), "  My tomatoes will\nContinued on page 2")],
    tall_story("x", 0, "BRIDGE", "Continued from page 1\nclose in May.")
      + [body("y", cell(2, 1, 500, 600), "Continued from page 1\nripen in July.")],
  ])[0] == "A a"
}

test "nor another story's, because its own couldn't be placed" {
  expect outline([
    tall_story("a", 0, "Span to close", "  The span will\nSee BRIDGE, page 2"),
    tall_story("y", 3, "Bridge", "  The card club met.") + [
      headline("j", cell(0, 1, 100, 130)),
      headline("k", cell(1, 1, 100, 130)),
      body("x", cell(0, 2, 135, 300), "BRIDGE from page 1\nclose in May."),
    ],
  ])[..2] == ["A a", "Y y"]
}

test "nor because the headline over its own gives a time" {
  front = tall_story("a", 0, "Span to close", "  The span will\nSee BRIDGE, page 2")
  own = tall_story("x", 0, "Bridge hearing is at 7:30", "From page 1\nclose in May.")
  expect outline([front, own + tall_story("y", 1, "Bridge club", "From page 1\nmet.")])[0] == "A a"
  expect outline([front, own]) == ["A a X x"]
}

// Drawn columns go from page 1 to page 2. One under two headlines is in no story.
type Cue = bridge | fair
data Jump { cue: Cue, is_placed: Bool, gives_time: Bool }
type Jumps = List<Jump> where it.size <= 4

fn Jump.boxes(self, id: Str, row: Int, text: Str) -> List<PageBox> {
  top = 100 + row * 200
  title = if @gives_time { "The {@cue.name} opens at 7:30" } else { "The {@cue.name} opens" }
  var boxes: List<PageBox> = [
    headline("{id}h", cell(0, 1, top, top + 30), title),
    body(id, cell(0, 2, top + 35, top + 100), text),
  ]

  if not @is_placed { boxes.push(headline("{id}k", cell(1, 1, top, top + 30))) }
  boxes
}

test "an ending is joined just when no other printed notice competes, in a story or not" (
  starts: Jumps,
  rests: Jumps,
) {
  text = "It is in the type that most of the issue is in, and runs for long enough to show that."
  var pages: List<List<PageBox>> = [[], []]
  for at, start in starts {
    notice = "See {start.cue.name.upper_ascii()}, page 2"
    pages[0].append(start.boxes("a{at}", at, "{text}\n{notice}"))
  }

  for at, rest in rests {
    cue = if rest.is_placed { "" } else { rest.cue.name.upper_ascii() }
    pages[1].append(rest.boxes("x{at}", at, "{cue} Continued from page 1\n{text}"))
  }

  articles = edition_of(pages).articles
  for at, start in starts {
    for other, rest in rests {
      is_sure = start.is_placed
        and rest.is_placed
        and start.cue == rest.cue
        and (starts + rests).count(jump => jump.cue == start.cue) == 2
      expect articles.any(article => article.boxes.has("a{at}") and article.boxes.has("x{other}"))
        == is_sure
    }
  }
}

const unfinished_text = "  The library will stay open late\non Fridays.\n  The cost falls on\n"

test "a notice that ends the text's last line is followed, and only takes capitals for its cue" {
  pages: List<List<PageBox>> = [
    tall_story("a", 0, "Bridge to close", "  It was signed by\nAnn Lee. (Continued on page 2)")
      + tall_story("b", 1, "Library adds hours", unfinished_text + "the town (Continued on page 2)")
      + tall_story("c", 2, "Home is damaged", "  Nobody was hurt.\nFIRE (Continued on page 2)"),
    continuation("BRIDGE", "  The voters will meet in April.", "x")
      + continuation("LIBRARY", "and the county alike.", "y", 1)
      + continuation("FIRE", "  The family is with friends.", "z", 2),
  ]

  expect summary(pages) == "3 articles, 0 boxes not placed, 0 removed, 0 to check"
  expect edition_of(pages).articles.map(article => article.body.map(block => block.text)) == [
    ["It was signed by Ann Lee.", "The voters will meet in April."],
    [
      "The library will stay open late on Fridays.",
      "The cost falls on the town and the county alike.",
    ],
    ["Nobody was hurt.", "The family is with friends."],
  ]
}

test "a story doesn't get the ending of one whose notice shares a line with its text" {
  pages: List<List<PageBox>> = [
    tall_story("a", 0, "Bridge to close", bridge_text + "\n(Continued on page 2)") + tall_story(
      "b",
      2,
      "Library adds hours",
      unfinished_text + "the town (Continued on page 2)",
    ),
    [
      styled("from", cell(0, 1, 126, 137), "Continued from page 1", bold),
      body("x", cell(0, 1, 140, 173), "and the county alike."),
    ],
  ]

  expect summary(pages) == "2 articles, 2 boxes not placed, 0 removed, 2 to check"
  expect edition_of(pages).articles.map(article => article.missing_page) == ["2", "2"]
}

// The rest draws how each story's notice is printed. None gives a cue, so each fits its own story's
// ending, and any ending that has no headline.
table LastWords | text: Str {
  lower_case    | "the town"
  name          | "Ann Lee"
  sentence      | "Ann Lee."
  number        | "$2,500"
  aside         | "the town (and county)"
  some_capitals | "the FBI"
  many_capitals | "THE TOWN AND THE COUNTY ALIKE"
}

table Parenthesis | text: Str {
  plain           | "(Continued on page 2)"
  lower_case      | "(continued on Page Two)"
  shortened       | "(Cont’d on p. 2)"
  with_column     | "(Cont. on Page 2, Col. 3)."
}

type Setting = own_line | same_line | wrapped
type Rest = absent | headed | bare
data Broken { last_words: LastWords, notice: Parenthesis, setting: Setting, rest: Rest }
type Front = List<Broken> where it.size <= 3

const topics: List<Text> = ["Bridge", "Library", "Harvest"]

fn Broken.start(self, at: Int) -> List<PageBox> {
  text = "  Story {at} is in the type that most of the issue is in, says\n{@last_words.text}"
  notice = @notice.text
  tall_story("a{at}", at, "{topics[at]} news", match @setting {
    :own_line => "{text}\n{notice}"
    :same_line => "{text} {notice}"
    :wrapped => "{text} {notice.replace(" on ", "\non ")}"
  })
}

fn Broken.end(self, at: Int) -> List<PageBox> {
  boxes = continuation(topics[at], "and ends in {at}.", "x{at}", at)
  match @rest {
    :absent => []
    :headed => boxes
    :bare => copy boxes[1..]
  }
}

test "however its notice is set, a story keeps its words, and has its own ending or is marked" (
  front: Front,
) {
  articles = edition_of([
    List.filled_by(front.size, at => front[at].start(at)).flat_map(boxes => boxes),
    List.filled_by(front.size, at => front[at].end(at)).flat_map(boxes => boxes),
  ]).articles

  expect articles.size == front.size
  for at, one in front {
    is_sure =
      one.rest is not :absent and (front.size == 1 or front.all(other => other.rest is not :bare))
    start = "Story {at} is in the type that most of the issue is in, says {one.last_words.text}"
    expect articles[at].body.map(block => block.text)
      == [if is_sure { "{start} and ends in {at}." } else { start }]
    expect (articles[at].missing_page is none) == is_sure
  }
}

test "a notice that's laid over the foot of its column is followed" {
  pages: List<List<PageBox>> = [
    [
      headline("h", cell(0, 2, 100, 122), "Bridge to close", 18.0),
      body("a", cell(0, 1, 126, 426), bridge_text),
      body("b", cell(1, 1, 126, 426), "  It needs a new deck and rails."),
      styled("on", cell(1, 1, 415, 426), "See BRIDGE, page 2", bold),
    ],
    bridge_rest,
  ]

  expect summary(pages) == "1 article, 0 boxes not placed, 0 removed, 0 to check"
  expect edition_of(pages).articles[0].pages == ["1", "2"]
}

test "so is a short one, and a story is marked if such a notice leads nowhere" {
  pages: List<List<PageBox>> = [
    tall_story("a", 0, "Bridge to close", bridge_text)
      + tall_story("b", 2, "Library adds hours", "  The library will stay open late.")
      + [
        styled("on", cell(0, 1, 379, 390), "BRIDGE, Page 2", bold),
        styled("on2", cell(2, 1, 389, 400), "See LIBRARY, page 3", bold),
      ],
    bridge_rest,
  ]

  expect summary(pages) == "2 articles, 0 boxes not placed, 0 removed, 1 to check"
  expect edition_of(pages).articles.map(article => (article.pages, article.missing_page))
    == [(["1", "2"], none), (["1"], "3")]
}

// The rest draws where a notice's box is in a column that ends at 400, and what comes under it.
table Pointer | text: Str {
  full        | "See BRIDGE, page 2"
  two_lines   | "BRIDGE\n(Continued on page 2)"
  cue_only    | "BRIDGE, Page 2"
  page_only   | "See Page 2"
  astray      | "See BRIDGE, page 3"
}

type Underneath = nothing | text | next_story | photograph | quote
type Rise = Int where -1 <= it <= 22
type Height = Int where 8 <= it <= 22

data Laid {
  pointer: Pointer,
  rise: Rise,
  height: Height,
  is_short_column: Bool,
  underneath: Underneath,
}

fn Laid.pages(self, foot: Int, notice: Area) -> List<List<PageBox>> {
  top = if @is_short_column { 340 } else { 135 }
  under: List<PageBox> = match @underneath {
    :nothing => []
    :text => [body("u", cell(0, 1, 404, 500), "Mayor Lee.")]
    :next_story => [
      headline("t", cell(0, 1, 404, 440), "Fire damages home on Elm St.", 18.0),
      body("u", cell(0, 1, 444, 500), "Nobody was hurt."),
    ]
    :photograph => [picture("p", cell(0, 1, 404, 480)), caption("c", cell(0, 1, 482, 500))]
    :quote => [headline("q", cell(0, 1, 404, 440), "“It is old.”", 14.0)]
  }

  [
    [
      headline("h", cell(0, 1, top - 35, top - 5), "Bridge to close"),
      body("a", cell(0, 1, top, foot), bridge_text.trim_suffix(" summer.")),
      styled("on", notice, @pointer.text, bold),
    ] + under,
    bridge_rest,
  ]
}

test "a notice over its column's foot gives the edition that it would directly under it" (
  laid: Laid,
) {
  bottom = 400 - laid.rise
  edition = edition_of(laid.pages(400, cell(0, 1, bottom - laid.height, bottom)))
  expect edition.articles[0].pages.has("2") == (laid.pointer is not :astray)
  expect (edition.articles[0].missing_page == "3") == (laid.pointer is :astray)
  expect edition == edition_of(laid.pages(387, cell(0, 1, 389, 400)))
}

test "a notice is only on a column's foot if it ends within 2.5 ems of it, and is alone in its box" {
  (area, text, is_followed) = each(
    (Area(20.0, 366.5, 140.0, 11.0), "See BRIDGE, page 2", true),
    (Area(20.0, 366.0, 140.0, 11.0), "See BRIDGE, page 2", false),
    (Area(90.0, 385.0, 70.0, 30.0), "See BRIDGE, page 2", true),
    (Area(155.0, 385.0, 140.0, 11.0), "See BRIDGE, page 2", false),
    (Area(20.0, 378.0, 140.0, 22.0), "It is old.\nSee BRIDGE, page 2", false),
  )

  front = tall_story("a", 0, "Bridge to close", bridge_text) + [styled("on", area, text, bold)]
  expect outline([front, bridge_rest])[0] == if is_followed { "A on a xh xf x" } else { "A a" }
}

test "a notice that's laid over two stories' columns is reported, and neither gets its ending" {
  pointer = each(Pointer.all)
  other: List<PageBox> = each(
    tall_story("b", 1, "Library adds hours", bridge_text),
    [headline("B", cell(1, 1, 300, 330)), body("b", cell(1, 1, 335, 400))],
    [headline("B", cell(1, 1, 100, 130)), body("b", cell(1, 1, 135, 386))],
    [body("b", cell(1, 1, 200, 400))],
  )

  notice = styled("on", cell(0, 2, 388, 399), pointer.text, bold)
  edition =
    edition_of([tall_story("a", 0, "Bridge to close", bridge_text) + other + [notice], bridge_rest])
  expect edition.articles.all(article => article.pages == ["1"])
  expect edition.unplaced.any(entry => entry.id == "on" and entry.reason is :several_stories)
}

test "such a short notice is a rival to another short one, but not to a full one" {
  (last_line, pages) = each(("BRIDGE, Page 2", "1"), ("See BRIDGE, page 2", "1 2"))
  front = tall_story("a", 0, "One", bridge_text)
    + tall_story("b", 1, "Two", bridge_text)
    + tall_story("c", 3, "Three", "  It fell.\n{last_line}")
    + [styled("on", cell(0, 2, 388, 399), "BRIDGE, Page 2", bold)]
  expect edition_of([front, bridge_rest]).articles[2].pages.join(" ") == pages
}

test "a notice that's laid over two columns of one story is followed" {
  front: List<PageBox> = [
    headline("h", cell(0, 2, 100, 130), "Bridge to close"),
    body("a", cell(0, 1, 135, 400), bridge_text),
    body("b", cell(1, 1, 135, 400)),
    styled("on", cell(0, 2, 388, 399), each("See BRIDGE, page 2", "See Page 2"), bold),
  ]

  expect outline([front, bridge_rest]) == ["h on a b xh xf x"]
}

test "a story keeps its headline and byline when a continuation is under that headline too" {
  (top, has_border) = (each(126, 180), each(false, true))
  rest = body("e", cell(1, 1, top, 320), "BRIDGE, continued from page 1\n  It reopens in the fall.")
  pages: List<List<PageBox>> = [
    tall_story(
      "a",
      0,
      "Bridge to close",
      "  The council will close it in May.\nSee BRIDGE, page 2",
    ),
    [
      headline("sh", cell(0, 2, 100, 122), "School board hires a principal", 18.0),
      body("s", cell(0, 1, 126, 326), "By Ann Lee\n  The board hired Jo Park."),
      PageBox { ..rest, has_border },
    ],
  ]

  expect summary(pages) == "2 articles, 0 boxes not placed, 0 removed, 0 to check"
  expect outline(pages) == ["A a e", "sh s"]
  expect edition_of(pages).articles.map(article => article.bylines) == [[], ["By Ann Lee"]]
}

// The rest draws a continuation in a later column of another story's headline.
type Opening = in_box | own_box | under_title | over_title | in_title
type Width = Int where 2 <= it <= 5
type Fall = Int where 0 <= it <= 70

data Tucked {
  width: Width,
  column: u8,
  fall: Fall,
  opening: Opening,
  has_large_title: Bool,
  has_byline: Bool,
}

// The ids of the continuation's boxes begin with x.
fn Tucked.page(self) -> List<PageBox> {
  (column, top) = (1 + Int(@column) % (@width - 1), 140 + @fall)
  (first, second) = (cell(column, 1, top, top + 22), cell(column, 1, top + 24, top + 46))
  (from, size) = ("Continued from page 1", if @has_large_title { 24.0 } else { 14.0 })
  opening: List<PageBox> = match @opening {
    :in_box => [body("x1", first, "BRIDGE from page 1\n  It is old.")]
    :own_box => [styled("x1", first, "BRIDGE from page 1", bold)]
    :under_title => [headline("x1", first, "Bridge", size), styled("x2", second, from, bold)]
    :over_title => [styled("x1", first, from, bold), headline("x2", second, "Bridge", size)]
    :in_title => [headline("x1", first, "Bridge\n{from}", size)]
  }

  var page: List<PageBox> = [headline("h", cell(0, @width, 100, 122), "School hires", 18.0)]
  if @has_byline {
    page.push(styled("by", cell(0, 1, 126, 137), "By Ann Lee", bold))
  }

  for at in 0..column { page.push(body("s{at}", cell(at, 1, 140, 400), bridge_text)) }
  page + opening + [body("x", cell(column, 1, top + 24 * opening.size, 400), "  It reopens.")]
}

test "however a continuation opens under another story's headline, each keeps its own boxes" (
  tucked: Tucked,
) {
  page = tucked.page()
  ids = page.map(box => box.id)
  articles =
    edition_of([tall_story("a", 0, "Span", "  It fell.\nSee BRIDGE, page 2"), page]).articles
  expect articles.map(article => article.headline) == ["Span", "School hires"]
  expect articles[0].boxes == ["A", "a"] + ids.filter(id => id.starts_with("x"))
  expect articles[1].boxes == ids.filter(id => not id.starts_with("x"))
}

test "a cue on the line over its notice is followed, and so is a notice that wraps at its column" {
  pages: List<List<PageBox>> = [
    tall_story(
      "a",
      0,
      "Council to close span",
      "  It will close in May.\nBRIDGE\nContinued on page 2",
    )
      + tall_story("b", 1, "Mayor quits", "  Lee quit on Monday.\nCOUNCIL\nContinued on page 2")
      + tall_story("s", 2, "School fills a post", "  The board hired a new\nSee SCHOOL, page 2"),
    [
      body("e", cell(0, 1, 100, 200), "BRIDGE, continued from page 1\n  It reopens in the fall."),
      body("f", cell(2, 1, 100, 200), "COUNCIL, continued from page 1\n  She gave no reason."),
    ] + tall_story("g", 4, "School", "(Continued from Page 1,\nColumn 1)\ncoach on Monday."),
  ]

  expect summary(pages) == "3 articles, 0 boxes not placed, 0 removed, 0 to check"
  expect edition_of(pages).articles.map(article => article.body.map(block => block.text)) == [
    ["It will close in May.", "It reopens in the fall."],
    ["Lee quit on Monday.", "She gave no reason."],
    ["The board hired a new coach on Monday."],
  ]
}

// The rest draws where the lines break in both notices. Each story's headline has the next one's
// cue, so one whose own cue is missed gets the wrong ending.
table Ahead | text: Str {
  plain     | "Continued on page 2"
  wrapped   | "Continued on\npage 2"
  at_column | "(Continued on Page 2,\nColumn 1)"
  turn      | "Please turn to page 2"
  short     | "See Page 2"
}

table Back    | text: Str {
  plain       | "Continued from page 1"
  at_column   | "(Continued from Page 1,\nColumn 1)"
  no_comma    | "(Continued from Page 1\nCol. 3)"
  no_brackets | "From page 1,\ncolumn two"
}

type CuePlace = in_headline | on_own_line | before_notice

data Wrapped { ahead: Ahead, has_own_box: Bool, back: Back, back_has_own_box: Bool, cue: CuePlace }

type WrappedStories = List<Wrapped> where it.size <= 3

fn Wrapped.start(self, at: Int) -> List<PageBox> {
  (text, notice) = ("  Story {at} is in the type that most of the issue is in, as\nwe", @ahead.text)
  lines = "{topics[at].upper_ascii()}\n{notice}"
  title = "{topics[(at + 1) % topics.size]} news"
  if not @has_own_box { return tall_story("a{at}", at, title, "{text}\n{lines}") }
  tall_story("a{at}", at, title, text) + [styled("on{at}", cell(at, 1, 402, 435), lines, bold)]
}

fn Wrapped.end(self, at: Int) -> List<PageBox> {
  (cue, text) = (topics[at].upper_ascii(), "see at the end of story {at}.")
  var boxes = List<PageBox>()
  if @cue is :in_headline { boxes.push(headline("j{at}", cell(at, 1, 100, 130), cue)) }
  notice = match @cue {
    :in_headline => copy @back.text
    :on_own_line => "{cue}\n{@back.text}"
    :before_notice => "{cue}, {@back.text}"
  }

  if not @back_has_own_box {
    return boxes + [body("x{at}", cell(at, 1, 135, 300), "{notice}\n{text}")]
  }

  boxes
    + [body("from{at}", cell(at, 1, 135, 168), notice), body("x{at}", cell(at, 1, 170, 300), text)]
}

test "wherever the lines of its notices break, a story has its own ending and none of their words" (
  jumps: WrappedStories,
) {
  edition = edition_of([
    List.filled_by(jumps.size, at => jumps[at].start(at)).flat_map(boxes => boxes),
    List.filled_by(jumps.size, at => jumps[at].end(at)).flat_map(boxes => boxes),
  ])

  expect edition.unplaced.is_empty() and edition.articles.size == jumps.size
  for at, article in edition.articles {
    expect article.body.map(block => block.text) == [
      "Story {at} is in the type that most of the issue is in, as we see at the end of story {at}.",
    ]
  }
}

test "a line in capitals stays in the text unless it's directly over the notice, and is fitted" {
  (last_lines, shown) = each(
    ("FBI\nContinued on page 2", "FBI"),
    ("BRIDGE\n\nContinued on page 2", "BRIDGE"),
    ("Bridge\nContinued on page 2", "Bridge"),
    ("BRIDGE\nSee BRIDGE, page 2", "BRIDGE"),
    ("BRIDGE\nboard (Continued on page 2)", "BRIDGE board"),
  )

  front = tall_story("a", 0, "Bridge to close", "{bridge_text}\n  Ask the\n{last_lines}")
  expect edition_of([front, bridge_rest]).articles[0].body[1..].map(block => block.text)
    == ["Ask the {shown}", "The voters will meet in April."]
}

test "a cue line counts if its continuation is in no story, and the story is then incomplete" {
  front = tall_story("a", 0, "Council to meet", "{bridge_text}\nBRIDGE\nContinued on page 2")
  rest = continuation("COUNCIL", "  She gave no reason.", "y", 3) + [
    headline("j", cell(0, 1, 100, 130)),
    headline("k", cell(1, 1, 100, 130)),
    body("x", cell(0, 2, 135, 300), "BRIDGE from page 1\n  It reopens."),
  ]

  article = edition_of([front, rest]).articles[0]
  expect article.missing_page == "2" and article.body[0].text.ends_with("summer.")
}

test "a caption with a cue line over its notice stays with its photograph" {
  front = tall_story("a", 0, "Span to close", bridge_text) + [
    picture("p", cell(0, 1, 405, 500)),
    caption("c", cell(0, 1, 502, 535), "The span.\nBRIDGE\nContinued on page 2"),
  ]

  article = edition_of([front, bridge_rest]).articles[0]
  expect article.figures[0].caption == "The span." and article.pages == ["1", "2"]
}

test "a short notice has its cue line in text that the editor places" {
  front = tall_story("a", 0, "Span to close", bridge_text)
    + [body("b", cell(3, 1, 600, 700), "  It is old.\nBRIDGE\nSee Page 2")]
  expect decide([front, bridge_rest], "place b a").articles[0].body[1..].map(block => block.text)
    == ["It is old.", "The voters will meet in April."]
}

test "a story's words about a column aren't part of its continued-from notice" {
  front = tall_story("a", 0, "Span to close", "  The sum is in\nSee BRIDGE, page 2")
  rest =
    tall_story("x", 0, "Bridge", "{each("Continued from page 1", "(From page 1)")}\ncolumn two.")
  expect edition_of([front, rest]).articles[0].body[0].text == "The sum is in column two."
}
