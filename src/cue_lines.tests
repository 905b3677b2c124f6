import ./decided { decide }
import ./export { PageBox }
import ./layouts { body, bold, caption, cell, edition_of, headline, picture, styled, summary }
import ./samples { bridge_rest, bridge_text, continuation, tall_story, topics }

test "a cue on the line over its notice is followed, and so is a notice that wraps at its column" {
  pages: List<List<PageBox>> = [
    tall_story(
      "a",
      0,
      "Council to close span",
      "  It will close in May.\nBRIDGE\nContinued on page 2",
    )
      + tall_story("b", 1, "Mayor quits", "  Lee quit on Monday.\nCOUNCIL\nContinued on page 2")
      + tall_story("s", 2, "School fills a post", "  The board hired a new\nSee SCHOOL, page 2"),
    [
      body("e", cell(0, 1, 100, 200), "BRIDGE, continued from page 1\n  It reopens in the fall."),
      body("f", cell(2, 1, 100, 200), "COUNCIL, continued from page 1\n  She gave no reason."),
    ] + tall_story("g", 4, "School", "(Continued from Page 1,\nColumn 1)\ncoach on Monday."),
  ]

  expect summary(pages) == "3 articles, 0 boxes not placed, 0 removed, 0 to check"
  expect edition_of(pages).articles.map(article => article.body.map(block => block.text)) == [
    ["It will close in May.", "It reopens in the fall."],
    ["Lee quit on Monday.", "She gave no reason."],
    ["The board hired a new coach on Monday."],
  ]
}

table Ahead | text: Str {
  plain     | "Continued on page 2"
  wrapped   | "Continued on\npage 2"
  at_column | "(Continued on Page 2,\nColumn 1)"
  turn      | "Please turn to page 2"
  short     | "See Page 2"
}

table Back    | text: Str {
  plain       | "Continued from page 1"
  at_column   | "(Continued from Page 1,\nColumn 1)"
  no_comma    | "(Continued from Page 1\nCol. 3)"
  no_brackets | "From page 1,\ncolumn two"
}

type CuePlace = in_headline | on_own_line | before_notice

// Where the lines break in both of a story's notices. Each story's headline has the next one's cue,
// so one whose own cue is missed gets the wrong ending.
data Wrapped { ahead: Ahead, has_own_box: Bool, back: Back, back_has_own_box: Bool, cue: CuePlace }

type WrappedStories = List<Wrapped> where it.size <= 3

fn Wrapped.start(self, at: Int) -> List<PageBox> {
  (text, notice) = ("  Story {at} is in the type that most of the issue is in, as\nwe", @ahead.text)
  lines = "{topics[at].upper_ascii()}\n{notice}"
  title = "{topics[(at + 1) % topics.size]} news"
  if not @has_own_box { return tall_story("a{at}", at, title, "{text}\n{lines}") }
  tall_story("a{at}", at, title, text) + [styled("on{at}", cell(at, 1, 402, 435), lines, bold)]
}

fn Wrapped.end(self, at: Int) -> List<PageBox> {
  (cue, text) = (topics[at].upper_ascii(), "see at the end of story {at}.")
  var boxes = List<PageBox>()
  if @cue is :in_headline { boxes.push(headline("j{at}", cell(at, 1, 100, 130), cue)) }
  notice = match @cue {
    :in_headline => copy @back.text
    :on_own_line => "{cue}\n{@back.text}"
    :before_notice => "{cue}, {@back.text}"
  }

  if not @back_has_own_box {
    return boxes + [body("x{at}", cell(at, 1, 135, 300), "{notice}\n{text}")]
  }

  boxes
    + [body("from{at}", cell(at, 1, 135, 168), notice), body("x{at}", cell(at, 1, 170, 300), text)]
}

test "wherever the lines of its notices break, a story has its own ending and none of their words" (
  jumps: WrappedStories,
) {
  edition = edition_of([
    List.filled_by(jumps.size, at => jumps[at].start(at)).flat_map(boxes => boxes),
    List.filled_by(jumps.size, at => jumps[at].end(at)).flat_map(boxes => boxes),
  ])

  expect edition.unplaced.is_empty() and edition.articles.size == jumps.size
  for at, article in edition.articles {
    expect article.body.map(block => block.text) == [
      "Story {at} is in the type that most of the issue is in, as we see at the end of story {at}.",
    ]
  }
}

test "a line in capitals stays in the text unless it's directly over the notice, and is fitted" {
  (last_lines, shown) = each(
    ("FBI\nContinued on page 2", "FBI"),
    ("BRIDGE\n\nContinued on page 2", "BRIDGE"),
    ("Bridge\nContinued on page 2", "Bridge"),
    ("BRIDGE\nSee BRIDGE, page 2", "BRIDGE"),
    ("BRIDGE\nboard (Continued on page 2)", "BRIDGE board"),
  )

  front = tall_story("a", 0, "Bridge to close", "{bridge_text}\n  Ask the\n{last_lines}")
  expect edition_of([front, bridge_rest]).articles[0].body[1..].map(block => block.text)
    == ["Ask the {shown}", "The voters will meet in April."]
}

test "a cue line counts if its continuation is in no story, and the story is then incomplete" {
  front = tall_story("a", 0, "Council to meet", "{bridge_text}\nBRIDGE\nContinued on page 2")
  rest = continuation("COUNCIL", "  She gave no reason.", "y", 3) + [
    headline("j", cell(0, 1, 100, 130)),
    headline("k", cell(1, 1, 100, 130)),
    body("x", cell(0, 2, 135, 300), "BRIDGE from page 1\n  It reopens."),
  ]

  article = edition_of([front, rest]).articles[0]
  expect article.missing_page == "2" and article.body[0].text.ends_with("summer.")
}

test "a caption with a cue line over its notice stays with its photograph" {
  front = tall_story("a", 0, "Span to close", bridge_text) + [
    picture("p", cell(0, 1, 405, 500)),
    caption("c", cell(0, 1, 502, 535), "The span.\nBRIDGE\nContinued on page 2"),
  ]

  article = edition_of([front, bridge_rest]).articles[0]
  expect article.figures[0].caption == "The span." and article.pages == ["1", "2"]
}

test "a short notice has its cue line in text that the editor places" {
  front = tall_story("a", 0, "Span to close", bridge_text)
    + [body("b", cell(3, 1, 600, 700), "  It is old.\nBRIDGE\nSee Page 2")]
  expect decide([front, bridge_rest], "place b a").articles[0].body[1..].map(block => block.text)
    == ["It is old.", "The voters will meet in April."]
}
