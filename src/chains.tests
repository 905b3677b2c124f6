// Which continuation a story gets, and what's said of it when it gets none.
import ./export { PageBox, Style }
import ./layouts {
  body, caption, cell, edition_of, headline, outline, picture, styled, warnings_of,
}
import ./samples { tall_story }

test "a story is followed over three pages, and a word that's broken between two is repaired" {
  edition = edition_of([
    tall_story("a", 0, "Span to close", "  So said the coun-")
      + [body("on", cell(0, 1, 402, 412), "Please see BRIDGE,\npage 3")],
    tall_story("c", 0, "Bridge", "From page 3\nand left."),
    tall_story(
      "b",
      0,
      "BRIDGE: Vote is split",
      "Continued from page 1\ncil, which voted\nSee BRIDGE, page 2",
    ),
  ])

  [article] = edition.articles else panic("expected one article")
  expect article.headline == "Span to close" and article.pages == ["1", "3", "2"]
  expect article.body.map(block => block.text) == ["So said the council, which voted and left."]
  expect article.jump_headlines == ["BRIDGE: Vote is split", "Bridge"]
  expect article.missing_page is none and article.warnings.is_empty()
  expect edition.unplaced.is_empty()
}

test "cue words tell apart two stories that go to one page" {
  expect outline([
    tall_story("a", 0, "One", "It\nSee BRIDGE, page 2")
      + tall_story("b", 1, "Two", "It\nSee FAIR, page 2"),
    tall_story("y", 0, "FAIR\nContinued from page 1", "opens.")
      + tall_story("x", 1, "Bridge", "closes."),
  ]) == ["A a X x", "B b Y y"]
}

test "a continuation is kept apart from the story above it" {
  top = each(
    [body("n", cell(0, 1, 405, 428), "BRIDGE, from page 1")],
    [styled("n", cell(0, 1, 405, 428), "BRIDGE\nFrom page 1", Style { size: 9.0, is_bold: true })],
  )

  expect outline([
    tall_story("a", 0, "One", "It\nSee BRIDGE, page 2"),
    tall_story("b", 0, "Two", "Another story, in the type that most of the issue is in.")
      + top
      + [body("x", cell(0, 1, 430, 500), "closes.")],
  ]) == ["A a n x", "B b"]
}

test "a small jump headline is found by the notice under it" {
  expect outline([
    tall_story("a", 0, "One", "It\nSee BRIDGE, page 2"),
    tall_story("b", 0, "Two", "Another story.") + [
      body("j", cell(0, 1, 405, 415), "BRIDGE"),
      body("x", cell(0, 1, 417, 500), "Continued from page 1\ncloses."),
    ],
  ]) == ["A a j x", "B b"]
}

test "with two candidates, neither is joined and the article is marked" {
  pages = [
    tall_story("a", 0, "One", "It\nSee BRIDGE, page 2"),
    tall_story("x", 0, "Bridge club", "From page 1\nmeets.")
      + tall_story("y", 1, "Bridge", "From page 1\nfell."),
  ]

  expect outline(pages) == ["A a"] + ["X", "x", "Y", "y"].map(id => "{id}: ambiguous_continuation")
  article = edition_of(pages).articles[0]
  expect article.missing_page == "2"
  expect warnings_of(article)
    == ["incomplete: more than one reading fits its notice for page 2 (box a)"]
}

test "a continuation with the wrong page or cue isn't joined" {
  notice = each("See BRIDGE, page 3", "See FAIR, page 2")
  pages = [
    tall_story("a", 0, "One", "It\n{notice}"),
    tall_story("x", 0, "Bridge", "From page 1\nfell."),
  ]
  expect outline(pages) == ["A a", "X: stray_continuation", "x: stray_continuation"]
  expect edition_of(pages).articles[0].warnings[0].text
    .starts_with("incomplete: no continuation fits")
}

test "a story with two different notices follows neither" {
  expect outline([
    [
      headline("A", cell(0, 2, 100, 130)),
      body("a", cell(0, 1, 135, 400), "It\nSee BRIDGE, page 2"),
      body("b", cell(1, 1, 135, 400), "It\nSee FAIR, page 2"),
    ],
    tall_story("x", 0, "Bridge", "From page 1\nfell."),
  ]) == ["A a b", "X: ambiguous_continuation", "x: ambiguous_continuation"]
}

test "continuations that lead to each other are reported" {
  expect outline([
    tall_story("x", 0, "Loop", "From page 2\nand\nSee LOOP, page 2"),
    tall_story("y", 0, "Loop", "From page 1\nso\nSee LOOP, page 1"),
  ]) == ["X", "x", "Y", "y"].map(id => "{id}: stray_continuation")
}

test "a join that only a headline confirms is pointed out" {
  pages = [
    tall_story("a", 0, "One", "It\nSee BRIDGE, page 2"),
    tall_story("x", 0, "Bridge", "fell."),
  ]
  expect edition_of(pages).articles.map(warnings_of)
    == [["the part on page 2 has the cue, but no continued-from notice (box A)"]]
}

test "an incomplete article's warning names the box that prints its last notice" {
  first =
    tall_story("a", 0, "One", "  It begins in the type that the paper uses.\nSee BRIDGE, page 2")
  rest = tall_story("x", 0, "Bridge", "From page 1\nIt goes on.")
  last: List<PageBox> = each(
    [body("n", cell(0, 1, 402, 412), "See BRIDGE, page 3")][..],
    [
      picture("p", cell(0, 1, 405, 500)),
      caption("n", cell(0, 1, 502, 522), "The span.\nSee BRIDGE, page 3"),
    ][..],
  )

  expect edition_of([first, rest + last]).articles.map(warnings_of)
    == [["incomplete: no continuation fits its notice for page 3 (box n)"]]
}

test "a story doesn't get the ending of a column that has no headline" {
  expect outline([
    tall_story("a", 0, "Span to close", "  The span will\nContinued on page 2")
      + [body("o", cell(2, 1, 500, 600), "  My tomatoes will\nContinued on page 2")],
    tall_story("x", 0, "BRIDGE", "Continued from page 1\nclose in May.")
      + [body("y", cell(2, 1, 500, 600), "Continued from page 1\nripen in July.")],
  ])[0] == "A a"
}

test "a story doesn't get another's ending because its own couldn't be placed" {
  expect outline([
    tall_story("a", 0, "Span to close", "  The span will\nSee BRIDGE, page 2"),
    tall_story("y", 3, "Bridge", "  The card club met.") + [
      headline("j", cell(0, 1, 100, 130)),
      headline("k", cell(1, 1, 100, 130)),
      body("x", cell(0, 2, 135, 300), "BRIDGE from page 1\nclose in May."),
    ],
  ])[..2] == ["A a", "Y y"]
}

test "a story doesn't get another's ending because the headline over its own gives a time" {
  front = tall_story("a", 0, "Span to close", "  The span will\nSee BRIDGE, page 2")
  own = tall_story("x", 0, "Bridge hearing is at 7:30", "From page 1\nclose in May.")
  expect outline([front, own + tall_story("y", 1, "Bridge club", "From page 1\nmet.")])[0] == "A a"
  expect outline([front, own]) == ["A a X x"]
}

// Drawn columns go from page 1 to page 2. One under two headlines is in no story.
type Cue = bridge | fair
data Jump { cue: Cue, is_placed: Bool, gives_time: Bool }
type Jumps = List<Jump> where it.size <= 4

fn Jump.boxes(self, id: Str, row: Int, text: Str) -> List<PageBox> {
  top = 100 + row * 200
  title = if @gives_time { "The {@cue.name} opens at 7:30" } else { "The {@cue.name} opens" }
  var boxes: List<PageBox> = [
    headline("{id}h", cell(0, 1, top, top + 30), title),
    body(id, cell(0, 2, top + 35, top + 100), text),
  ]

  if not @is_placed { boxes.push(headline("{id}k", cell(1, 1, top, top + 30))) }
  boxes
}

test "an ending is joined just when no other printed notice competes, in a story or not" (
  starts: Jumps,
  rests: Jumps,
) {
  text = "It is in the type that most of the issue is in, and runs for long enough to show that."
  var pages: List<List<PageBox>> = [[], []]
  for at, start in starts {
    notice = "See {start.cue.name.upper_ascii()}, page 2"
    pages[0].append(start.boxes("a{at}", at, "{text}\n{notice}"))
  }

  for at, rest in rests {
    cue = if rest.is_placed { "" } else { rest.cue.name.upper_ascii() }
    pages[1].append(rest.boxes("x{at}", at, "{cue} Continued from page 1\n{text}"))
  }

  articles = edition_of(pages).articles
  for at, start in starts {
    for other, rest in rests {
      is_sure = start.is_placed
        and rest.is_placed
        and start.cue == rest.cue
        and (starts + rests).count(jump => jump.cue == start.cue) == 2
      expect articles.any(article => article.boxes.has("a{at}") and article.boxes.has("x{other}"))
        == is_sure
    }
  }
}
