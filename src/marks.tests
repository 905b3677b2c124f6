import ./decided {
  bold_line, bridge_text, continuation, decide, decided_outline, figure, library_text, more_text,
  pull_quote, refusal, story,
}
import ./export { PageBox }
import ./layouts { body, caption, cell, edition_of, headline, picture, warnings_of }
import ./report

fn briefs(title: Str = "Around town") -> List<PageBox> {
  [
    headline("h", cell(0, 1, 100, 122), title, 18.0),
    bold_line("s1", 0, 126, "Library adds hours"),
    body("a", cell(0, 1, 139, 199), library_text),
    bold_line("s2", 0, 203, "Kitchen fire"),
    body("b", cell(0, 1, 216, 276), "  Nobody was hurt when a kitchen fire\nspread to the attic."),
  ]
}

test "subheads and a quote become headlines" {
  second: List<PageBox> = [
    headline("g", cell(0, 1, 100, 122), "Council to meet", 18.0),
    body("c", cell(0, 1, 126, 186), more_text),
    pull_quote("q", 0, 194),
    body("d", cell(0, 1, 234, 294), bridge_text),
  ]

  (pages, lines) = ([briefs(), second], "drop h\nheadline s2\nheadline q\nheadline s1")
  expect decided_outline(pages, lines) == ["s1 a", "s2 b", "g c", "q d", "h: dropped"]
  expect report.summary(decide(pages, lines))
    == "4 articles, 0 boxes not placed, 1 removed, 0 to check"
}

test "a headline directly over it is left with no story" {
  expect decided_outline([briefs(each("Around town", "Obituaries"))], "headline s1")
    == ["s1 a s2 b", "h: no_story"]
}

test "a box becomes a headline whatever its type or words" {
  text = each(
    "T",
    "By Ann Lee",
    "— Ann Lee",
    "Photo by Ann Lee",
    "ADVERTISEMENT",
    "The Millbrook Courier",
    "Vol. 3, No. 9",
    "See BRIDGE, page 2",
    "BRIDGE, Page 2",
    "Continued from page 2",
    "Sale! From $5. Call 555-0134.",
    "and so it ends.",
  )

  over: List<PageBox> = each(
    List<PageBox>(),
    [picture("o", cell(0, 1, 230, 298))],
    [pull_quote("o", 0, 262)],
    [headline("o", cell(0, 1, 270, 298), "Big news", 30.0)],
  )

  under: List<PageBox> = each(
    [body("t", cell(0, 1, 312, 400), more_text)],
    [caption("t", cell(0, 1, 311, 400), "Geese.")],
    [headline("d", cell(0, 1, 312, 340), "Deck", 24.0), body("t", cell(0, 1, 342, 400), more_text)],
  )

  area = cell(0, 1, 300, 310)
  line = each(body("x", area, text), caption("x", area, text), headline("x", area, text, 14.0))
  pages = [story("a", 3, "One") + over + [line] + under, continuation("BRIDGE", bridge_text)]
  article = decide(pages, "headline x").articles.first_where(each => each.boxes.has("x"))
  expect article?.headline == text and article is some(found) and found.boxes.has("t")
}

test "an article's own headline is left as it is" {
  page = [
    headline("name", cell(0, 1, 30, 70), "Sports", 30.0),
    headline("kicker", cell(0, 1, 80, 96), "Big game", 12.0),
    headline("h", cell(0, 1, 100, 122), "Mills win", 24.0),
    headline("deck", cell(0, 1, 124, 140), "It was close", 14.0),
    body("a", cell(0, 1, 144, 226), bridge_text),
  ] + figure("p", 0, 230)

  expect decide([page], "headline h\nheadline h") == edition_of([page])
}

test "a jump headline begins an article, and the story that led to it is incomplete" {
  pages = [
    story("a", 0, "One", "{bridge_text}\nSee BRIDGE, page 2"),
    each(
      continuation("BRIDGE", more_text),
      continuation("BRIDGE", more_text).filter(box => box.id != "jf"),
    ),
  ]

  edition = decide(pages, "headline jh")
  expect edition.articles.map(article => article.headline) == ["One", "BRIDGE"]
  expect edition.articles.map(warnings_of)
    == [["incomplete: no continuation fits its notice for page 2 (box a)"], []]
}

test "a new article's continued-from notice is still a rival, but its headline alone isn't" {
  first = story("a", 0, "One", "{bridge_text}\nSee BRIDGE, page 2")
  rest = continuation("BRIDGE", more_text)
  expect decided_outline([first, rest + story("x", 2, "Bridge")], "headline X")
    == ["A a jh jf j", "X x"]
  expect decided_outline(
    [first, rest + story("x", 2, "Bridge", "From page 1\nSo.")],
    "headline X",
  )[..2] == ["A a", "X x"]
}

test "a headline that can't be made is refused" {
  pages = [briefs() + figure("p", 3, 500)]
  expect refusal(pages, "headline p") == "line 2: box p has no text"
  expect refusal(pages, "headline p-cap")
    == "line 2: box p-cap ends up in no article (headline with no story)"
  expect refusal(pages, "headline s1\nheadline h")
    == "line 3: box h ends up in no article (headline with no story)"
  expect refusal(pages, "drop s2\nheadline s2")
    == "line 2 and line 3: box s2 is dropped, so no other decision can name it"
  expect refusal(pages, "headline s2\ndrop a\ndrop b")
    == "line 2 and line 4: box s2 ends up in no article (headline with no story)"
}
