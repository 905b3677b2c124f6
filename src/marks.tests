import ./decided { decide, decided_outline, refusal }
import ./export { PageBox }
import ./layouts {
  body, bold_line, caption, cell, edition_of, frame, headline, outline, picture, warnings_of,
}
import ./report
import ./samples { bridge_text, continuation, figure, library_text, more_text, pull_quote, story }

fn briefs(title: Str = "Around town") -> List<PageBox> {
  [
    headline("h", cell(0, 1, 100, 122), title, 18.0),
    bold_line("s1", 0, 126, "Library adds hours"),
    body("a", cell(0, 1, 139, 199), library_text),
    bold_line("s2", 0, 203, "Kitchen fire"),
    body("b", cell(0, 1, 216, 276), "  Nobody was hurt when a kitchen fire\nspread to the attic."),
  ]
}

test "subheads and a quote become headlines" {
  second: List<PageBox> = [
    headline("g", cell(0, 1, 100, 122), "Council to meet", 18.0),
    body("c", cell(0, 1, 126, 186), more_text),
    pull_quote("q", 0, 194),
    body("d", cell(0, 1, 234, 294), bridge_text),
  ]

  (pages, lines) = ([briefs(), second], "drop h\nheadline s2\nheadline q\nheadline s1")
  expect decided_outline(pages, lines) == ["s1 a", "s2 b", "g c", "q d", "h: dropped"]
  expect report.summary(decide(pages, lines))
    == "4 articles, 0 boxes not placed, 1 removed, 0 to check"
}

test "a headline directly over it is left with no story" {
  expect decided_outline([briefs(each("Around town", "Obituaries"))], "headline s1")
    == ["s1 a s2 b", "h: no_story"]
}

test "a box becomes a headline whatever its type or words" {
  text = each(
    "T",
    "By Ann Lee",
    "— Ann Lee",
    "Photo by Ann Lee",
    "ADVERTISEMENT",
    "The Millbrook Courier",
    "Vol. 3, No. 9",
    "See BRIDGE, page 2",
    "BRIDGE, Page 2",
    "Continued from page 2",
    "Sale! From $5. Call 555-0134.",
    "and so it ends.",
  )

  over: List<PageBox> = each(
    List<PageBox>(),
    [picture("o", cell(0, 1, 230, 298))],
    [pull_quote("o", 0, 262)],
    [headline("o", cell(0, 1, 270, 298), "Big news", 30.0)],
  )

  under: List<PageBox> = each(
    [body("t", cell(0, 1, 312, 400), more_text)],
    [caption("t", cell(0, 1, 311, 400), "Geese.")],
    [headline("d", cell(0, 1, 312, 340), "Deck", 24.0), body("t", cell(0, 1, 342, 400), more_text)],
  )

  area = cell(0, 1, 300, 310)
  line = each(body("x", area, text), caption("x", area, text), headline("x", area, text, 14.0))
  pages = [story("a", 3, "One") + over + [line] + under, continuation("BRIDGE", bridge_text)]
  article = decide(pages, "headline x").articles.first_where(each => each.boxes.has("x"))
  expect article?.headline == text and article is some(found) and found.boxes.has("t")
}

test "an article's own headline is left as it is" {
  page = [
    headline("name", cell(0, 1, 30, 70), "Sports", 30.0),
    headline("kicker", cell(0, 1, 80, 96), "Big game", 12.0),
    headline("h", cell(0, 1, 100, 122), "Mills win", 24.0),
    headline("deck", cell(0, 1, 124, 140), "It was close", 14.0),
    body("a", cell(0, 1, 144, 226), bridge_text),
  ] + figure("p", 0, 230)

  expect decide([page], "headline h\nheadline h") == edition_of([page])
}

test "a headline that's printed across a picture and its caption doesn't part them" {
  page = figure("p", 1, 100)
    + [headline("h", cell(0, 2, 155, 169), "Bridge", 14.0), body("a", cell(0, 1, 173, 300))]
  lines = decided_outline([page], "headline h")
  expect lines == outline([page]) and lines.any(line => line.contains("p-cap"))
  expect not lines.has("p: bare_picture")
}

test "a jump headline begins an article, and the story that led to it is incomplete" {
  pages = [
    story("a", 0, "One", "{bridge_text}\nSee BRIDGE, page 2"),
    each(
      continuation("BRIDGE", more_text),
      continuation("BRIDGE", more_text).filter(box => box.id != "jf"),
    ),
  ]

  edition = decide(pages, "headline jh")
  expect edition.articles.map(article => article.headline) == ["One", "BRIDGE"]
  expect edition.articles.map(warnings_of)
    == [["incomplete: no continuation fits its notice for page 2 (box a)"], []]
}

test "a new article's continued-from notice is still a rival, but its headline alone isn't" {
  first = story("a", 0, "One", "{bridge_text}\nSee BRIDGE, page 2")
  rest = continuation("BRIDGE", more_text)
  expect decided_outline([first, rest + story("x", 2, "Bridge")], "headline X")
    == ["A a jh jf j", "X x"]
  expect decided_outline(
    [first, rest + story("x", 2, "Bridge", "From page 1\nSo.")],
    "headline X",
  )[..2] == ["A a", "X x"]
}

test "a headline that can't be made is refused" {
  pages = [briefs() + figure("p", 3, 500)]
  expect refusal(pages, "headline p") == "line 2: box p has no text"
  expect refusal(pages, "headline p-cap")
    == "line 2: box p-cap ends up in no article (headline with no story)"
  expect refusal(pages, "headline s1\nheadline h")
    == "line 3: box h ends up in no article (headline with no story)"
  expect refusal(pages, "drop s2\nheadline s2")
    == "line 2 and line 3: box s2 is dropped, so no other decision can name it"
  expect refusal(pages, "headline s2\ndrop a\ndrop b")
    == "line 2 and line 4: box s2 ends up in no article (headline with no story)"
}

const calendar = "Fish fry, Friday. Tickets are $5.\nCall 555-0199 for a table."

// A headline over small type that reads as sales copy. Their ids end in "-h" and "-text".
fn events(name: Str, column: Int, top: Int = 100) -> List<PageBox> {
  [
    headline("{name}-h", cell(column, 1, top, top + 22), "Coming events", 18.0),
    caption("{name}-text", cell(column, 1, top + 26, top + 86), calendar),
  ]
}

test "a calendar is read as news, and an advertisement that was a photograph is dropped" {
  first = story("a", 0, "Library adds hours", library_text + "\n" + more_text) + [
    picture("logo", cell(0, 1, 232, 312)),
    headline("name", cell(0, 1, 315, 331), "Joe’s Hardware", 14.0),
    caption("copy", cell(0, 1, 333, 353), "Spring sale! Rakes $5.99\n12 N. Main St. 555-0134"),
  ]

  pages = [first, events("c", 0)]
  lines = "news {each("c-h", "c-text")}\ndrop name\ndrop logo"
  expect decided_outline(pages, lines)
    == ["A a", "c-h c-text", "logo: dropped", "name: dropped", "copy: dropped"]
  expect report.summary(decide(pages, lines))
    == "2 articles, 0 boxes not placed, 3 removed, 0 to check"
}

test "all that shares a frame is read as news, and nothing else is" {
  page = story("a", 4, "One", more_text + "\n" + bridge_text)
    + [frame("f", cell(0, 2, 95, 300))]
    + events("c", 0)
    + events("d", 1)
    + events("e", 3)
  expect decided_outline([page], "news {each("f", "c-h", "d-text")}") == [
    "c-h c-text",
    "d-h d-text",
    "A a",
    "f: empty",
    "e-h: possible_advertisement",
    "e-text: possible_advertisement",
  ]
}

test "a label comes back with its story" {
  page = [bold_line("label", 0, 85, "ADVERTISEMENT")] + story("a", 0, "One")
  expect decided_outline([page], "news {each("label", "A", "a")}") == ["label A a"]
  expect decided_outline([page], "news a\ndrop label") == ["A a", "label: dropped"]
}

test "a frame that only shares the label is still an advertisement" {
  page = story("a", 4, "One", more_text + "\n" + bridge_text)
    + [body("label", cell(0, 2, 80, 90), "ADVERTISEMENTS")]
    + [frame("f", cell(0, 1, 95, 300)), frame("g", cell(1, 1, 95, 300))]
    + events("c", 0)
    + events("d", 1)
  lines = decided_outline([page], "news d-text\ndrop label")
  expect lines.has("d-h d-text") and lines.has("c-text: advertisement")
}

test "sales copy under a story goes back into it" {
  page = story("a", 0, "One", more_text) + [caption("more", cell(0, 1, 230, 260), calendar)]
  expect decided_outline([page], "news more") == ["A a more"]
}

test "news changes nothing in an article, not even a warning about its picture" {
  page = story("a", 0, "One", more_text) + figure("p", 0, 230, calendar)
  edition = decide([page], "news {each("a", "p", "p-cap")}")
  expect edition == edition_of([page]) and edition.articles[0].warnings.size == 1
}

test "news with no headline is refused, unless it's given one" {
  page = story("a", 4, "One", more_text) + [
    frame("f", cell(0, 1, 95, 300)),
    bold_line("label", 0, 97, "ADVERTISEMENT"),
    body("s", cell(0, 1, 130, 141), "Coming events."),
    caption("text", cell(0, 1, 143, 200), calendar),
  ]

  expect outline([page]).has("text: advertisement")
  expect refusal([page], "news text")
    == "line 2: box text ends up in no article (no headline found for it)"
  expect refusal([page], "news f") == "line 2: box f ends up in no article (empty box)"
  expect decided_outline([page], "news s\nheadline s").has("label s text")
}
