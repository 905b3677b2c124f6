import ./article { Figure }
import ./decided { decide, decided_outline, refusal }
import ./export { PageBox }
import ./layouts { body, bold_line, caption, cell, edition_of, headline, picture, warnings_of }
import ./report
import ./samples { bridge_text, continuation, figure, library_text, more_text, quoted_story, story }

test "a lone photograph is published, and listed by its page and position" {
  pages = [
    story("a", 0, "One"),
    story("b", 0, "Two")
      + figure("geese", 2, 300, "Geese pass.")
      + [headline("C", cell(0, 1, 500, 522), "Three"), body("c", cell(0, 1, 526, 600))],
  ]

  edition = decide(pages, "publish {each("geese", "geese-cap")}  Spring  comes \"early\" ")
  expect edition.articles.map(article => article.headline)
    == ["One", "Two", `Spring comes "early"`, "Three"]
  expect edition.articles[2].figures == [Figure { pictures: ["geese.jpg"], caption: "Geese pass." }]
  expect edition.articles[2].pages == ["2"] and edition.unplaced.is_empty()
}

test "text is published from a story, an advertisement, a folio or beyond the page" {
  page = quoted_story(more_text) + [
    caption("ad", cell(0, 1, 230, 260), "Sale! Rakes are $5."),
    body("folio", cell(0, 1, 1180, 1190), "Page 1"),
    body("far", cell(9, 1, 100, 200)),
  ]

  id = each("b", "ad", "folio", "far")
  expect decided_outline([page], "publish {id} Words\npublish {id} Words").has(id)
}

test "published text takes its notice along, and is never a continuation" {
  pages = [
    story("a", 0, "One", "{bridge_text}\nSee BRIDGE, page 2"),
    [
      body("x", cell(0, 1, 100, 200), "BRIDGE from page 1\nIt goes on.\nSee FAIR, page 3"),
      body("y", cell(0, 1, 204, 300)),
    ],
    story("z", 0, "Fair", "From page 2\nIt ends."),
  ]

  expect decided_outline(pages, "publish x Bridge") == ["A a", "x Z z", "y: no_headline"]
  expect decide(pages, "publish x Bridge").articles.map(warnings_of)
    == [["incomplete: no continuation fits its notice for page 2 (box a)"], []]
}

test "what's left of a continuation with no headline is reported" {
  page: List<PageBox> = [
    body("x", cell(0, 1, 100, 200), "Continued from page 9\n{bridge_text}"),
    body("y", cell(0, 1, 204, 300)),
  ]

  expect decided_outline([page], "publish x Words") == ["x", "y: no_headline"]
}

test "a published picture is still pointed out if its caption is sales copy" {
  page = story("a", 0, "One") + figure("p", 3, 500, "Sale! Rakes are $5.")
  expect warnings_of(decide([page], "publish p Rakes").articles[1])
    == [`a picture is possibly an advertisement: "Sale! Rakes are $5." (box p)`]
}

test "what can't be published is refused" {
  pages = [quoted_story(more_text) + figure("p", 3, 500)]
  id = each("h", "q")
  expect refusal(pages, "publish {id} Words") == "line 2: box {id} isn't a picture or body text"
  expect refusal(pages, "publish p") == "line 2: the headline's words are missing"
  expect refusal(pages, "publish p One\npublish p-cap Two")
    == "line 2 and line 3: box p-cap is moved to two places"
  expect refusal(pages, "publish a One\nheadline a")
    == "line 2 and line 3: box a isn't a picture or body text"
}

fn bridge_and_pictures() -> List<List<PageBox>> {
  [
    [
      headline("h", cell(0, 2, 100, 122), "Bridge to close", 18.0),
      body("a", cell(0, 1, 126, 226), bridge_text),
      body("b", cell(1, 1, 126, 226), more_text),
    ],
    figure("geese", 0, 100) + [
      picture("span", cell(2, 2, 400, 520)),
      caption("span cap", cell(2, 2, 523, 533), "The bridge was built in 1911."),
      picture("logo", cell(0, 1, 700, 760)),
    ],
  ]
}

test "a picture is placed from another page" {
  lines = "# Page 2\npublish geese-cap Spring comes early\n\nplace \"span cap\" h\ndrop logo"
  edition = decide(bridge_and_pictures(), lines)
  expect report.summary(edition) == "2 articles, 0 boxes not placed, 1 removed, 0 to check"
  expect edition.articles.map(article => article.headline)
    == ["Bridge to close", "Spring comes early"]
  expect edition.articles[0].pages == ["1", "2"]
  expect edition.articles[0].figures
    == [Figure { pictures: ["span.jpg"], caption: "The bridge was built in 1911." }]
}

test "placed pictures follow the story's others in page order, and their pages come last" {
  pages = [
    story("a", 0, "One", "{bridge_text}\nSee BRIDGE, page 3") + figure("own", 0, 230),
    figure("high", 2, 100) + figure("low", 0, 400),
    continuation("BRIDGE", more_text) + figure("later", 0, 204),
  ]

  article = decide(
    pages,
    each("place low a\nplace high A", "place high low\nplace low own-cap"),
  ).articles[0]
  expect article.figures.flat_map(shown => shown.pictures)
    == ["own.jpg", "high.jpg", "low.jpg", "later.jpg"]
  expect article.pages == ["1", "3", "2"]
}

test "a placing that's already so changes nothing, and another changes the leading picture" {
  page = figure("top", 0, 24)
    + story("a", 0, "One")
    + [body("b", cell(0, 1, 230, 300))]
    + figure("end", 0, 304)
  expect decide([page], "place end a\nplace b a\nplace end-cap a") == edition_of([page])
  expect decide([page], "place end a\nplace top a") == edition_of([page])
  expect decided_outline([page], "place top a") == ["end end-cap A top top-cap a b"]
}

test "placed text mends a word, repeats a quote and leads to the story's ending" {
  last = "cil. “We cannot wait for another winter,” Lee said.\n"
  pages = [
    quoted_story("  The vote was four to one in the coun-")
      + story("c", 2, "Library adds hours", library_text)
      + [body("d", cell(1, 2, 232, 272), last + "See BRIDGE, page 2")],
    continuation("BRIDGE", "  The voters will meet in April."),
  ]

  expect decided_outline(pages, "place d b") == ["h a b d jh jf j", "C c", "q: repeated_quote"]
  edition = decide(pages, "place d b")
  expect report.summary(edition) == "2 articles, 0 boxes not placed, 1 removed, 0 to check"
  expect edition.articles[0].body[1].text.contains("in the council.")
}

test "what's placed by a box follows it" {
  page = story("a", 0, "One")
    + story("b", 2, "Two")
    + [body("c", cell(2, 1, 230, 300)), body("x", cell(4, 1, 600, 700))]
    + figure("p", 0, 600)
  expect decided_outline([page], "place p x\nplace x b\nplace b a") == ["A a b x p p-cap", "B c"]
  expect decided_outline([page], "place p x\nplace x b\npublish b New")
    == ["A a", "B c", "b x p p-cap"]
}

test "a caption's notice counts from the page that it's printed on" {
  pages = [
    story("a", 0, "One"),
    figure("p", 0, 100, "The span.\nSee BRIDGE, page 3"),
    story("x", 0, "Bridge", "From page 2\nIt ends.") + story("y", 2, "Bridge", "From page 1\nSo."),
  ]

  expect decided_outline(pages, "place p a")[0] == "A a p p-cap X x"
}

test "what can't be placed is refused" {
  var pages = bridge_and_pictures()
  pages[0].append([body("x", cell(4, 1, 600, 700)), body("y", cell(2, 1, 800, 900))])
  pages[1].append(story("z", 4, "Two"))
  for (lines, expected) in [
    ("place h a", "line 2: box h isn't a picture or body text"),
    ("place x h", "line 2: box h isn't body text on page 1"),
    ("place x z", "line 2: box z isn't body text on page 1"),
    ("place x y", "line 2: box y is in no story"),
    ("place span geese", "line 2: box geese is in no story"),
    ("place x a\nplace x b", "line 2 and line 3: box x is moved to two places"),
    ("publish x New\nplace x b", "line 2 and line 3: box x is moved to two places"),
    ("place x a\nplace y a", "line 2 and line 3: two texts are placed after box a"),
    ("place a a", "line 2: boxes are placed in a circle"),
    ("place span a\nplace a b\nplace b a", "line 3 and line 4: boxes are placed in a circle"),
    (
      "place span a\n\ndrop \"span cap\"",
      "line 2 and line 4: box span is dropped, so no other decision can name it",
    ),
    (
      "place span a\ndrop a",
      "line 2 and line 3: box a is dropped, so no other decision can name it",
    ),
    (
      "drop b\ndrop h\nplace span a",
      "line 3 and line 4: box span ends up in no article (dropped by the editor)",
    ),
  ] {
    expect refusal(pages, lines) == expected
  }
}

test "a short notice in text from no story is followed from the story that it's put in" {
  text = "It goes on."
  pages = [
    story("a", 0, "One") + [body("x", cell(3, 1, 600, 700), "{text}\nBRIDGE, Page 2")],
    continuation("BRIDGE", more_text),
  ]

  edition = decide(pages, each("place x a", "publish x Words", "join a x"))
  expect edition.unplaced.is_empty()
  expect edition.articles.any(article => {
    article.boxes.ends_with(["x", "jh", "jf", "j"])
      and article.body.any(block => block.text.ends_with(text))
  })
}

test "a short notice in moved text stays text if a full notice has its ending" {
  pages = [
    story("a", 0, "One")
      + story("b", 1, "Two", "{library_text}\nSee BRIDGE, page 2")
      + [body("x", cell(3, 1, 600, 700), "  Inside:\nBRIDGE, Page 2")],
    continuation("BRIDGE", more_text),
  ]

  expect decided_outline(pages, "place x a") == ["A a x", "B b jh jf j"]
  expect decide(pages, "place x a").articles[0].body[1].text == "Inside: BRIDGE, Page 2"
}

const fire_text = "  Nobody was hurt when a kitchen fire\nspread to the attic on Sunday\nmorning, the fire chief said."

// The byline `name`, the text `c`, the subhead `sub` and the text `d`, with no headline.
fn headless_column() -> List<PageBox> {
  [
    bold_line("name", 2, 400, "By Ann Lee"),
    body("c", cell(2, 1, 414, 474), library_text),
    bold_line("sub", 2, 478, "Kitchen fire"),
    body("d", cell(2, 1, 491, 551), fire_text),
  ]
}

test "a subhead and a byline are placed like text, but published as what they are" {
  edition = decide(
    [bridge_and_pictures()[0] + headless_column()],
    "publish c Library adds hours\nplace sub c\nplace d sub\nplace name d",
  )

  expect report.summary(edition) == "2 articles, 0 boxes not placed, 0 removed, 0 to check"
  library = edition.articles[1]
  expect library.bylines == ["By Ann Lee"]
  expect library.body.map(block => (block.text.first_bytes(12), block.is_subhead))
    == [("The library ", false), ("Kitchen fire", true), ("Nobody was h", false)]
}

test "text that's placed after a byline opens the story, and follows it to another" {
  page = story("a", 0, "One") + [headline("C", cell(2, 1, 374, 396), "Two")] + headless_column()
  expect decided_outline([page], "place d name") == ["A a", "C name d c sub"]
  expect decided_outline([page], "place d name\nplace name a") == ["A a name d", "C c sub"]
  expect decide([page], "place name a").articles.map(article => article.bylines)
    == [["By Ann Lee"], []]
  expect decide([page], "place c name\nplace sub c\nplace d sub") == edition_of([page])
}

test "after a byline that's further down a column, it goes where that's printed" {
  page = [
    headline("A", cell(2, 1, 274, 296), "One"),
    body("a", cell(2, 1, 300, 396)),
    body("x", cell(4, 1, 600, 700)),
    body("y", cell(0, 1, 800, 900)),
  ] + headless_column()

  expect decide([page], "place c name").articles[0].body == edition_of([page]).articles[0].body
  expect decided_outline([page], each("place x name\nplace y a", "place y a\nplace x name"))
    == ["A a y name x c sub d"]
}

test "a subhead or a byline has the limits of text, and isn't published by itself" {
  pages = [story("a", 0, "One") + headless_column(), story("z", 0, "Two")]
  id = each("sub", "name")
  expect refusal(pages, "publish {id} Words") == "line 2: box {id} isn't a picture or body text"
  expect refusal(pages, "place {id} z") == "line 2: box z isn't body text on page 1"
  expect refusal(pages, "place z {id}") == "line 2: box {id} isn't body text on page 2"
  expect refusal(pages, "place {id} A") == "line 2: box A isn't body text on page 1"
  expect refusal(pages, "place a {id}") == "line 2: box {id} is in no story"
  expect refusal(pages, "place {id} a\nplace c a")
    == "line 2 and line 3: two texts are placed after box a"
}

test "a notice in its own box is neither placed nor published" {
  pages = [
    story("a", 0, "One") + [bold_line("on", 0, 230, each("See BRIDGE, page 2", "BRIDGE, Page 2"))],
    continuation("BRIDGE", more_text),
  ]

  (id, text, page) = each(("on", "a", 1), ("jf", "j", 2))
  expect refusal(pages, each("place {id} {text}", "publish {id} Words"))
    == "line 2: box {id} isn't a picture or body text"
  expect refusal(pages, "place {text} {id}") == "line 2: box {id} isn't body text on page {page}"
}

test "a bold line that went back to being text is placed, and then judged again" {
  pages = [
    story("a", 0, "One") + [bold_line("x", 3, 600, "BRIDGE, Page 2")],
    continuation("BRIDGE", more_text),
  ]

  expect decided_outline(pages, "place x a") == ["A a x jh jf j"]
  expect decide(pages, "place x a").articles[0].body.all(block => not block.is_subhead)
}
