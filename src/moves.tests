import ./article { Figure }
import ./decided {
  bold_line, bridge_text, continuation, decide, decided_outline, figure, library_text, more_text,
  quoted_story, refusal, story,
}
import ./export { PageBox }
import ./layouts { body, caption, cell, headline, warnings_of }

test "a lone photograph is published, and listed by its page and position" {
  pages = [
    story("a", 0, "One"),
    story("b", 0, "Two")
      + figure("geese", 2, 300, "Geese pass.")
      + [headline("C", cell(0, 1, 500, 522), "Three"), body("c", cell(0, 1, 526, 600))],
  ]

  edition = decide(pages, "publish {each("geese", "geese-cap")}  Spring  comes \"early\" ")
  expect edition.articles.map(article => article.headline)
    == ["One", "Two", `Spring comes "early"`, "Three"]
  expect edition.articles[2].figures == [Figure { pictures: ["geese.jpg"], caption: "Geese pass." }]
  expect edition.articles[2].pages == ["2"] and edition.unplaced.is_empty()
}

test "text is published from a story, an advertisement, a folio or beyond the page" {
  page = quoted_story(more_text) + [
    caption("ad", cell(0, 1, 230, 260), "Sale! Rakes are $5."),
    body("folio", cell(0, 1, 1180, 1190), "Page 1"),
    body("far", cell(9, 1, 100, 200)),
  ]

  id = each("b", "ad", "folio", "far")
  expect decided_outline([page], "publish {id} Words\npublish {id} Words").has(id)
}

test "published text takes its notice along, and is never a continuation" {
  pages = [
    story("a", 0, "One", "{bridge_text}\nSee BRIDGE, page 2"),
    [
      body("x", cell(0, 1, 100, 200), "BRIDGE from page 1\nIt goes on.\nSee FAIR, page 3"),
      body("y", cell(0, 1, 204, 300)),
    ],
    story("z", 0, "Fair", "From page 2\nIt ends."),
  ]

  expect decided_outline(pages, "publish x Bridge") == ["A a", "x Z z", "y: no_headline"]
  expect decide(pages, "publish x Bridge").articles.map(warnings_of)
    == [["incomplete: no continuation fits its notice for page 2 (box a)"], []]
}

test "what's left of a continuation with no headline is reported" {
  page: List<PageBox> = [
    body("x", cell(0, 1, 100, 200), "Continued from page 9\n{bridge_text}"),
    body("y", cell(0, 1, 204, 300)),
  ]

  expect decided_outline([page], "publish x Words") == ["x", "y: no_headline"]
}

test "a published picture is still pointed out if its caption is sales copy" {
  page = story("a", 0, "One") + figure("p", 3, 500, "Sale! Rakes are $5.")
  expect warnings_of(decide([page], "publish p Rakes").articles[1])
    == [`a picture is possibly an advertisement: "Sale! Rakes are $5." (box p)`]
}

test "what can't be published is refused" {
  pages = [quoted_story(more_text) + figure("p", 3, 500)]
  id = each("h", "q")
  expect refusal(pages, "publish {id} Words") == "line 2: box {id} isn't a picture or body text"
  expect refusal(pages, "publish p") == "line 2: the headline's words are missing"
  expect refusal(pages, "publish p One\npublish p-cap Two")
    == "line 2 and line 3: box p-cap is moved to two places"
  expect refusal(pages, "publish a One\nheadline a")
    == "line 2 and line 3: box a isn't a picture or body text"
}
