import ./advert_pages { illustrated, news, outline_under_story, removed, sans }
import ./export { PageBox, Style }
import ./layouts {
  body, caption, cell, edition_of, frame, headline, outline, picture, styled, summary,
}
import ./report

test "a frame of sales copy is removed with all that's in it" {
  expect outline_under_story([
    frame("f", cell(0, 2, 305, 600)),
    headline("t", cell(0, 2, 310, 340), "Spring sale"),
    picture("p", cell(0, 2, 345, 500)),
    styled("x", cell(0, 2, 505, 590), "Mowers from $99.", sans),
  ]) == ["h a"] + removed(["f", "t", "p", "x"])
}

test "sales copy with no frame is left out, as possibly an advertisement" {
  offer = styled("x", cell(0, 2, 310, 400), "Mowers from $99. Call today.", sans)
  expect outline_under_story([offer]) == ["h a", "x: possible_advertisement"]
  expect outline_under_story([
    headline("t", cell(0, 2, 310, 340), "Spring sale"),
    styled("x", cell(0, 2, 345, 400), "Mowers from $99.", sans),
  ]) == ["h a", "t: possible_advertisement", "x: possible_advertisement"]
}

test "a boxed story in body type stays" {
  expect outline_under_story([
    frame("f", cell(0, 2, 305, 600)),
    headline("t", cell(0, 2, 310, 340)),
    body("x", cell(0, 2, 345, 590), news),
  ]) == ["h a", "t x", "f: empty"]
}

test "a caption with a price and an address stays with its photograph" {
  expect outline_under_story([
    PageBox { ..picture("p", cell(0, 2, 305, 500)), has_border: each(false, true) },
    caption("c", cell(0, 2, 503, 520), "12 Main St. sold for $90,000."),
  ]) == ["h p c a"]
}

test "an advertisement under a photograph isn't its caption" {
  offer = styled("x", cell(0, 1, 303, 400), "Mowers from $99. Call today.", sans)
  expect outline([
    [
      headline("h", cell(0, 2, 100, 130)),
      picture("p", cell(0, 1, 135, 300)),
      body("a", cell(1, 1, 135, 300)),
      PageBox { ..offer, has_border: true },
    ],
  ]) == ["h p a"] + removed(["x"])
}

test "a picture with no caption isn't taken into the story that it's stacked under" {
  expect outline_under_story([picture("p", cell(0, 2, 305, 500))]) == ["h a", "p: bare_picture"]
}

test "a picture whose caption is sales copy stays in its story, and is listed" {
  pages = [
    illustrated("logo", "Library adds hours", [
      headline("name", cell(0, 2, 333, 353), "Joe’s Hardware", 16.0),
      caption("copy", cell(0, 2, 355, 377), "Spring sale! Rakes $5.99\n12 N. Main St. 555-0134"),
    ]),
    illustrated("van", "Home is damaged", [
      caption("pitch", cell(0, 2, 333, 355), "Cruz Roofing. Free estimates.\nCall 555-0177."),
    ]),
    illustrated("span", "Bridge to close", [
      caption("cost", cell(0, 2, 333, 355), "The bridge cost $40,000 to build."),
    ]),
  ]

  expect summary(pages) == "3 articles, 0 boxes not placed, 0 removed, 2 to check"
  expect report.as_text(edition_of(pages)).lines().filter(line => line.starts_with("  ")) == [
    `  page 1, "Library adds hours": a picture is possibly an advertisement: `
      + `"Joe’s Hardware Spring sale! Rakes $5.99 12 N. Main St. 555-…" (box logo)`,
    `  page 2, "Home is damaged": a picture is possibly an advertisement: `
      + `"Cruz Roofing. Free estimates. Call 555-0177." (box van)`,
  ]
}

// What's under a picture. Each part shows one sign of selling, or none.
data Signs { in_title: Bool?, in_caption: Bool, in_credit: Bool? }

test "a picture is listed once, just when its title, caption and credit show two signs" (
  signs: Signs,
  has_second_picture: Bool,
) {
  var boxes = List<PageBox>(), top = 333
  if has_second_picture { boxes.push(picture("inset", cell(1, 1, 300, 331))) }
  if signs.in_title is some(sells) {
    boxes.push(
      headline("t", cell(0, 2, top, top + 20), if sells { "Bake sale" } else { "Pies" }, 16.0)
    )
    top += 22
  }

  text = if signs.in_caption { each("Pies are $5.", "Call 555-\n0134.") } else { "Pies cool." }
  boxes.push(caption("c", cell(0, 2, top, top + 20), text))
  if signs.in_credit is some(sells) {
    boxes.push(
      caption(
        "by",
        cell(1, 1, top + 22, top + 32),
        "Photo by {if sells { "lee.com" } else { "Lee" }}",
      )
    )
  }

  edition = edition_of([illustrated("p", "Fair opens", boxes)])
  expect edition.unplaced.is_empty() and edition.articles[0].figures.size == 1
  shown = [signs.in_title, signs.in_caption, signs.in_credit].count(sign => sign == true)
  expect report.as_text(edition).count("possibly an advertisement")
    == if shown >= 2 { 1 } else { 0 }
}

test "a calendar isn't among the boxes that were removed on purpose" {
  calendar = "FRIDAY: Fish fry, Legion hall,\n12 Main St. $6.\nSATURDAY: Story hour at the library."
  offer = styled("ad", cell(0, 2, 500, 560), "Joe’s Hardware\nSpring sale! Rakes $5.99", sans)
  page: List<PageBox> = [
    headline("h", cell(0, 2, 100, 122), "Library adds hours", 18.0),
    body("a", cell(0, 2, 126, 259), news),
    headline("ch", cell(2, 1, 100, 122), "Coming events", 18.0),
    styled("cal", cell(2, 1, 126, 186), calendar, Style { font: "Times", size: 7.0 }),
    PageBox { ..offer, has_border: true },
  ]

  expect summary([page]) == "1 article, 2 boxes not placed, 1 removed, 0 to check"
  expect report.as_text(edition_of([page])).contains(
    "could not be placed (2)\n  page 1, box ch: possibly an advertisement: \"Coming events\"\n"
  )
}

// How sales copy is set under a story, and what else says that it's an advertisement.
type Shape = one_box | headed | with_picture
type Mark = unmarked | label | own_frame | page_frame

test "sales copy is in no article, and is only removed on purpose under a label or in a border" (
  shape: Shape,
  mark: Mark,
  has_ruled_picture: Bool,
) {
  pitch = styled("x", cell(0, 2, 345, 400), "Mowers from $99. Call today.", sans)
  title = headline("t", cell(0, 2, 320, 342), "Mowers")
  offer: List<PageBox> = match shape {
    :one_box => [PageBox { ..pitch, area: cell(0, 2, 320, 400) }]
    :headed => [title, pitch]
    :with_picture => [
      title,
      PageBox { ..pitch, area: cell(0, 1, 345, 400) },
      PageBox { ..picture("p", cell(1, 1, 345, 375)), has_border: has_ruled_picture },
      caption("c", cell(1, 1, 377, 400)),
    ]
  }

  marks: List<PageBox> = match mark {
    :unmarked => []
    :label => [body("l", cell(0, 2, 305, 315), "ADVERTISEMENT")]
    :own_frame => [frame("f", cell(0, 2, 315, 405))]
    :page_frame => [frame("f", cell(0, 5, 90, 1100))]
  }

  story: List<PageBox> = [
    headline("h", cell(0, 2, 100, 130)),
    body("a", cell(0, 2, 135, 300), news),
  ]
  edition = edition_of([story + offer + marks])
  expect edition.articles.map(article => article.boxes) == [["h", "a"]]
  for entry in edition.unplaced.filter(entry => offer.any(box => box.id == entry.id)) {
    expect entry.reason.is_on_purpose == (mark is not :unmarked)
    expect entry.reason.text
      == if mark is :unmarked { "possibly an advertisement" } else { "advertisement" }
  }
}
