import ./decided { decided_outline }
import ./export { PageBox, Style }
import ./geometry { Area }
import ./layouts {
  body, body_type, caption, cell, edition_of, frame, headline, outline, picture, small, styled,
  summary,
}
import ./report

const news = "Tickets for the sale at 12 Main St. are $5, the council said, and anyone who wants one may call 555-0134."
const sans = Style { font: "Futura", size: 10.0 }

// Puts the boxes under a story, which reads like sales copy but is in body type.
fn outline_under_story(boxes: List<PageBox>) -> List<Text> {
  outline([[headline("h", cell(0, 2, 100, 130)), body("a", cell(0, 2, 135, 300), news)] + boxes])
}

fn removed(ids: [Str]) -> List<Text> { ids.map(id => "{id}: advertisement") }

test "a frame of sales copy is removed with all that's in it" {
  expect outline_under_story([
    frame("f", cell(0, 2, 305, 600)),
    headline("t", cell(0, 2, 310, 340), "Spring sale"),
    picture("p", cell(0, 2, 345, 500)),
    styled("x", cell(0, 2, 505, 590), "Mowers from $99.", sans),
  ]) == ["h a"] + removed(["f", "t", "p", "x"])
}

test "sales copy with no frame is left out, as possibly an advertisement" {
  offer = styled("x", cell(0, 2, 310, 400), "Mowers from $99. Call today.", sans)
  expect outline_under_story([offer]) == ["h a", "x: possible_advertisement"]
  expect outline_under_story([
    headline("t", cell(0, 2, 310, 340), "Spring sale"),
    styled("x", cell(0, 2, 345, 400), "Mowers from $99.", sans),
  ]) == ["h a", "t: possible_advertisement", "x: possible_advertisement"]
}

test "a label removes what it marks, even if that looks like news" {
  label = body("l", cell(0, 2, 305, 315), "PAID ADVERTISEMENT")
  expect outline_under_story([label, picture("p", cell(0, 2, 318, 500))])
    == ["h a"] + removed(["l", "p"])
  expect outline_under_story([
    label,
    headline("t", cell(0, 2, 318, 340)),
    body("x", cell(0, 2, 345, 400), "By Ann Lee\nDoctors are amazed."),
    headline("i", cell(0, 2, 410, 440)),
    body("b", cell(0, 2, 445, 500)),
  ]) == ["h a", "i b"] + removed(["l", "t", "x"])
}

test "a label covers the sales copy at the end of its story" {
  expect outline_under_story([
    body("l", cell(0, 2, 305, 315), "PAID ADVERTISEMENT"),
    headline("t", cell(0, 2, 318, 340)),
    body("x", cell(0, 2, 345, 400), "Doctors are amazed."),
    styled("y", cell(0, 2, 405, 430), "Only $5. Call today.", sans),
  ]) == ["h a"] + removed(["l", "t", "x", "y"])
}

test "a boxed story in body type stays" {
  expect outline_under_story([
    frame("f", cell(0, 2, 305, 600)),
    headline("t", cell(0, 2, 310, 340)),
    body("x", cell(0, 2, 345, 590), news),
  ]) == ["h a", "t x", "f: empty"]
}

test "a caption with a price and an address stays with its photograph" {
  expect outline_under_story([
    PageBox { ..picture("p", cell(0, 2, 305, 500)), has_border: each(false, true) },
    caption("c", cell(0, 2, 503, 520), "12 Main St. sold for $90,000."),
  ]) == ["h p c a"]
}

test "an advertisement under a photograph isn't its caption" {
  offer = styled("x", cell(0, 1, 303, 400), "Mowers from $99. Call today.", sans)
  expect outline([
    [
      headline("h", cell(0, 2, 100, 130)),
      picture("p", cell(0, 1, 135, 300)),
      body("a", cell(1, 1, 135, 300)),
      PageBox { ..offer, has_border: true },
    ],
  ]) == ["h p a"] + removed(["x"])
}

test "a picture with no caption isn't taken into the story that it's stacked under" {
  expect outline_under_story([picture("p", cell(0, 2, 305, 500))]) == ["h a", "p: bare_picture"]
}

// A story in two columns, with a picture under them, and then the boxes.
fn illustrated(name: Str, title: Str, boxes: List<PageBox>) -> List<PageBox> {
  [
    headline("{name}-h", cell(0, 2, 100, 122), title, 18.0),
    body("{name}-a", cell(0, 1, 126, 259), news),
    body("{name}-b", cell(1, 1, 126, 259), news),
    picture(name, cell(0, 2, 270, 330)),
  ] + boxes
}

test "a picture whose caption is sales copy stays in its story, and is listed" {
  pages = [
    illustrated("logo", "Library adds hours", [
      headline("name", cell(0, 2, 333, 353), "Joe’s Hardware", 16.0),
      caption("copy", cell(0, 2, 355, 377), "Spring sale! Rakes $5.99\n12 N. Main St. 555-0134"),
    ]),
    illustrated("van", "Home is damaged", [
      caption("pitch", cell(0, 2, 333, 355), "Cruz Roofing. Free estimates.\nCall 555-0177."),
    ]),
    illustrated("span", "Bridge to close", [
      caption("cost", cell(0, 2, 333, 355), "The bridge cost $40,000 to build."),
    ]),
  ]

  expect summary(pages) == "3 articles, 0 boxes not placed, 0 removed, 2 to check"
  expect report.as_text(edition_of(pages)).lines().filter(line => line.starts_with("  ")) == [
    `  page 1, "Library adds hours": a picture is possibly an advertisement: `
      + `"Joe’s Hardware Spring sale! Rakes $5.99 12 N. Main St. 555-…" (box logo)`,
    `  page 2, "Home is damaged": a picture is possibly an advertisement: `
      + `"Cruz Roofing. Free estimates. Call 555-0177." (box van)`,
  ]
}

// The rest draws what's under a picture. Each part shows one sign of selling, or none.
data Signs { in_title: Bool?, in_caption: Bool, in_credit: Bool? }

test "a picture is listed once, just when its title, caption and credit show two signs" (
  signs: Signs,
  has_second_picture: Bool,
) {
  var boxes = List<PageBox>(), top = 333
  if has_second_picture { boxes.push(picture("inset", cell(1, 1, 300, 331))) }
  if signs.in_title is some(sells) {
    boxes.push(
      headline("t", cell(0, 2, top, top + 20), if sells { "Bake sale" } else { "Pies" }, 16.0)
    )
    top += 22
  }

  text = if signs.in_caption { each("Pies are $5.", "Call 555-\n0134.") } else { "Pies cool." }
  boxes.push(caption("c", cell(0, 2, top, top + 20), text))
  if signs.in_credit is some(sells) {
    boxes.push(
      caption(
        "by",
        cell(1, 1, top + 22, top + 32),
        "Photo by {if sells { "lee.com" } else { "Lee" }}",
      )
    )
  }

  edition = edition_of([illustrated("p", "Fair opens", boxes)])
  expect edition.unplaced.is_empty() and edition.articles[0].figures.size == 1
  shown = [signs.in_title, signs.in_caption, signs.in_credit].count(sign => sign == true)
  expect report.as_text(edition).count("possibly an advertisement")
    == if shown >= 2 { 1 } else { 0 }
}

test "a calendar isn't among the boxes that were removed on purpose" {
  calendar = "FRIDAY: Fish fry, Legion hall,\n12 Main St. $6.\nSATURDAY: Story hour at the library."
  offer = styled("ad", cell(0, 2, 500, 560), "Joe’s Hardware\nSpring sale! Rakes $5.99", sans)
  page: List<PageBox> = [
    headline("h", cell(0, 2, 100, 122), "Library adds hours", 18.0),
    body("a", cell(0, 2, 126, 259), news),
    headline("ch", cell(2, 1, 100, 122), "Coming events", 18.0),
    styled("cal", cell(2, 1, 126, 186), calendar, Style { font: "Times", size: 7.0 }),
    PageBox { ..offer, has_border: true },
  ]

  expect summary([page]) == "1 article, 2 boxes not placed, 1 removed, 0 to check"
  expect report.as_text(edition_of([page])).contains(
    "could not be placed (2)\n  page 1, box ch: possibly an advertisement: \"Coming events\"\n"
  )
}

// The rest draws how sales copy is set under a story, and what else says that it's an
// advertisement.
type Shape = one_box | headed | with_picture
type Mark = unmarked | label | own_frame | page_frame

test "sales copy is in no article, and is only removed on purpose under a label or in a border" (
  shape: Shape,
  mark: Mark,
  has_ruled_picture: Bool,
) {
  pitch = styled("x", cell(0, 2, 345, 400), "Mowers from $99. Call today.", sans)
  title = headline("t", cell(0, 2, 320, 342), "Mowers")
  offer: List<PageBox> = match shape {
    :one_box => [PageBox { ..pitch, area: cell(0, 2, 320, 400) }]
    :headed => [title, pitch]
    :with_picture => [
      title,
      PageBox { ..pitch, area: cell(0, 1, 345, 400) },
      PageBox { ..picture("p", cell(1, 1, 345, 375)), has_border: has_ruled_picture },
      caption("c", cell(1, 1, 377, 400)),
    ]
  }

  marks: List<PageBox> = match mark {
    :unmarked => []
    :label => [body("l", cell(0, 2, 305, 315), "ADVERTISEMENT")]
    :own_frame => [frame("f", cell(0, 2, 315, 405))]
    :page_frame => [frame("f", cell(0, 5, 90, 1100))]
  }

  story: List<PageBox> = [
    headline("h", cell(0, 2, 100, 130)),
    body("a", cell(0, 2, 135, 300), news),
  ]
  edition = edition_of([story + offer + marks])
  expect edition.articles.map(article => article.boxes) == [["h", "a"]]
  for entry in edition.unplaced.filter(entry => offer.any(box => box.id == entry.id)) {
    expect entry.reason.is_on_purpose == (mark is not :unmarked)
    expect entry.reason.text
      == if mark is :unmarked { "possibly an advertisement" } else { "advertisement" }
  }
}

const under_advert: List<PageBox> = [
  frame("f", cell(0, 2, 100, 250)),
  headline("ah", Area(30.0, 110.0, 270.0, 22.0), "Vote for Cruz", 18.0),
  small("at", Area(30.0, 136.0, 270.0, 40.0), "He will cut your taxes."),
  small("l", cell(0, 2, 252, 260), "Paid advertisement"),
  headline("h", cell(0, 2, 272, 294), "Bridge to close", 18.0),
  body(
    "a",
    cell(0, 1, 298, 398),
    "By Ann Lee\n  The council will close it in May,\nthe town engineer said on Monday.",
  ),
]

const ruled_page: List<PageBox> = [
  frame("rule", Area(10.0, 60.0, 610.0, 780.0)),
  headline("sh", cell(0, 2, 100, 122), "School hires a principal", 18.0),
  body(
    "s",
    cell(0, 1, 126, 226),
    "  The board hired Jo Park, who\nhas taught in Dover for ten years.",
  ),
  picture("p", cell(2, 2, 670, 820)),
  small("m", cell(2, 2, 824, 832), "Advertisement"),
]

test "a label under an advertisement, or at the foot of a page's border, removes no news" {
  pages = [under_advert, ruled_page]
  expect outline(pages)
    == ["h a"]
      + removed(["f", "ah", "at", "l"])
      + ruled_page.map(box => "{box.id}: possible_advertisement")
  expect summary(pages) == "1 article, 5 boxes not placed, 4 removed, 0 to check"
}

// The rest draws a label between two things, and how far it is from each.
type Block = framed | ruled_text | artwork | story | nothing
type Gap = Int where 0 <= it <= 22

// The ids of its boxes begin with `name`.
fn Block.boxes(self, name: Str, top: Int) -> List<PageBox> {
  area = cell(0, 2, top, top + 100)
  text: List<PageBox> = [
    headline("{name}h", cell(0, 2, top, top + 30)),
    body("{name}t", cell(0, 2, top + 35, top + 100)),
  ]

  match self {
    :framed => [frame(name, area)] + text
    :ruled_text => [PageBox { ..body(name, area), has_border: true }]
    :artwork => [picture(name, area)]
    :story => text
    :nothing => []
  }
}

test "a label removes what it's clearly nearer to, or else what's under it, and nothing else" (
  upper: Block,
  lower: Block,
  over: Gap,
  under: Gap,
) {
  (above, below) = (upper.boxes("u", 200 - over), lower.boxes("d", 308 + under))
  label = small("l", cell(0, 2, 300, 308), "Advertisement")
  is_uppers = upper is :framed | :ruled_text | :artwork
    and over <= 9
    and (lower is :nothing or over * 2 < under)
  gone = edition_of([above + [label] + below, illustrated("z", "News", [])]).unplaced
    .filter(entry => entry.reason is :advertisement)
  expect gone.map(entry => entry.id)
    == (if is_uppers { above + [label] } else { [label] + below }).map(box => box.id)
}

// The rest draws a labeled frame that's as wide as its page, which is 1,200 points tall.
type LabelPlace = above | inside_top | inside_foot | beneath | own_first_line
type FrameHeight = Int where 590 <= it <= 610

data Ruled {
  height: FrameHeight,
  place: LabelPlace,
  has_body_type: Bool,
  is_label_in_body_type: Bool,
  has_offer: Bool,
}

fn Ruled.page(self) -> List<PageBox> {
  foot = 100 + @height
  rule = frame("f", Area(0.0, 100.0, 790.0, F64(@height)))
  label_style = if @is_label_in_body_type { body_type } else { sans }
  top = match @place {
    :above => 88
    :inside_top | :own_first_line => 102
    :inside_foot => foot - 12
    :beneath => foot + 2
  }

  var page: List<PageBox> = if @place is :own_first_line {
    [PageBox { ..rule, text: "ADVERTISEMENT", style: label_style }]
  } else {
    [rule, styled("l", cell(3, 1, top, top + 10), "ADVERTISEMENT", label_style)]
  }

  page.push(headline("h", cell(0, 2, 200, 230)))
  page.push(
    styled("a", cell(0, 2, 235, 300), "It fell.", if @has_body_type { body_type } else { sans })
  )
  if @has_offer {
    page.push(PageBox { ..styled("x", cell(0, 2, 400, 500), news, sans), has_border: true })
  }

  page
}

test "most of a page with body type on it is never removed on purpose for a label" (ruled: Ruled) {
  page = ruled.page()
  pages = [page, illustrated("z", "News", [caption("c", cell(0, 2, 333, 355))])]
  is_doubtful = ruled.height > 600 and ruled.has_body_type
  expect outline(pages)[1..] == page.map(
    box => "{box.id}: {if is_doubtful { "possible_advertisement" } else { "advertisement" }}"
  )

  expect decided_outline(pages, "news {each("f", "a")}").any(line => line.contains("h a"))
}

test "a label under a photograph's caption marks what's under it" {
  expect outline_under_story([
    picture("p", cell(0, 2, 305, 400)),
    caption("c", cell(0, 2, 402, 412)),
    small("l", cell(0, 2, 414, 422), "Advertisement"),
    picture("ad", cell(0, 2, 434, 500)),
  ]) == ["h p c a"] + removed(["l", "ad"])
}

test "news brings back the frame over a label" {
  lines = decided_outline([under_advert], "news {each("f", "at", "l")}")
  expect lines.any(line => line.starts_with("ah at")) and lines.any(line => line.ends_with("h a"))
}

test "an empty frame that a label removes then stands between that label and the next story" {
  expect outline_under_story([
    small("l", cell(0, 2, 305, 313), "Advertisement"),
    frame("f", cell(0, 2, 315, 323)),
    headline("t", cell(0, 2, 327, 357)),
    body("b", cell(0, 2, 362, 400)),
  ]) == ["h a", "t b"] + removed(["l", "f"])
}
