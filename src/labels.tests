import ./advert_pages { illustrated, news, outline_under_story, removed, sans }
import ./decided { decided_outline }
import ./export { PageBox }
import ./geometry { Area }
import ./layouts {
  body, body_type, caption, cell, edition_of, frame, headline, outline, picture, small, styled,
  summary,
}

test "a label removes what it marks, even if that looks like news" {
  label = body("l", cell(0, 2, 305, 315), "PAID ADVERTISEMENT")
  expect outline_under_story([label, picture("p", cell(0, 2, 318, 500))])
    == ["h a"] + removed(["l", "p"])
  expect outline_under_story([
    label,
    headline("t", cell(0, 2, 318, 340)),
    body("x", cell(0, 2, 345, 400), "By Ann Lee\nDoctors are amazed."),
    headline("i", cell(0, 2, 410, 440)),
    body("b", cell(0, 2, 445, 500)),
  ]) == ["h a", "i b"] + removed(["l", "t", "x"])
}

test "a label covers the sales copy at the end of its story" {
  expect outline_under_story([
    body("l", cell(0, 2, 305, 315), "PAID ADVERTISEMENT"),
    headline("t", cell(0, 2, 318, 340)),
    body("x", cell(0, 2, 345, 400), "Doctors are amazed."),
    styled("y", cell(0, 2, 405, 430), "Only $5. Call today.", sans),
  ]) == ["h a"] + removed(["l", "t", "x", "y"])
}

const under_advert: List<PageBox> = [
  frame("f", cell(0, 2, 100, 250)),
  headline("ah", Area(30.0, 110.0, 270.0, 22.0), "Vote for Cruz", 18.0),
  small("at", Area(30.0, 136.0, 270.0, 40.0), "He will cut your taxes."),
  small("l", cell(0, 2, 252, 260), "Paid advertisement"),
  headline("h", cell(0, 2, 272, 294), "Bridge to close", 18.0),
  body(
    "a",
    cell(0, 1, 298, 398),
    "By Ann Lee\n  The council will close it in May,\nthe town engineer said on Monday.",
  ),
]

const ruled_page: List<PageBox> = [
  frame("rule", Area(10.0, 60.0, 610.0, 780.0)),
  headline("sh", cell(0, 2, 100, 122), "School hires a principal", 18.0),
  body(
    "s",
    cell(0, 1, 126, 226),
    "  The board hired Jo Park, who\nhas taught in Dover for ten years.",
  ),
  picture("p", cell(2, 2, 670, 820)),
  small("m", cell(2, 2, 824, 832), "Advertisement"),
]

test "a label under an advertisement, or at the foot of a page's border, removes no news" {
  pages = [under_advert, ruled_page]
  expect outline(pages)
    == ["h a"]
      + removed(["f", "ah", "at", "l"])
      + ruled_page.map(box => "{box.id}: possible_advertisement")
  expect summary(pages) == "1 article, 5 boxes not placed, 4 removed, 0 to check"
}

// What's over a label or under it, and how far from it.
type Block = framed | ruled_text | artwork | story | nothing
type Gap = Int where 0 <= it <= 22

// The ids of its boxes begin with `name`.
fn Block.boxes(self, name: Str, top: Int) -> List<PageBox> {
  area = cell(0, 2, top, top + 100)
  text: List<PageBox> = [
    headline("{name}h", cell(0, 2, top, top + 30)),
    body("{name}t", cell(0, 2, top + 35, top + 100)),
  ]

  match self {
    :framed => [frame(name, area)] + text
    :ruled_text => [PageBox { ..body(name, area), has_border: true }]
    :artwork => [picture(name, area)]
    :story => text
    :nothing => []
  }
}

test "a label removes what it's clearly nearer to, or else what's under it, and nothing else" (
  upper: Block,
  lower: Block,
  over: Gap,
  under: Gap,
) {
  (above, below) = (upper.boxes("u", 200 - over), lower.boxes("d", 308 + under))
  label = small("l", cell(0, 2, 300, 308), "Advertisement")
  is_uppers = upper is :framed | :ruled_text | :artwork
    and over <= 9
    and (lower is :nothing or over * 2 < under)
  gone = edition_of([above + [label] + below, illustrated("z", "News", [])]).unplaced
    .filter(entry => entry.reason is :advertisement)
  expect gone.map(entry => entry.id)
    == (if is_uppers { above + [label] } else { [label] + below }).map(box => box.id)
}

type LabelPlace = above | inside_top | inside_foot | beneath | own_first_line
type FrameHeight = Int where 590 <= it <= 610

// A labeled frame that's as wide as its page, which is 1,200 points tall.
data Ruled {
  height: FrameHeight,
  place: LabelPlace,
  has_body_type: Bool,
  is_label_in_body_type: Bool,
  has_offer: Bool,
}

fn Ruled.page(self) -> List<PageBox> {
  foot = 100 + @height
  rule = frame("f", Area(0.0, 100.0, 790.0, F64(@height)))
  label_style = if @is_label_in_body_type { body_type } else { sans }
  top = match @place {
    :above => 88
    :inside_top | :own_first_line => 102
    :inside_foot => foot - 12
    :beneath => foot + 2
  }

  var page: List<PageBox> = if @place is :own_first_line {
    [PageBox { ..rule, text: "ADVERTISEMENT", style: label_style }]
  } else {
    [rule, styled("l", cell(3, 1, top, top + 10), "ADVERTISEMENT", label_style)]
  }

  page.push(headline("h", cell(0, 2, 200, 230)))
  page.push(
    styled("a", cell(0, 2, 235, 300), "It fell.", if @has_body_type { body_type } else { sans })
  )
  if @has_offer {
    page.push(PageBox { ..styled("x", cell(0, 2, 400, 500), news, sans), has_border: true })
  }

  page
}

test "most of a page with body type on it is never removed on purpose for a label" (ruled: Ruled) {
  page = ruled.page()
  pages = [page, illustrated("z", "News", [caption("c", cell(0, 2, 333, 355))])]
  is_doubtful = ruled.height > 600 and ruled.has_body_type
  expect outline(pages)[1..] == page.map(
    box => "{box.id}: {if is_doubtful { "possible_advertisement" } else { "advertisement" }}"
  )

  expect decided_outline(pages, "news {each("f", "a")}").any(line => line.contains("h a"))
}

test "a label under a photograph's caption marks what's under it" {
  expect outline_under_story([
    picture("p", cell(0, 2, 305, 400)),
    caption("c", cell(0, 2, 402, 412)),
    small("l", cell(0, 2, 414, 422), "Advertisement"),
    picture("ad", cell(0, 2, 434, 500)),
  ]) == ["h p c a"] + removed(["l", "ad"])
}

test "news brings back the frame over a label" {
  lines = decided_outline([under_advert], "news {each("f", "at", "l")}")
  expect lines.any(line => line.starts_with("ah at")) and lines.any(line => line.ends_with("h a"))
}

test "an empty frame that a label removes then stands between that label and the next story" {
  expect outline_under_story([
    small("l", cell(0, 2, 305, 313), "Advertisement"),
    frame("f", cell(0, 2, 315, 323)),
    headline("t", cell(0, 2, 327, 357)),
    body("b", cell(0, 2, 362, 400)),
  ]) == ["h a", "t b"] + removed(["l", "f"])
}
