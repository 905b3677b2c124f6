import ./article { Figure }
import ./decided { decided_outline }
import ./export { PageBox, Style }
import ./geometry { Area }
import ./layouts {
  body, caption, cell, edition_of, frame, headline, outline, picture, styled, summary,
}

// A headline over three columns, with text in the first.
fn story_with(boxes: List<PageBox>) -> List<PageBox> {
  [headline("h", cell(0, 3, 100, 130)), body("a", cell(0, 1, 135, 900))] + boxes
}

fn figures_of(boxes: List<PageBox>) -> List<Figure> {
  edition = edition_of([story_with(boxes)])
  expect edition.unplaced.is_empty()
  edition.articles[0].figures
}

test "a caption and a credit go with the picture over them, and the text runs on under them" {
  boxes = [
    body("b", cell(1, 1, 345, 500), "Two."),
    caption("c", cell(1, 2, 312, 340), "The coun-\ncil meets."),
    caption("credit", cell(2, 1, 301, 310), "Staff photo by Ann Lee"),
    picture("p", cell(1, 2, 135, 300)),
  ]

  expect figures_of(boxes) == [
    Figure { pictures: ["p.jpg"], caption: "The council meets.", credit: "Staff photo by Ann Lee" },
  ]
  expect edition_of([story_with(boxes)]).articles[0].body.size == 2
}

test "a caption under two pictures keeps both" {
  expect figures_of([
    picture("right", cell(2, 1, 134, 300)),
    picture("left", cell(1, 1, 135, 300)),
    caption("c", cell(1, 2, 303, 330), "Before and after."),
  ]) == [Figure { pictures: ["left.jpg", "right.jpg"], caption: "Before and after." }]
}

test "a picture that overlaps another doesn't take its caption away" {
  expect figures_of([
    picture("p", cell(1, 2, 135, 300)),
    picture("inset", cell(2, 1, 250, 312)),
    caption("c", cell(1, 2, 304, 330), "Here."),
  ]) == [Figure { pictures: ["p.jpg", "inset.jpg"], caption: "Here." }]
}

test "stacked pictures keep their own captions" {
  expect figures_of([
    picture("p", cell(1, 2, 135, 300)),
    caption("c", cell(1, 2, 303, 320), "One."),
    picture("q", cell(1, 2, 322, 500)),
    caption("d", cell(1, 2, 503, 520), "Two."),
  ]).map(figure => (figure.pictures[0], figure.caption)) == [("p.jpg", "One."), ("q.jpg", "Two.")]
}

test "a caption may be beside its picture, on it or over it" {
  area = each(cell(2, 1, 250, 300), cell(1, 1, 270, 300), cell(1, 1, 133, 148))
  expect figures_of([picture("p", cell(1, 1, 150, 300)), caption("c", area, "Here.")])
    == [Figure { pictures: ["p.jpg"], caption: "Here." }]
}

test "body type is only a caption if it spans a wide picture" {
  wide = [picture("p", cell(1, 2, 135, 300)), body("c", cell(1, 2, 303, 330), "Here.")]
  narrow = [picture("p", cell(1, 1, 135, 300)), body("c", cell(1, 1, 303, 330), "Here.")]
  expect figures_of(wide)[0].caption == "Here." and figures_of(narrow)[0].caption == ""
}

test "a photograph with no story is reported with its caption" {
  expect outline([
    story_with([picture("p", cell(3, 2, 950, 1050)), caption("c", cell(3, 2, 1053, 1070))]),
  ]) == ["h a", "p: lone_photograph", "c: lone_photograph"]
}

test "a photograph with no story is reported with its caption's large title" {
  page: List<PageBox> = [
    picture("geese", cell(0, 2, 120, 270)),
    headline("title", cell(0, 2, 273, 291), "Signs of spring", 14.0),
    caption("caption", cell(0, 2, 293, 303), "Geese pass over the pond."),
    headline("h", cell(2, 2, 500, 522), "Library adds hours", 18.0),
    body(
      "t1",
      cell(2, 1, 526, 559),
      "  The library will stay open late\non Fridays, its board decided at a\nmeeting this week.",
    ),
    body(
      "t2",
      cell(3, 1, 526, 559),
      "  Voters in both wards will use\nthe fire hall on Tuesday, the town\nclerk announced.",
    ),
  ]

  expect outline([page])
    == ["h t1 t2"] + ["geese", "title", "caption"].map(id => "{id}: lone_photograph")
  expect summary([page]) == "1 article, 3 boxes not placed, 0 removed, 0 to check"
}

test "a large title begins its caption, and the text runs on under them" {
  page: List<PageBox> = [
    headline("h", cell(0, 2, 120, 148), "Library adds hours"),
    body(
      "t1",
      cell(0, 1, 152, 372),
      "  The library will stay open late\non Fridays, its board decided at a\nmeeting this week.\n"
        + "  It will cost about",
    ),
    picture("library", cell(1, 1, 152, 252)),
    headline("title", cell(1, 1, 255, 271), "Open late", 12.0),
    caption("caption", cell(1, 1, 273, 283), "The library on Main Street."),
    body("t2", cell(1, 1, 291, 372), "nine hundred dollars a year."),
  ]

  expect summary([page]) == "1 article, 0 boxes not placed, 0 removed, 0 to check"
  article = edition_of([page]).articles[0]
  expect article.figures
    == [Figure { pictures: ["library.jpg"], caption: "Open late The library on Main Street." }]
  expect article.body.last()?.text == "It will cost about nine hundred dollars a year."
}

test "a large title isn't taken for a credit" {
  expect figures_of([
    picture("p", cell(1, 2, 135, 300)),
    headline("t", cell(1, 2, 303, 320), "Photo finish", 14.0),
    caption("c", cell(1, 2, 322, 340), "Lee wins."),
  ]) == [Figure { pictures: ["p.jpg"], caption: "Photo finish Lee wins." }]
}

test "large type under a picture is otherwise still a headline" {
  (title, text) = (headline("t", cell(0, 2, 303, 320)), caption("c", cell(0, 2, 322, 340)))
  boxes: List<PageBox> = each(
    [headline("t", title.area, "One two three four five six seven eight nine ten eleven"), text],
    [headline("t", cell(0, 3, 303, 320)), text],
    [headline("t", cell(0, 2, 314, 320)), text],
    [caption("own", cell(0, 2, 301, 308)), headline("t", cell(0, 2, 310, 320)), text],
    [title, body("c", text.area)],
    [title, caption("c", text.area, "By Ann Lee\nIt fell.")],
    [title, caption("c", cell(0, 1, 322, 340)), body("d", cell(1, 1, 322, 340))],
    [
      title,
      caption("c", cell(0, 2, 322, 330), "Photo by Ann Lee"),
      body("d", cell(0, 1, 332, 400)),
    ],
  )

  page = [
    picture("p", cell(0, 2, 135, 300)),
    body("a", cell(4, 1, 600, 900), "Some text. ".repeat(9)),
  ]
  expect edition_of([page + boxes]).articles
      .count(article => article.headline == boxes.first_where(box => box.id == "t")?.text)
    == 1
}

test "a title keeps its caption where a framed photograph overlaps them" {
  boxes = [("p", 1), ("q", 2)].flat_map(((id, span)) => [
    picture(id, cell(2, span, 160, 185)),
    headline("{id}T", cell(2, span, 186, 200), "Title", 14.0),
    caption("{id}C", cell(2, span, 201, 215)),
  ])

  text = body("a", cell(4, 1, 600, 900), "Some text. ".repeat(9))
  expect outline([boxes + [frame("f", cell(1, 2, 98, 217)), text]])[..6]
    == boxes.map(box => "{box.id}: lone_photograph")
}

type TitleSize = Int where 9 <= it <= 30
type TitleWords = signs | quoted | abbreviated | ten
type CreditPlace = absent | over_title | under_title | under_caption
data Titled { size: TitleSize, words: TitleWords, credit: CreditPlace, is_pair: Bool }

test "whatever its size and wording, a title begins its picture's caption" (titled: Titled) {
  title = match titled.words {
    :signs => "Signs of spring"
    :quoted => "“Annie” takes a bow"
    :abbreviated => "The view from Elm St."
    :ten => "One two three four five six seven eight nine ten"
  }

  var boxes: List<PageBox> = if titled.is_pair {
    [picture("p", cell(1, 1, 135, 300)), picture("q", cell(2, 1, 135, 300))]
  } else {
    [picture("p", cell(1, 2, 135, 300))]
  }

  pictures = boxes.filter_map(box => box.picture)
  var top = 303
  for place in [CreditPlace.over_title, :under_title, :under_caption] {
    if titled.credit == place {
      boxes.push(caption("credit", cell(1, 2, top, top + 12), "Photo by Ann Lee"))
      top += 15
    }

    if place is :over_title {
      style = Style { font: "Helvetica", size: F64(titled.size), is_bold: true }
      boxes.push(styled("title", cell(1, 2, top, top + 30), title, style))
      top += 33
    } else if place is :under_title {
      boxes.push(caption("c", cell(1, 2, top, top + 20), "Geese pass."))
      top += 23
    }
  }

  boxes.push(
    body(
      "b",
      cell(1, 1, top, 500),
      "  The story goes on, in the type that most of the issue is in.",
    )
  )
  credit = if titled.credit is :absent { "" } else { "Photo by Ann Lee" }
  expect figures_of(boxes) == [Figure { pictures, caption: "{title} Geese pass.", credit }]
  expect edition_of([story_with(boxes)]).articles.size == 1
}

test "a title keeps its caption if a box is printed over that, but not if a column wraps around it" {
  (bottom, expected) = each(
    (350, ["p", "t", "c"].map(id => "{id}: lone_photograph") + ["x: no_headline"]),
    (600, ["t c x", "p: bare_picture"]),
  )

  expect outline([
    [
      picture("p", cell(0, 1, 100, 300)),
      headline("t", cell(0, 1, 302, 320), "Geese return", 14.0),
      caption("c", cell(0, 1, 322, 350)),
      body("x", cell(0, 1, 322, bottom)),
    ],
  ]) == expected
}

test "a credit doesn't come between a caption and its picture" {
  credit =
    each("Associated Press", "By Ann Lee", "Ann Lee/The Courier", "Courtesy of the Lee family")
  expect figures_of([
    picture("p", cell(1, 2, 135, 300)),
    styled("credit", cell(1, 2, 302, 314), credit, Style { font: "Helvetica", size: 6.0 }),
    caption("c", cell(1, 2, 316, 340), "Geese pass."),
  ]) == [Figure { pictures: ["p.jpg"], caption: "Geese pass.", credit }]
}

test "a caption isn't taken for a byline or for the story's text" {
  text = each("The Library Staff", "iPads arrive at school.", "Ann Lee, ".repeat(65) + "and Jo.")
  edition = edition_of([
    story_with([
      body("b", cell(1, 1, 500, 900), "Some text. ".repeat(99)),
      picture("p", cell(1, 2, 135, 300)),
      caption("c", cell(1, 2, 303, 340), text),
    ]),
  ])

  expect edition.articles[0].figures == [Figure { pictures: ["p.jpg"], caption: text }]
}

test "a caption in two columns is whole, and in order" {
  rest = each("pond.", "Mill Pond.")
  expect figures_of([
    picture("p", cell(1, 2, 135, 300)),
    caption("c", cell(1, 1, 304, 340), "Geese pass the"),
    caption("d", cell(2, 1, 303, 340), rest),
  ]) == [Figure { pictures: ["p.jpg"], caption: "Geese pass the {rest}" }]
}

test "a caption that ends in a notice stays with its picture, and the notice is followed" {
  edition = edition_of([
    [
      headline("h", cell(0, 2, 100, 130)),
      picture("p", cell(0, 2, 135, 300)),
      caption("c", cell(0, 2, 303, 340), "Geese pass.\nSee GEESE, page 2"),
    ],
    [body("x", cell(0, 1, 135, 300), "GEESE from page 1\n  They are early, the warden said.")],
  ])

  expect edition.articles.map(article => (article.figures, article.pages))
    == [([Figure { pictures: ["p.jpg"], caption: "Geese pass." }], ["1", "2"])]
}

test "a caption whose last line ends in a notice stays with its picture, even with no period" {
  text = each("Geese pass.", "Geese over the pond", "Signs of spring\nat Mill Pond")
  edition = edition_of([
    [
      headline("h", cell(0, 2, 100, 130)),
      picture("p", cell(0, 2, 135, 300)),
      caption("c", cell(0, 2, 303, 340), "{text} (Continued on page 2)"),
    ],
    [body("x", cell(0, 1, 135, 300), "From page 1\n  They are early, the warden said on Monday.")],
  ])

  expect edition.articles.map(article => (article.figures, article.pages))
    == [([Figure { pictures: ["p.jpg"], caption: text.replace("\n", " ") }], ["1", "2"])]
}

// What a caption says, in the two parts that it may be set in.
table Wording | first: Str            | rest: Str {
  sentence    | "Geese pass over the" | "pond at dawn."
  name        | "Geese pass over"     | "Mill Pond."
  two         | "Geese pass."         | "They are early."
  job         | "The Library"         | "Staff"
  brand       | "iPads arrive at"     | "school."
}

table Credit | text: Str {
  photo_by   | "Photo by Ann Lee"
  by_name    | "By Ann Lee"
  agency     | "Associated Press"
  slashed    | "Ann Lee/The Courier"
  staff      | "Ann Lee/Staff"
  courtesy   | "Courtesy of the Lee family"
  bare_name  | "LEE STUDIO"
}

type Setting = one_box | side_by_side | stacked | bold_lead_in

data Captioned {
  wording: Wording,
  setting: Setting,
  credit: Credit?,
  is_credit_first: Bool,
  has_text_under: Bool,
}

fn Captioned.boxes(self) -> List<PageBox> {
  (first, rest) = (@wording.first, @wording.rest)
  top = if @credit is not none and @is_credit_first { 316 } else { 303 }
  (upper, lower) = (cell(1, 2, top, top + 12), cell(1, 2, top + 13, top + 25))
  var boxes: List<PageBox> = match @setting {
    :one_box => [caption("c", upper.union(lower), "{first} {rest}")]
    :side_by_side => [
      caption("c", cell(1, 1, top + 1, top + 25), first),
      caption("d", cell(2, 1, top, top + 25), rest),
    ]
    :stacked => [caption("c", upper, first), caption("d", lower, rest)]
    :bold_lead_in => [headline("c", upper, first, 8.0), caption("d", lower, rest)]
  }

  if @credit is some(credit) {
    area = if @is_credit_first { cell(1, 2, 302, 313) } else { cell(2, 1, 330, 341) }
    boxes.push(styled("credit", area, credit.text, Style { font: "Futura", size: 6.0 }))
  }

  if @has_text_under { boxes.push(body("b", cell(1, 2, 344, 500), "  It goes on.")) }
  boxes + [picture("p", cell(1, 2, 135, 300))]
}

test "whatever a caption and its credit say, they're whole and with their picture" (
  drawn: Captioned,
) {
  text = "  The story is in the type that most of the issue is in. ".repeat(3)
  page =
    story_with(drawn.boxes()).map(box => if box.id == "a" { PageBox { ..box, text } } else { box })
  [article] = edition_of([page]).articles else panic("expected one article")
  expect article.bylines.is_empty()
    and article.body.size == if drawn.has_text_under { 2 } else { 1 }
  expect article.figures == [
    Figure {
      pictures: ["p.jpg"],
      caption: "{drawn.wording.first} {drawn.wording.rest}",
      credit: drawn.credit?.text else "",
    },
  ]
}

test "a byline under a picture is still its story's" {
  text = each(
    body("b", cell(1, 1, 340, 500)),
    styled("b", cell(1, 1, 340, 500), "It fell.", Style { size: 9.0 }),
  )
  over: List<PageBox> = each(
    [picture("p", cell(1, 1, 135, 320))],
    [picture("p", cell(1, 1, 135, 300)), caption("c", cell(1, 1, 303, 320))],
  )

  byline = headline("by", cell(1, 1, 323, 335), "By Ann Lee", each(8.0, 9.0))
  article = edition_of([story_with(over + [byline, text])]).articles[0]
  expect article.bylines == ["By Ann Lee"] and article.body.size == 2
}

// A story with a picture across its two columns, the body type `c` under that, and then the boxes.
fn under_wide_picture(text: Str, boxes: List<PageBox>) -> List<PageBox> {
  [
    headline("h", cell(0, 2, 100, 122), "Spring comes early", 18.0),
    picture("p", cell(0, 2, 126, 276)),
    body("c", cell(0, 2, 280, 292), text),
  ] + boxes
}

test "body type across a wide picture is its caption, though it doesn't end as a sentence does" {
  (text, first_column) = each(
    ("Geese land on the pond. (Staff photo)", "  The ice went out on Sunday."),
    ("Crews work on Main St.", "By Ann Lee\n  The work will take six weeks."),
    ("The bridge in 1937", "  The council will close it in May."),
  )

  pages = [under_wide_picture(text, [body("a", cell(0, 1, 300, 400), first_column)])]
  expect edition_of(pages).articles[0].figures == [Figure { pictures: ["p.jpg"], caption: text }]
  expect decided_outline(pages, "drop p") == ["h a", "p: dropped", "c: dropped"]
}

// How a box of body type across a wide picture ends.
table LastWords | text: Str                               | is_sentence: Bool {
  period        | "Geese land on the pond."               | true
  question      | "Is it spring?"                         | true
  credited      | "Geese land on the pond. (Staff photo)" | false
  street        | "Crews work on Main St."                | false
  year          | "The bridge in 1937"                    | false
  names         | "From left: Ann Lee, Jo Park"           | false
  mid_sentence  | "The ice went out, according to"        | false
}

type Beneath =
  | nothing
  | indent
  | blank_line
  | byline
  | byline_box
  | subhead
  | credit
  | large_initial
  | small_letter
  | capital

fn Beneath.boxes(self) -> List<PageBox> {
  (line, column) = (cell(0, 1, 296, 307), cell(0, 1, 310, 400))
  match self {
    :nothing => []
    :indent => [body("a", column, "  It is early.")]
    :blank_line => [body("a", column, "\nIt is early.")]
    :byline => [body("a", column, "By Ann Lee\nIt is early.")]
    :byline_box => [body("l", line, "By Ann Lee"), body("a", column, "It is early.")]
    :subhead => [headline("l", line, "Thaw", 9.0), body("a", column, "It is early.")]
    :credit => [caption("l", line, "Photo by Ann Lee"), body("a", column, "  It is early.")]
    :large_initial => [
      headline("l", Area(20.0, 310.0, 20.0, 28.0), "T"),
      body("a", column, "he end."),
    ]
    :small_letter => [body("a", column, "the warden.")]
    :capital => [body("a", column, "Mayor Lee.")]
  }
}

test "how a wide box of body type ends only matters if the text under it runs on" (
  last_words: LastWords,
  beneath: Beneath,
  has_second_column: Bool,
) {
  var boxes = beneath.boxes() + [body("z", cell(4, 1, 600, 900))]
  if has_second_column and beneath is not :nothing {
    boxes.push(body("b", cell(1, 1, 296, 400), "or so they say."))
  }

  article = edition_of([under_wide_picture(last_words.text, boxes)]).articles[0]
  is_caption = last_words.is_sentence or beneath is not :small_letter | :capital
  expect article.figures[0].caption == if is_caption { last_words.text } else { "" }
  expect article.body.any(block => block.text.contains(last_words.text)) == not is_caption
}
