import ./export { PageBox, Style }
import ./geometry { Area }
import ./hindsight { Hindsight }
import ./layouts { body, cell, frame, headline, issue_of, picture, styled }
import ./roles

// Gives the ids in each story, and then each id that's left out, with the reason.
fn gathered(take boxes: List<PageBox>) -> List<Text> {
  issue = issue_of([boxes])
  var sheet = copy roles.read_sheets(issue, Hindsight {})[0]
  var lines = gather(edit sheet).map(story => story.boxes.map(at => issue.boxes[at].id).join(" "))
  for piece in sheet.pieces {
    if piece.left_out is some(reason) { lines.push("{issue.boxes[piece.box].id}: {reason.name}") }
  }

  lines
}

test "columns are read down and then across, whatever their order in the export" {
  expect gathered([
    body("d", cell(2, 1, 140, 400)),
    body("c", cell(1, 1, 300, 400)),
    picture("p", cell(1, 1, 205, 295)),
    body("b", cell(1, 1, 139, 200)),
    headline("h", cell(0, 3, 100, 135)),
    body("a", cell(0, 1, 141, 400)),
  ]) == ["h p a b c d"]
}

test "each column belongs to the headline over it, even where one story wraps around another" {
  expect gathered([
    headline("h1", cell(0, 3, 100, 130)),
    body("a", cell(0, 1, 135, 600)),
    body("b", cell(1, 1, 135, 300)),
    body("c", cell(2, 1, 135, 300)),
    headline("h2", cell(1, 2, 310, 340)),
    body("d", cell(1, 1, 345, 600)),
    body("e", cell(2, 1, 345, 600)),
    headline("h3", cell(3, 1, 100, 130)),
    body("f", cell(3, 1, 135, 600)),
  ]) == ["h1 a b c", "h3 f", "h2 d e"]
}

test "a wide first paragraph and an indented box keep their places" {
  expect gathered([
    headline("h", cell(0, 2, 100, 130)),
    body("lead", cell(0, 2, 135, 200)),
    body("a", cell(0, 1, 202, 250)),
    body("indented", Area(90.0, 252.0, 70.0, 50.0)),
    body("b", cell(0, 1, 304, 400)),
    body("c", cell(1, 1, 201, 400)),
  ]) == ["h lead a indented b c"]
}

test "a bold line in a column doesn't open a story" {
  expect gathered([
    headline("h", cell(0, 1, 100, 130)),
    body("a", cell(0, 1, 135, 200)),
    styled("s", cell(0, 1, 202, 214), "Costs rise", Style {
      font: "Times",
      size: 10.0,
      is_bold: true,
    }),
    body("b", cell(0, 1, 216, 300)),
  ]) == ["h a s b"]
}

test "a box isn't placed by guessing" {
  expect gathered([
    headline("h1", cell(0, 1, 100, 130)),
    headline("h2", cell(1, 1, 100, 130)),
    body("both", cell(0, 2, 135, 200)),
    body("far", cell(0, 1, 400, 500)),
    body("blank", cell(3, 1, 400, 500), ""),
    body("spare", cell(6, 1, 400, 500)),
  ]) == ["h1", "h2", "both: several_stories", "far: no_headline", "blank: empty", "spare: off_page"]
}

test "a story carries on into columns that its headline doesn't cover" {
  top = each(100, 135)
  expect gathered([
    headline("h", cell(0, 1, 100, 130)),
    body("a", cell(0, 1, 135, 300)),
    body("b", cell(1, 1, top - 1, 300)),
    body("c", cell(2, 1, top - 2, 300)),
  ]) == ["h a b c"]
}

test "half a sentence isn't given to the finished story above it" {
  expect gathered([
    headline("h1", cell(0, 2, 100, 130)),
    body("a", cell(0, 1, 135, 300)),
    body("b", cell(1, 1, 135, 300)),
    headline("h2", cell(0, 1, 310, 340)),
    body("c", cell(0, 1, 345, 500), "It was"),
    body("d", cell(1, 1, 310, 500), "the end."),
  ]) == ["h1 a b", "h2 c d"]
}

test "a column runs on past a boxed sidebar" {
  expect gathered([
    headline("h1", cell(0, 1, 100, 130)),
    body("a", cell(0, 1, 135, 200), "It was"),
    frame("f", cell(0, 1, 205, 400)),
    headline("h2", cell(0, 1, 210, 240)),
    body("s", cell(0, 1, 245, 395)),
    body("b", cell(0, 1, 405, 500), "Monday."),
  ]) == ["h1 a b", "h2 s", "f: empty"]
}

test "a page of small print doesn't make the stories' type look like headlines" {
  notices =
    styled("legal", cell(3, 1, 600, 900), "Notice is given. ".repeat(9), Style { size: 6.0 })
  expect gathered([headline("h", cell(0, 1, 100, 130)), body("a", cell(0, 1, 135, 300)), notices])
    == ["h a", "legal: no_headline"]
}

test "a box that spans the columns is read after all that's over it" {
  top = [
    headline("h", cell(0, 2, 100, 130)),
    body("a", cell(0, 1, 135, 300)),
    body("b", cell(1, 1, 135, 300)),
  ]

  expect gathered(top + [body("note", cell(0, 2, 303, 330))]) == ["h a b note"]
  expect gathered(
    top + [
      body("s", cell(0, 2, 303, 315), "COSTS RISE"),
      body("c", cell(0, 1, 318, 400)),
      body("d", cell(1, 1, 318, 400)),
    ]
  ) == ["h a b s c d"]
}

// A drawn story runs down the page in tiers. Each is one wide box, or a box in each column.
type Tier = wide | in_columns
type Tiers = List<Tier> where 1 <= it.size <= 6
type ColumnCount = Int where 1 <= it <= 4

test "a story is read a tier at a time, and then any column that runs beside the tiers" (
  tiers: Tiers,
  span: ColumnCount,
  has_long_column: Bool,
) {
  var boxes: List<PageBox> = [headline("h", cell(0, 5, 100, 130))], top = 135
  for run in tiers.chunks_by(tier => tier) {
    for column in 0..if run[0] is :wide { 1 } else { span } {
      for row in 0..run.size {
        area =
          cell(column, if run[0] is :wide { span } else { 1 }, top + row * 50, top + row * 50 + 47)
        boxes.push(body("{boxes.size}", area))
      }
    }

    top += run.size * 50
  }

  if has_long_column { boxes.push(body("long", cell(span, 1, 135, 500))) }
  expect gathered(boxes.reversed()) == [boxes.map(box => box.id).join(" ")]
}

test "a continuation's second column isn't given to the story above it" {
  expect gathered([
    headline("h", cell(0, 2, 100, 130)),
    body("a", cell(0, 1, 135, 300)),
    body("b", cell(1, 1, 135, 300)),
    body("x", cell(0, 1, 315, 400), "BRIDGE from page 2\nclose, said"),
    body("y", cell(1, 1, 315, 400), "Mayor Lee."),
  ]) == ["h a b", "x", "y: several_stories"]
}

table Leg   | text: Str {
  mid_way   | "the end of it."
  name      | "Mayor Lee said so."
  paragraph | "  It is old."
}

type Legs = List<Leg> where it.size <= 3

test "however its columns begin, no part of a continuation goes to the story above it" (
  legs: Legs,
  has_own_notice: Bool,
  is_signed: Bool,
) {
  var boxes: List<PageBox> = [headline("h", cell(0, legs.size + 1, 100, 130))]
  for column in 0..=legs.size {
    text = if is_signed { "Write to lee@courier.com" } else { "That is all." }
    boxes.push(body("a{column}", cell(column, 1, 135, 300), text))
  }

  above = boxes.map(box => box.id).join(" ")
  if has_own_notice {
    boxes.push(body("n", cell(0, 1, 310, 321), "BRIDGE from page 2"))
    boxes.push(body("x", cell(0, 1, 323, 400), "close."))
  } else {
    boxes.push(body("x", cell(0, 1, 310, 400), "BRIDGE from page 2\nclose."))
  }

  for at, leg in legs {
    boxes.push(body("y{at}", cell(at + 1, 1, 310, 400), leg.text))
  }

  expect gathered(boxes)[0] == above
}

test "a story's own column runs on beside a continuation" {
  expect gathered([
    headline("h", cell(0, 2, 100, 130)),
    body("a", cell(0, 1, 135, 300)),
    body("b", cell(1, 1, 135, 313)),
    body("c", cell(1, 1, 315, 400)),
    body("x", cell(0, 1, 315, 400), "BRIDGE from page 2\nclose."),
  ]) == ["h a b c", "x"]
}

test "a column beside a continuation that's under another story's headline isn't guessed at" {
  (top, text, expected) = each(
    (135, "  It is old.", "h a y|x"),
    (180, "  It is old.", "h a|x|y: several_stories"),
    (135, "the end of it.", "h a y|x"),
    (180, "the end of it.", "h a|x y"),
  )

  expect gathered([
    headline("h", cell(0, 3, 100, 130)),
    body("a", cell(0, 1, 135, 400)),
    body("x", cell(1, 1, 180, 400), "BRIDGE from page 2\nclose at"),
    body("y", cell(2, 1, top, 400), text),
  ]).join("|") == expected
}

test "a notice keeps its jump headline if the text on its left starts on a lower line" {
  (top, expected) = each((135, "h a|n"), (136, "h a|n"), (146, "h n a"))
  expect gathered([
    headline("h", cell(0, 2, 100, 130)),
    body("a", cell(0, 1, top, 400)),
    body("n", cell(1, 1, 135, 145), "Continued from page 2"),
  ]).join("|") == expected
}

test "a notice keeps its jump headline if the text on its left has a headline of its own" {
  expect gathered([
    headline("j", cell(0, 2, 100, 130)),
    headline("h", cell(0, 1, 160, 175)),
    body("a", cell(0, 1, 180, 400)),
    body("x", cell(1, 1, 180, 400), "Continued from page 2\nclose."),
  ]) == ["j x", "h a"]
}
