// Writes up an article from its pieces.
import json { Json }
import unicode
import ./chains { Draft }
import ./export { Issue }
import ./flow { Block, Flow }
import ./prose
import ./sales
import ./sheet { Piece, Role }
import ./words { WordList }

const opening_columns = 60

pub data Figure { pictures: List<Text>, caption: Text = "", credit: Text = "" }

// `box` is the id of the box that the editor would name to settle it.
pub data Warning { text: Text, box: Text }

// articles.json only has the text, and is never read back.
pub Warning is StandIn {
  fn stand_in(self) -> Text { copy @text }
  fn from_stand_in(take _text: Text) -> Warning? { none }
}

// `warnings` are for the editor, who should look at the article before it's published.
pub data Article {
  kickers: List<Text> = [],
  headline: Text = "",
  decks: List<Text> = [],
  bylines: List<Text> = [],
  pages: List<Text> = [],
  body: List<Block> = [],
  figures: List<Figure> = [],
  quotes: List<Text> = [],     // the pull quotes that the body doesn't repeat
  missing_page: Text? = none,  // where the rest should have been, if it's incomplete
  jump_headlines: List<Text> = [],
  boxes: List<Text> = [],
  warnings: List<Warning> = [],
  picture_boxes: Map<Text, Text> = Map(),  // the id of the first box with each picture's name
}

pub Article is Json { skip picture_boxes }

// Text that starts or stops in the middle of a sentence has probably lost a column.
fn loose_ends(issue: Issue, body: [Block], draft: Draft, first_box: Str) -> List<Warning> {
  var warnings = List<Warning>()
  if body.first() is some(first) and prose.starts_in_lower_case(first.text) {
    warnings.push(Warning { text: "the text starts in the middle of a sentence", box: first_box })
  }

  if draft.broken_off is some(gap) {
    problem = if gap.is_ambiguous { "more than one reading" } else { "no continuation" }
    warnings.push(Warning {
      text: "incomplete: {problem} fits its notice for page {gap.page}",
      box: issue.boxes[draft.last_notice else panic("a story only breaks off at a notice")].id,
    })
  } else if body.last() is some(last) and not prose.ends_sentence(last.text) {
    warnings.push(Warning { text: "the text stops in the middle of a sentence", box: first_box })
  }

  warnings
}

fn doubts(issue: Issue, pieces: [Piece], draft: Draft, flow: Flow) -> List<Text> {
  var found = List<Text>()
  for story in draft.unconfirmed {
    // The editor may have dropped all of it.
    if not story.boxes.any(box => draft.boxes.has(box)) { continue }
    page = issue.pages[story.page].label
    found.push("the part on page {page} has the cue, but no continued-from notice")
  }

  for opening in pieces.filter_map(piece => piece.doubtful_opening) {
    found.push(
      "the word list doesn't settle whether a space follows the large initial in \"{opening}\""
    )
  }

  for doubt in flow.doubts {
    found.push("the word list doesn't settle the hyphen in \"{doubt}\"")
  }

  found
}

fn quote_warning(quote: Str) -> Text {
  "a pull quote is possibly a headline: \"{unicode.truncate(quote, opening_columns)}\""
}

// All that's published under its pictures. A caption begins with any title.
fn Figure.wording(self) -> Text { "{@caption} {@credit}".trim() }

fn advert_warning(figure: Figure) -> Text {
  "a picture is possibly an advertisement: \"{unicode.truncate(figure.wording(), opening_columns)}\""
}

// The top of the highest part that's level with it, as the columns of one caption are.
fn row_of(parts: [Piece], part: Piece) -> F64 {
  tops =
    parts.map(other => other.area.top).filter(top => top >= part.area.top - part.style.size / 2.0)
  tops.min() else panic("it's one of the parts")
}

fn text_of(pieces: [Piece], role: Role) -> Text {
  parts = pieces.filter(piece => piece.role == role)
  parts.sorted_by(part => (row_of(parts, part), part.area.left)).map(part => part.text).join("\n")
}

fn figure_of(issue: Issue, parts: [Piece], edit flow: Flow, list: WordList) -> Figure {
  boxes = parts.map(part => issue.boxes[part.box])
  Figure {
    // This orders a row from the left and a stack from the top, even if they're a little out of
    // line.
    pictures: boxes.sorted_by(box => box.area.left + box.area.top).filter_map(box => box.picture),
    caption: flow.one_line(text_of(parts, :caption), list),
    credit: flow.one_line(text_of(parts, :credit), list),
  }
}

spec fn warns(warnings: [Warning], text: Text) -> Bool {
  any warning in warnings { warning.text == text }
}

// The pieces are in reading order.
pub fn compose(issue: Issue, pieces: [Piece], draft: Draft, list: WordList) -> Article {
  claim result.boxes == pieces.map(piece => issue.boxes[piece.box].id)

  // The editor is told of every pull quote that's kept, since it may hide where a story begins.
  claim result.quotes.size == pieces.count(piece => piece.role is :quote)
  claim every quote in result.quotes { warns(result.warnings, quote_warning(quote)) }

  // No picture is published over sales copy without a warning.
  claim every figure in result.figures {
    if sales.is_sales_copy(figure.wording()) { warns(result.warnings, advert_warning(figure)) }
  }

  var article = Article { missing_page: draft.broken_off?.page }, flow = Flow(), headline_size = 0.0
  var of_figures = List<Warning>(), of_quotes = List<Warning>()

  // A page that only has a picture of the article's comes after those that it runs on.
  for piece in pieces {
    if piece.role is :photograph | :caption | :credit and piece.published_as is none { continue }
    _ = article.pages.push_unique(issue.pages[issue.boxes[piece.box].page].label)
  }

  for piece in pieces {
    box = issue.boxes[piece.box]
    article.boxes.push(box.id)
    _ = article.pages.push_unique(issue.pages[box.page].label)
    if box.picture is some(name) { _ = article.picture_boxes.get_or_insert(name, box.id) }
    if piece.byline is some(byline) { article.bylines.push(byline.on_one_line()) }
    if piece.published_as is some(words) {
      if article.headline.is_empty() {
        article.headline = words
      } else {
        article.jump_headlines.push(words)
      }
    }

    match piece.role {
      :kicker => article.kickers.push(flow.one_line(piece.text, list))
      :headline => {
        article.headline = flow.one_line(piece.text, list)
        headline_size = piece.style.size
      }
      // Each line of a headline may have been exported as a box of its own.
      :deck if piece.style.size == headline_size => {
        article.headline = flow.one_line("{article.headline}\n{piece.text}", list)
      }
      :deck => article.decks.push(flow.one_line(piece.text, list))
      :subhead => flow.add_subhead(piece.text, list)
      :body => flow.add_text(piece.text, list)
      :jump_headline => article.jump_headlines.push(flow.one_line(piece.text, list))
      :photograph if piece.leader == piece.box => {
        parts = pieces.filter(part => part.leader == piece.box)
        figure = figure_of(issue, parts, edit flow, list)
        if sales.is_sales_copy(figure.wording()) {
          of_figures.push(Warning { text: advert_warning(figure), box: box.id })
        }

        article.figures.push(figure)
      }
      :quote => {
        speaker = text_of(pieces.filter(part => part.leader == piece.box), :attribution)
        quote = flow.one_line("{piece.text}\n{speaker}", list)
        of_quotes.push(Warning { text: quote_warning(quote), box: box.id })
        article.quotes.push(quote)
      }
      :photograph | :caption | :credit | :attribution | :initial | :notice | :byline => {}
    }
  }

  first_box = copy article.boxes[0]
  article.body = flow.blocks
  article.warnings = loose_ends(issue, flow.blocks, draft, first_box)
    + doubts(issue, pieces, draft, flow).map(text => Warning { text, box: first_box })
    + of_figures
    + of_quotes
  article
}
