// Writes up an article from its pieces.
import unicode
import ./chains { Draft }
import ./export { Issue }
import ./flow { Block, Flow }
import ./prose
import ./sales
import ./sheet { Piece, Role }
import ./ties { Break }
import ./words { WordList }

const opening_columns = 60

pub data Figure { pictures: List<Text>, caption: Text = "", credit: Text = "" }

// `warnings` are for the editor, who should look at the article before it's published.
pub data Article {
  kickers: List<Text> = [],
  headline: Text = "",
  decks: List<Text> = [],
  bylines: List<Text> = [],
  pages: List<Text> = [],
  body: List<Block> = [],
  figures: List<Figure> = [],
  quotes: List<Text> = [],     // the pull quotes that the body doesn't repeat
  missing_page: Text? = none,  // where the rest should have been, if it's incomplete
  jump_headlines: List<Text> = [],
  boxes: List<Text> = [],
  warnings: List<Text> = [],
}

// Text that starts or stops in the middle of a sentence has probably lost a column.
fn loose_ends(body: [Block], broken_off: Break?) -> List<Text> {
  var warnings = List<Text>()
  if body.first() is some(first) and prose.starts_in_lower_case(first.text) {
    warnings.push("the text starts in the middle of a sentence")
  }

  if broken_off is some(gap) {
    problem = if gap.is_ambiguous { "more than one reading" } else { "no continuation" }
    warnings.push("incomplete: {problem} fits its notice for page {gap.page}")
  } else if body.last() is some(last) and not prose.ends_sentence(last.text) {
    warnings.push("the text stops in the middle of a sentence")
  }

  warnings
}

fn quote_warning(quote: Str) -> Text {
  "a pull quote is possibly a headline: \"{unicode.truncate(quote, opening_columns)}\""
}

// All that's published under its pictures. A caption begins with any title.
fn Figure.wording(self) -> Text { "{@caption} {@credit}".trim() }

fn advert_warning(figure: Figure) -> Text {
  "a picture is possibly an advertisement: \"{unicode.truncate(figure.wording(), opening_columns)}\""
}

// The top of the highest part that's level with it, as the columns of one caption are.
fn row_of(parts: [Piece], part: Piece) -> F64 {
  tops =
    parts.map(other => other.area.top).filter(top => top >= part.area.top - part.style.size / 2.0)
  tops.min() else panic("it's one of the parts")
}

fn text_of(pieces: [Piece], role: Role) -> Text {
  parts = pieces.filter(piece => piece.role == role)
  parts.sorted_by(part => (row_of(parts, part), part.area.left)).map(part => part.text).join("\n")
}

fn figure_of(issue: Issue, parts: [Piece], edit flow: Flow, list: WordList) -> Figure {
  boxes = parts.map(part => issue.boxes[part.box])
  Figure {
    // This orders a row from the left and a stack from the top, even if they're a little out of
    // line.
    pictures: boxes.sorted_by(box => box.area.left + box.area.top).filter_map(box => box.picture),
    caption: flow.one_line(text_of(parts, :caption), list),
    credit: flow.one_line(text_of(parts, :credit), list),
  }
}

// The pieces are in reading order.
pub fn compose(issue: Issue, pieces: [Piece], draft: Draft, list: WordList) -> Article {
  claim result.boxes == pieces.map(piece => issue.boxes[piece.box].id)

  // The editor is told of every pull quote that's kept, since it may hide where a story begins.
  claim result.quotes.size == pieces.count(piece => piece.role is :quote)
  claim every quote in result.quotes { result.warnings.has(quote_warning(quote)) }

  // No picture is published over sales copy without a warning.
  claim every figure in result.figures {
    if sales.is_sales_copy(figure.wording()) { result.warnings.has(advert_warning(figure)) }
  }

  var article = Article { missing_page: draft.broken_off?.page }, flow = Flow(), headline_size = 0.0
  for piece in pieces {
    box = issue.boxes[piece.box]
    article.boxes.push(box.id)
    _ = article.pages.push_unique(issue.pages[box.page].label)
    if piece.byline is some(byline) { article.bylines.push(byline) }
    match piece.role {
      :kicker => article.kickers.push(flow.one_line(piece.text, list))
      :headline => {
        article.headline = flow.one_line(piece.text, list)
        headline_size = piece.style.size
      }
      // Each line of a headline may have been exported as a box of its own.
      :deck if piece.style.size == headline_size => {
        article.headline = flow.one_line("{article.headline}\n{piece.text}", list)
      }
      :deck => article.decks.push(flow.one_line(piece.text, list))
      :subhead => flow.add_subhead(piece.text, list)
      :body => flow.add_text(piece.text, list)
      :jump_headline => article.jump_headlines.push(flow.one_line(piece.text, list))
      :photograph if piece.leader == piece.box => {
        parts = pieces.filter(part => part.leader == piece.box)
        article.figures.push(figure_of(issue, parts, edit flow, list))
      }
      :quote => {
        speaker = text_of(pieces.filter(part => part.leader == piece.box), :attribution)
        article.quotes.push(flow.one_line("{piece.text}\n{speaker}", list))
      }
      :photograph | :caption | :credit | :attribution | :initial | :notice | :byline => {}
    }
  }

  article.body = flow.blocks
  article.warnings = loose_ends(flow.blocks, draft.broken_off)
  for page in draft.unconfirmed {
    article.warnings.push("the part on page {page} has the cue, but no continued-from notice")
  }

  for opening in pieces.filter_map(piece => piece.doubtful_opening) {
    article.warnings.push(
      "the word list doesn't settle whether a space follows the large initial in \"{opening}\""
    )
  }

  for doubt in flow.doubts {
    article.warnings.push("the word list doesn't settle the hyphen in \"{doubt}\"")
  }

  selling = article.figures.filter(figure => sales.is_sales_copy(figure.wording()))
  article.warnings.append(selling.map(figure => advert_warning(figure)))
  article.warnings.append(article.quotes.map(quote => quote_warning(quote)))
  article
}
