// Tells pull quotes from headlines, by how they're set on their page.
import unicode
import ./excerpts
import ./flow
import ./prose
import ./quote_marks { ends_with_full_stop, ends_with_period, opens_with_title, with_double_marks }
import ./sheet { HeadlineDoubt, Piece, Sheet }
import ./signatures { gives_speaker, is_signed }

const quote_scale = 1.15

fn is_display_text(sheet: Sheet, piece: Piece) -> Bool {
  piece.role is :headline | :subhead | :body
    and piece.needs_story()
    and piece.style.size >= sheet.ems(quote_scale)
    and piece.text.words().count() >= 3
    and not piece.has_news_marks()
}

// A headline may be a quotation too, but then it's in bold, and it isn't a sentence.
fn is_marked_as_quote(piece: Piece, splits_sentence: Bool) -> Bool {
  if is_signed(piece.text) { return true }
  has_headline_type = piece.style.is_bold and not piece.style.is_italic
  unicode.trim(piece.text).chars.first() is some(c)
    and prose.is_double_quote(c)
    and (ends_with_period(piece.text) or splits_sentence or not has_headline_type)
}

fn text_besides(sheet: Sheet, piece: Piece) -> Text {
  sheet.pieces
    .filter(other => other.role is :body and other.box != piece.box)
    .map(other => other.text)
    .join("\n")
}

fn reads_as_excerpt(sheet: Sheet, piece: Piece, splits_sentence: Bool) -> Bool {
  word_count = piece.text.words().count()
  if word_count >= 5 and piece.role is :headline {
    if ends_with_period(piece.text) or splits_sentence and not piece.text.has(':') { return true }
  }

  word_count >= 8 and excerpts.resembles(piece.text, text_besides(sheet, piece))
}

// Whether the byline of some text under a quote only carries on the story that's `over` the quote.
// Under that story's headline, the text before it is in the column on the left.
fn resumes_story(sheet: Sheet, text: Piece, over: [Size]) -> Bool {
  not over.is_empty() and over.all(at => {
    upper = sheet.pieces[at]
    text.runs_on_from(upper)
      or upper.role is :headline and sheet.pieces.any(left => {
        text.runs_on_from(left)
          and sheet.is_over(upper.area, left.area)
          and sheet.is_left_of(left.area, text.area)
          and left.area.gap_to(text.area) <= sheet.near()
      })
  })
}

// Where large type stands, whatever it says. At the top of a story, it's the headline, or a first
// paragraph in larger type.
data Setting { splits_sentence: Bool, is_in_text: Bool, is_at_top: Bool }

// It's none if a byline or a continued-from notice shows that a story opens there.
fn setting_of(sheet: Sheet, piece: Piece) -> Setting? {
  over = sheet.above(piece.area).filter(at => sheet.pieces[at].needs_story())
  under = sheet.below(piece.area)
    .map(at => sheet.pieces[at])
    .filter(other => other.needs_story() and not gives_speaker(sheet, other))
  opens_story = under.any(other => {
    other.continued_from is not none
      or other.byline is not none and not resumes_story(sheet, other, over)
  })

  if opens_story { return none }

  // Only the first column tells, since a story's other columns may start anywhere in a sentence.
  splits_sentence = under.min_by(other => other.area.left) is some(first)
    and first.role is :body | :byline
    and prose.starts_in_lower_case(first.opening())
  neighbors = over + sheet.text_around(piece)
  is_in_text = neighbors.any(at => {
    sheet.pieces[at].role is :body and sheet.pieces[at].style.size < sheet.ems(quote_scale)
  })

  is_at_top =
    not (is_in_text or under.is_empty() or piece.role is :headline and not over.is_empty())
  Setting { splits_sentence, is_in_text, is_at_top }
}

// Mistaking a headline for a quote would run two stories together, so it takes more than big type.
fn reads_as_quote(sheet: Sheet, piece: Piece, setting: Setting) -> Bool {
  if is_marked_as_quote(piece, setting.splits_sentence) { return not setting.is_at_top }
  setting.is_in_text and reads_as_excerpt(sheet, piece, setting.splits_sentence)
}

// Why large type is taken for a pull quote.
type Grounds =
  | as_printed
  | single_marks  // it only reads as one if those count as double ones

fn grounds_for_quote(sheet: Sheet, piece: Piece) -> Grounds? {
  if not is_display_text(sheet, piece) { return none }

  setting = try setting_of(sheet, piece)
  if reads_as_quote(sheet, piece, setting) { return :as_printed }

  text = with_double_marks(piece.text)
  if text != piece.text and reads_as_quote(sheet, Piece { ..piece, text }, setting) {
    return :single_marks
  }

  none
}

// The first column under a piece, past what may stand between a headline of that size and its text.
fn text_under(sheet: Sheet, piece: Piece, size: F64) -> Piece? {
  decreases sheet.count_below(piece.area.top)

  under = sheet.below_within(piece.area, sheet.reach_below(piece))
    .map(at => sheet.pieces[at])
    .filter(other => other.needs_story())
    .sorted_by(other => other.area.left)
  first = try under.first()
  is_between = first.role is :photograph | :byline | :subhead
    or first.role is :headline and first.style.size < size
  if is_between and text_under(sheet, first, size) is some(text) { return text }
  try under.first_where(other => other.role is :body)
}

// A last line with no word in lower case may be a signature.
fn breaks_off(piece: Piece) -> Bool {
  piece.role is :body
    and piece.continues_on is none
    and not (prose.ends_sentence(piece.text) or ends_with_period(piece.text))
    and unicode.trim(piece.text).lines().last() is some(line)
    and unicode.words(line).any(prose.starts_in_lower_case)
}

// A capital doesn't tell by itself, since the sentence above may go on with a name.
fn has_new_sentence_under(sheet: Sheet, piece: Piece, text: Piece) -> Bool {
  over = sheet.above(piece.area)
  runs_on = not over.is_empty() and over.all(at => breaks_off(sheet.pieces[at]))
  not prose.starts_in_lower_case(text.text) and (flow.is_indented(text.text) or not runs_on)
}

// The box that a pull quote could be the headline of, if nothing on its page rules that out.
fn may_head(sheet: Sheet, quote: Piece) -> Size? {
  is_sure = quote.role is :body
    or ends_with_full_stop(quote.text)
    or is_signed(quote.text)
    or is_marked_as_quote(quote, false) and not opens_with_title(quote.text)
  if is_sure { return none }

  text = try text_under(sheet, quote, quote.style.size)
  if has_new_sentence_under(sheet, quote, text) { text.box } else { none }
}

// It's none if the piece is surely a quote.
fn doubt_about(sheet: Sheet, quote: Piece, grounds: Grounds) -> HeadlineDoubt? {
  if grounds is :as_printed {
    return HeadlineDoubt { may_head: try may_head(sheet, quote) }
  }

  // Directly under a larger headline, the text that follows it already has one.
  is_under_headline = sheet.above(quote.area).any(at => {
    sheet.pieces[at].is_kept_as(:headline) and sheet.pieces[at].style.size > quote.style.size
  })

  HeadlineDoubt {
    may_head: if is_under_headline { none } else { may_head(sheet, quote) },
    has_only_single_marks: true,
  }
}

// `false_quotes` has the boxes that are known not to be quotes.
pub fn find(edit sheet: Sheet, false_quotes: Set<Size>) {
  claim sheet.pieces.size == old sheet.pieces.size
  claim every at, piece in sheet.pieces {
    piece.headline_doubt == (old sheet).pieces[at].headline_doubt
      or not false_quotes.has((old sheet).pieces[at].box)
  }

  var found = List<(Size, HeadlineDoubt?)>()
  for at, piece in sheet.pieces {
    invariant every entry in found {
      entry.0 < at and not false_quotes.has(sheet.pieces[entry.0].box)
    }

    if false_quotes.has(piece.box) { continue }
    grounds = grounds_for_quote(sheet, piece) else continue
    found.push((at, doubt_about(sheet, piece, grounds)))
  }

  for (at, doubt) in found {
    if sheet.pieces[at].role is :attribution { continue }
    sheet.pieces[at].role = :quote
    sheet.pieces[at].headline_doubt = doubt
    for under in sheet.below(sheet.pieces[at].area) {
      speaker = sheet.pieces[under]
      if speaker.needs_story() and gives_speaker(sheet, speaker) {
        sheet.pieces[under].role = :attribution
        sheet.attach(under, at)
      }
    }
  }
}
