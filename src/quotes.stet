// Tells pull quotes from headlines, and finds whether an article repeats one.
import unicode
import ./prose
import ./sheet { Piece, Sheet }

const quote_scale = 1.15
const max_attribution_words = 12

fn is_double_quote(c: Char) -> Bool { c is '"' | '“' | '”' }

// Such as "— Mayor Ann Lee".
fn is_attribution(text: Str) -> Bool {
  unicode.trim(text).chars.first() is some('—' | '–' | '-')
    and not prose.starts_in_lower_case(unicode.trim_where(text, c => not unicode.is_letter(c)))
    and not prose.ends_sentence(text)
    and text.words().count() <= max_attribution_words
}

fn without_attribution(text: Str) -> Text {
  lines = text.lines()
  end = lines.find_last_where(line => is_attribution(line)) else return text
  if end > 0 and is_attribution(lines[end..].join(" ")) { lines[..end].join("\n") } else { text }
}

// Hyphens are dropped, since the two copies of a quote break in different places.
fn phrase(text: Str) -> Text {
  var closed = text.lines().map(line => unicode.trim(line)).join("\n")
  for hyphen in ["-", "\u{2010}", "\u{ad}"] {
    closed = closed.replace("{hyphen}\n", "").replace(hyphen, "")
  }

  " {prose.key_words(closed).join(" ")} "
}

// Each stretch between quotation marks or ellipses has to be there word for word. Outside the
// marks, as in "Lee said", the words only have to be there somewhere.
pub fn is_repeated(quote: Str, story: Str) -> Bool {
  said = phrase(story)
  text = without_attribution(quote).replace(". . .", "…").replace("...", "…")
  parts = unicode.split_where(text, is_double_quote)
  for at, part in parts {
    is_found = if parts.size >= 3 and at % 2 == 0 {
      phrase(part).words().all(word => word is "said" | "says" or said.contains(" {word} "))
    } else {
      part.split_text("…")
        .map(stretch => phrase(stretch))
        .all(words => words.is_blank() or said.contains(words))
    }

    if not is_found { return false }
  }

  true
}

fn is_display_text(sheet: Sheet, piece: Piece) -> Bool {
  piece.role is :headline | :subhead | :body
    and piece.needs_story()
    and piece.style.size >= sheet.ems(quote_scale)
    and piece.text.words().count() >= 3
    and not piece.has_news_marks()
}

fn ends_with_period(text: Str) -> Bool {
  unicode
    .trim_where(text, c => c.is_space() or is_double_quote(c) or prose.is_apostrophe(c))
    .ends_with(".")
}

// A headline may be a quotation too, but then it's in bold, and it isn't a sentence.
fn is_marked_as_quote(piece: Piece, splits_sentence: Bool) -> Bool {
  if without_attribution(piece.text) != piece.text { return true }
  has_headline_type = piece.style.is_bold and not piece.style.is_italic
  unicode.trim(piece.text).chars.first() is some(c)
    and is_double_quote(c)
    and (ends_with_period(piece.text) or splits_sentence or not has_headline_type)
}

fn reads_as_excerpt(sheet: Sheet, piece: Piece, splits_sentence: Bool) -> Bool {
  word_count = piece.text.words().count()
  if word_count >= 5 and piece.role is :headline {
    if ends_with_period(piece.text) or splits_sentence and not piece.text.has(':') { return true }
  }

  word_count >= 8 and is_repeated(piece.text, text_besides(sheet, piece))
}

// Mistaking a headline for a quote would run two stories together, so it takes more than big type.
fn is_pull_quote(sheet: Sheet, piece: Piece) -> Bool {
  if not is_display_text(sheet, piece) { return false }

  over = sheet.above(piece.area).filter(at => sheet.pieces[at].needs_story())
  under = sheet.below(piece.area)
    .map(at => sheet.pieces[at])
    .filter(other => other.needs_story() and not is_attribution(other.text))
  opens_story = under.any(other => other.byline is not none or other.continued_from is not none)
  if opens_story { return false }

  // Only the first column tells, since a story's other columns may start anywhere in a sentence.
  splits_sentence = under.min_by(other => other.area.left) is some(first)
    and first.role is :body
    and prose.starts_in_lower_case(first.text)
  neighbors = over + sheet.text_around(piece)
  is_set_in_text = neighbors.any(at => {
    sheet.pieces[at].role is :body and sheet.pieces[at].style.size < sheet.ems(quote_scale)
  })

  if not is_marked_as_quote(piece, splits_sentence) {
    return is_set_in_text and reads_as_excerpt(sheet, piece, splits_sentence)
  }

  // At the top of a story, it's the headline, or a first paragraph in larger type.
  is_set_in_text or under.is_empty() or piece.role is :headline and not over.is_empty()
}

fn text_besides(sheet: Sheet, piece: Piece) -> Text {
  sheet.pieces
    .filter(other => other.role is :body and other.box != piece.box)
    .map(other => other.text)
    .join("\n")
}

pub fn find(edit sheet: Sheet) {
  for at in sheet.find_all(piece => is_pull_quote(sheet, piece)) {
    if sheet.pieces[at].role is :attribution { continue }
    sheet.pieces[at].role = :quote
    for under in sheet.below(sheet.pieces[at].area) {
      speaker = sheet.pieces[under]
      if speaker.needs_story() and is_attribution(speaker.text) {
        sheet.pieces[under].role = :attribution
        sheet.attach(under, at)
      }
    }
  }
}
