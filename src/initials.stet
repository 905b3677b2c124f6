// A paragraph's large first letter is often exported as a box of its own. This puts it back.
import unicode
import ./flow
import ./prose
import ./sheet { Piece, Sheet }
import ./words { WordList }

// It may have a quotation mark before it.
fn is_initial(piece: Piece) -> Bool {
  letters = unicode.trim_where(piece.text, c => c.is_space() or c is '"' | '“' | '‘').char_list()
  piece.is_kept_as(:headline)
    and not piece.is_editors_headline
    and letters is [letter]
    and unicode.is_upper(letter)
}

fn begins_at(sheet: Sheet, text: Piece, initial: Piece) -> Bool {
  text.is_kept_as(:body)
    and text.area.shared_height(initial.area) > 0.0
    and (text.area.top - initial.area.top).abs() <= sheet.near()
    and initial.area.left - sheet.slack() <= text.area.left <= initial.area.right + sheet.slack()
}

// How an initial stands to the text after it.
type Reading = begins_word | own_word | doubtful

// Only "A" and "I" are words by themselves.
fn read(letter: Str, text: Str, list: WordList) -> Reading {
  first = text.chars.first() else return :begins_word
  if letter is not "A" | "I" or prose.is_apostrophe(first) or first is '-' | '.' | ',' {
    return :begins_word
  }

  rest = words.first_word(text)
  is_name = prose.is_capitalized(rest) and not prose.is_in_capitals(rest)
  if rest.is_empty() or is_name { return :own_word }

  // Many a list has each letter of the alphabet.
  match (list.has("{letter}{rest}"), list.has(rest) and rest.char_count() > 1) {
    (true, false) => :begins_word
    (false, true) => :own_word
    else => :doubtful
  }
}

fn put_back(initial: Str, edit piece: Piece, list: WordList) {
  text = unicode.trim(piece.text)
  reading = read(words.last_word(initial), text, list)

  // A space that's exported may only make room for the initial, so it's no more than a hint.
  has_space = reading is :own_word or reading is :doubtful and flow.is_indented(piece.text)
  opening = if has_space { "{initial} " } else { copy initial }
  if reading is :doubtful { piece.doubtful_opening = opening + words.first_word(text) }

  // The blank line makes it begin a paragraph.
  piece.text = "\n{opening}{text}"
}

pub fn restore(edit sheet: Sheet, list: WordList) {
  for at in sheet.find_all(is_initial) {
    initial = copy sheet.pieces[at]
    [first] = sheet.find_all(text => begins_at(sheet, text, initial)) else continue
    put_back(unicode.trim(initial.text), edit sheet.pieces[first], list)
    sheet.pieces[at].role = :initial
    sheet.attach(at, first)
  }
}
