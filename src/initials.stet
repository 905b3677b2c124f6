// A paragraph's large first letter is often exported as a box of its own. This puts it back.
import unicode
import ./sheet { Piece, Sheet }
import ./words { WordList }

// It may have a quotation mark before it.
fn is_initial(piece: Piece) -> Bool {
  letters = unicode.trim_where(piece.text, c => c.is_space() or c is '"' | '“' | '‘').char_list()
  piece.is_kept_as(:headline) and letters is [letter] and unicode.is_upper(letter)
}

fn begins_at(sheet: Sheet, text: Piece, initial: Piece) -> Bool {
  text.is_kept_as(:body)
    and text.area.shared_height(initial.area) > 0.0
    and (text.area.top - initial.area.top).abs() <= sheet.near()
    and initial.area.left - sheet.slack() <= text.area.left <= initial.area.right + sheet.slack()
}

// "A" and "I" are words by themselves, so the list decides whether a space comes after them.
fn with_initial(initial: Str, text: Str, list: WordList) -> Text {
  letter = words.last_word(initial)
  rest = words.first_word(text)
  is_word = letter is "A" | "I" and list.has(rest) and not list.has("{letter}{rest}")

  // The blank line makes it begin a paragraph.
  if is_word { "\n{initial} {text}" } else { "\n{initial}{text}" }
}

pub fn restore(edit sheet: Sheet, list: WordList) {
  for at in sheet.find_all(is_initial) {
    initial = copy sheet.pieces[at]
    [first] = sheet.find_all(text => begins_at(sheet, text, initial)) else continue
    text = with_initial(unicode.trim(initial.text), unicode.trim(sheet.pieces[first].text), list)
    sheet.pieces[first].text = text
    sheet.pieces[at].role = :initial
    sheet.attach(at, first)
  }
}
