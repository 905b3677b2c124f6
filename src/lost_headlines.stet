// Finds the headlines that were taken for pull quotes. That can only be done once the stories have
// been followed, since a real quote may be repeated on another page.
import unicode
import ./chains { Draft }
import ./excerpts { resembles }
import ./export { Issue }
import ./flow { Flow }
import ./prose
import ./quote_marks { ends_with_period, quotes_a_title, with_double_marks }
import ./repeats { body_of, quote_at }
import ./sheet { Piece }
import ./words { WordList }

// Returns the paragraph that the box `first` begins, and all the rest of the story.
fn split_story(
  issue: Issue,
  story: [Piece],
  quote: Piece,
  first: Piece,
  list: WordList,
) -> (Text, Text) {
  var onward = Flow(), elsewhere = List<Text>(), is_past_first = false
  onward.add_text(first.text, list)
  for piece in story {
    // Under a wide headline, the paragraph goes on in the next column, and not in the text above.
    is_over_quote = issue.boxes[piece.box].page == issue.boxes[quote.box].page
      and piece.area.top < quote.area.top
      and piece.area.shared_width(quote.area) > 0.0
    follows = is_past_first and not is_over_quote
    match piece.role {
      _ if piece.box == first.box => is_past_first = true
      :body if follows => onward.add_text(piece.text, list)
      :subhead if follows => onward.add_subhead(piece.text, list)
      :body => elsewhere.push(piece.text)
      else => {}
    }
  }

  var paragraphs = onward.blocks.map(block => block.text)
  later = paragraphs.split_off(min(1, paragraphs.size))
  (paragraphs.join("\n"), (elsewhere + later).join("\n"))
}

// Settles it for a quote that may head the text under it. `paragraph` is the first of that text,
// and `elsewhere` is the rest of the story that the quote would be in.
fn is_headline(text: Str, paragraph: Str, elsewhere: Str) -> Bool {
  // The words around a title are no speaker's, so they have to be repeated in order too.
  words = if quotes_a_title(text) {
    unicode.split_where(text, prose.is_double_quote).join("")
  } else {
    copy text
  }

  (ends_with_period(text) or quotes_a_title(text) or resembles(text, paragraph))
    and not resembles(words, elsewhere)
}

// The boxes of each draft, and then those of each page that are in none.
fn groups_of(issue: Issue, drafts: [Draft]) -> List<List<Size>> {
  drafted = Set.of(drafts.flat_map(draft => draft.boxes))
  var left_over = List.filled(issue.pages.size, List<Size>())
  for at, box in issue.boxes {
    if not drafted.has(at) { left_over[box.page].push(at) }
  }

  drafts.map(draft => draft.boxes) + left_over
}

// A quote that's in no story has none to repeat it, and may be the headline that its text lacks.
fn is_repeated_by(group: [Size], pieces: [Piece], box: Size, list: WordList) -> Bool {
  pieces[box].left_out is none
    and repeats.is_repeated(quote_at(pieces, box, list), body_of(pieces, group, list))
}

pub fn find(issue: Issue, pieces: [Piece], drafts: [Draft], list: WordList) -> List<Size> {
  claim every box in result {
    pieces.any(piece => piece.box == box and piece.headline_doubt is not none)
  }

  var found = List<Size>()
  for group in groups_of(issue, drafts) {
    for box in group {
      quote = pieces[box]
      doubt = quote.headline_doubt else continue
      if doubt.has_only_single_marks and not is_repeated_by(group, pieces, box, list) {
        found.push(quote.box)
        continue
      }

      first = doubt.may_head else continue
      story = group.map(other => pieces[other])
      (paragraph, elsewhere) = split_story(issue, story, quote, pieces[first], list)
      text = with_double_marks(quote.text)
      if is_headline(text, paragraph, elsewhere) { found.push(quote.box) }
    }
  }

  found
}
