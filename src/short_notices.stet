// A line such as "BRIDGE, Page 2" may be a notice, or only a line of an index. It's first read as a
// notice, since what fits it depends on its story's headline. This finds where that was wrong.
import ./chains
import ./export { Issue, page_key }
import ./jumps { Departure }
import ./prose
import ./sheet { Piece }
import ./stories { Story }

// For each box in a story that has a continued-on notice, the story's headline.
fn headlines_over_notices(stories: [Story], pieces: [Piece]) -> Map<Size, List<Text>> {
  var headlines = Map<Size, List<Text>>()
  for story in stories {
    for box in story.boxes.filter(box => pieces[box].continues_on is not none) {
      headlines[box] = prose.key_words(chains.headline_of(story, pieces))
    }
  }

  headlines
}

// Returns the boxes whose short notices are only text.
pub fn find_unconfirmed(issue: Issue, stories: [Story], pieces: [Piece]) -> List<Size> {
  claim every box in result {
    pieces.any(piece => piece.box == box and piece.has_short_notice)
  }

  if not pieces.any(piece => piece.has_short_notice) { return [] }

  headlines = headlines_over_notices(stories, pieces)
  var full = List<Departure>(), short = List<(Size, Departure)>(), storyless = List<Size>()
  for piece in pieces {
    box = piece.box
    notice = piece.continues_on else continue
    departure = Departure {
      page: page_key(issue.pages[issue.boxes[box].page].label),
      to_page: notice.page,
      cue: notice.cue,
      headline: headlines.get(box) else [],
    }

    // A full notice counts even in no story, or an index would get the end of its text.
    if not piece.has_short_notice {
      if piece.left_out is not some(:off_page) { full.push(departure) }
    } else if headlines.has(box) {
      short.push((box, departure))
    } else {
      storyless.push(box)
    }
  }

  arrivals = chains.arrivals_of(issue, stories, pieces).map(link => link.end)
  misfits = short.filter(entry => not jumps.is_confirmed(entry.1, full, arrivals))

  // No text follows a notice, so a false one may be what cut another off from its story.
  if misfits.is_empty() { storyless } else { misfits.map(entry => entry.0) }
}
