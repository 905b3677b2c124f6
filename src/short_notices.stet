// A line such as "BRIDGE, Page 2" may be a notice, or only a line of an index. It's first read as a
// notice, since what fits it depends on its story's headline. This finds where that was wrong.
import ./chains { departure_at }
import ./cue_lines
import ./export { Issue }
import ./jumps { Arrival, Departure }
import ./notices
import ./prose
import ./sheet { Onward, Piece }
import ./stories { Story }

// For each box in a story that has a continued-on notice, the story's headline.
fn headlines_over_notices(stories: [Story], pieces: [Piece]) -> Map<Size, List<Text>> {
  var headlines = Map<Size, List<Text>>()
  for story in stories {
    for box in story.boxes.filter(box => pieces[box].continues_on is not none) {
      headlines[box] = prose.key_words(chains.headline_of(story, pieces))
    }
  }

  headlines
}

fn has_full_rival(short: Departure, full: [Departure], arrivals: [Arrival]) -> Bool {
  arrivals.any(
    arrival => jumps.fits(short, arrival) and full.any(rival => jumps.fits(rival, arrival))
  )
}

pub spec fn has_short_notice(pieces: [Piece], box: Size) -> Bool {
  pieces.any(piece => piece.box == box and piece.has_short_notice())
}

// Returns the boxes whose short notices are only text.
pub fn find_unconfirmed(issue: Issue, stories: [Story], pieces: [Piece]) -> List<Size> {
  claim every box in result { has_short_notice(pieces, box) }

  if not pieces.any(piece => piece.has_short_notice()) { return [] }

  headlines = headlines_over_notices(stories, pieces)
  var full = List<Departure>(), short = List<(Size, Departure)>(), storyless = List<Size>()
  var shared = List<(Size, Departure)>()
  for piece in pieces {
    invariant every entry in shared { has_short_notice(pieces, entry.0) }
    invariant every box in storyless { has_short_notice(pieces, box) }

    box = piece.box
    notice = piece.continues_on?.notice else continue
    departure = departure_at(issue, box, notice, headlines.get(box) else [])

    // A full notice counts even in no story, or an index would get the end of its text.
    if not piece.has_short_notice() {
      if piece.left_out is not some(:off_page) { full.push(departure) }
    } else if headlines.has(box) {
      short.push((box, departure))
    } else if piece.role is :notice and piece.left_out is some(:several_stories) {
      shared.push((box, departure))
    } else {
      storyless.push(box)
    }
  }

  arrivals = chains.arrivals_of(issue, stories, pieces).map(link => link.end)
  misfits = short.filter(entry => not jumps.is_confirmed(entry.1, full, arrivals))

  // A box that could end either of two stories stays in the report, as a rival to all but a full
  // notice. As text, it might be published in one of them.
  outranked = shared.filter(entry => has_full_rival(entry.1, full, arrivals))

  // No text follows a notice, so a false one may be what cut another off from its story.
  if misfits.is_empty() {
    storyless + outranked.map(entry => entry.0)
  } else {
    misfits.map(entry => entry.0)
  }
}

// A line that went back to being text may be a notice after all, once the editor has put it or its
// continuation in a story. This looks again at the stories that have any of the `named` boxes.
pub fn judge_again(issue: Issue, stories: [Story], named: Set<Size>, edit pieces: [Piece]) {
  if named.is_empty() { return }

  headlines = headlines_over_notices(stories, pieces)
  arrivals = chains.arrivals_of(issue, stories, pieces).map(link => link.end)
  full = pieces.filter_map(piece => {
    if piece.has_short_notice() or piece.left_out is some(:off_page) { return none }
    departure_at(issue, piece.box, try piece.continues_on?.notice, headlines.get(piece.box) else [])
  })

  for story in stories.filter(story => story.boxes.any(box => named.has(box))) {
    headline = prose.key_words(chains.headline_of(story, pieces))
    for box in story.boxes {
      edit piece = pieces[box]
      if piece.role is not :body | :subhead or piece.continues_on is not none { continue }
      var short = notices.split_off_short(piece.text, issue.pages, story.page) else continue
      if cue_lines.split_off(short.0, short.1) is some(cued)
          and cue_lines.is_fitted(issue, box, cued.1, arrivals) {
        short = cued
      }

      (text, notice) = short
      if not jumps.is_confirmed(departure_at(issue, box, notice, headline), full, arrivals) {
        continue
      }

      if text.is_blank() { piece.role = :notice }
      piece.text = text
      piece.continues_on = Onward { notice, form: :short, box }
    }
  }
}
