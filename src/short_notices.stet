// A line such as "BRIDGE, Page 2" may be a notice, or only a line of an index. It's first read as a
// notice, since what fits it depends on its story's headline. This finds where that was wrong.
import ./box_notices
import ./chains { departure_of }
import ./cue_lines
import ./export { Issue }
import ./jumps { Arrival, Departure }
import ./prose
import ./sheet { Piece }
import ./stories { Story }

// For each box in a story that has a continued-on notice, the story's headline.
fn headlines_over_notices(stories: [Story], pieces: [Piece]) -> Map<Size, List<Text>> {
  var headlines = Map<Size, List<Text>>()
  for story in stories {
    for box in story.boxes.filter(box => pieces[box].continues_on is not none) {
      headlines[box] = prose.key_words(chains.headline_of(story, pieces))
    }
  }

  headlines
}

fn has_full_rival(short: Departure, full: [Departure], arrivals: [Arrival]) -> Bool {
  arrivals.any(
    arrival => jumps.fits(short, arrival) and full.any(rival => jumps.fits(rival, arrival))
  )
}

// A full notice counts even in no story, or an index would get the end of its text.
fn full_notices(
  issue: Issue,
  headlines: Map<Size, List<Text>>,
  pieces: [Piece],
) -> List<Departure> {
  pieces.filter_map(piece => {
    if piece.has_short_notice() or piece.left_out is some(:off_page) { return none }
    departure_of(issue, try piece.continues_on, headlines.get(piece.box) else [])
  })
}

pub spec fn has_short_notice(pieces: [Piece], box: Size) -> Bool {
  pieces.any(piece => piece.box == box and piece.has_short_notice())
}

// Returns the boxes whose short notices are only text.
pub fn find_unconfirmed(issue: Issue, stories: [Story], pieces: [Piece]) -> List<Size> {
  claim every box in result { has_short_notice(pieces, box) }

  if not pieces.any(piece => piece.has_short_notice()) { return [] }

  headlines = headlines_over_notices(stories, pieces)
  full = full_notices(issue, headlines, pieces)
  arrivals = chains.arrivals_of(issue, stories, pieces).map(link => link.end)
  var misfits = List<Size>(), storyless = List<Size>()
  for piece in pieces {
    onward = piece.continues_on else continue
    if onward.form is not :short { continue }
    short = departure_of(issue, onward, headlines.get(piece.box) else [])

    // A box that could end either of two stories stays in the report, as a rival to all but a full
    // notice. As text, it might be published in one of them.
    is_shared = piece.role is :notice and piece.left_out is some(:several_stories)
    if headlines.has(piece.box) {
      if not jumps.is_confirmed(short, full, arrivals) { misfits.push(piece.box) }
    } else if not is_shared or has_full_rival(short, full, arrivals) {
      storyless.push(piece.box)
    }
  }

  // No text follows a notice, so a false one may be what cut another off from its story.
  if misfits.is_empty() { storyless } else { misfits }
}

// A line that went back to being text may be a notice after all, once the editor has put it or its
// continuation in a story. This looks again at the stories that have any of the `named` boxes.
pub fn judge_again(issue: Issue, stories: [Story], named: Set<Size>, edit pieces: [Piece]) {
  if named.is_empty() { return }

  full = full_notices(issue, headlines_over_notices(stories, pieces), pieces)
  arrivals = chains.arrivals_of(issue, stories, pieces).map(link => link.end)
  for story in stories.filter(story => story.boxes.any(box => named.has(box))) {
    headline = prose.key_words(chains.headline_of(story, pieces))
    for box in story.boxes {
      edit piece = pieces[box]
      if piece.role is not :body | :subhead or piece.continues_on is not none { continue }
      box_notices.take_doubtful(
        issue,
        edit piece,
        is_cued: cued => cue_lines.is_fitted(issue, cued, arrivals),
        counts: short => jumps.is_confirmed(departure_of(issue, short, headline), full, arrivals),
      )

      // The page has been worked out, so any text that's left keeps its role.
      if piece.has_short_notice() and piece.text.is_blank() { piece.role = :notice }
    }
  }
}
