// A line in capitals over "Continued on page 2" may be the notice's cue, or the end of the text.
// It's the cue if a continuation on that page fits it, which is only known from a first reading.
import ./box_notices
import ./chains
import ./export { Issue }
import ./jumps { Arrival }
import ./sheet { Onward, Piece }
import ./stories { Story }

pub fn is_fitted(issue: Issue, onward: Onward, arrivals: [Arrival]) -> Bool {
  departure = chains.departure_of(issue, onward, [])
  arrivals.any(arrival => jumps.fits(departure, arrival))
}

// Returns the boxes whose notices have a cue on the line over them.
pub fn find(issue: Issue, stories: [Story], pieces: [Piece]) -> Set<Size> {
  doubtful = pieces.filter_map(piece => {
    onward = try piece.continues_on
    (try box_notices.split_off_cue(pieces[onward.box].text, onward)).1
  })

  if doubtful.is_empty() { return Set() }

  // A continuation counts even in no story, or the notice could be taken for another's.
  arrivals = chains.arrivals_of(issue, stories, pieces).map(link => link.end)
    + chains.stray_arrivals(issue, pieces)
  Set.of(doubtful.filter(cued => is_fitted(issue, cued, arrivals)).map(cued => cued.box))
}
