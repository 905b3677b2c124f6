// A line in capitals over "Continued on page 2" may be the notice's cue, or the end of the text.
// It's the cue if a continuation on that page fits it, which is only known from a first reading.
import ./chains
import ./export { Issue }
import ./jumps { Arrival }
import ./notices { Notice }
import ./prose
import ./sheet { Piece }
import ./stories { Story }

// `text` is what's over the notice in its box. Returns the rest of it, and the notice with its cue.
pub fn split_off(text: Str, notice: Notice) -> (Text, Notice)? {
  (rest, line) = if text.cut_last('\n') is (upper, some(last)) { (upper, last) } else { ("", text) }
  if not notice.cue.is_empty() or not prose.is_in_capitals(line) { return none }
  (rest, Notice { ..notice, cue: prose.key_words(line) })
}

pub fn is_fitted(issue: Issue, box: Size, notice: Notice, arrivals: [Arrival]) -> Bool {
  departure = chains.departure_at(issue, box, notice, [])
  arrivals.any(arrival => jumps.fits(departure, arrival))
}

// Returns the boxes whose notices have a cue on the line over them.
pub fn find(issue: Issue, stories: [Story], pieces: [Piece]) -> Set<Size> {
  doubtful = pieces.filter_map(piece => {
    onward = try piece.continues_on
    if onward.form is :run_in { return none }
    (onward.box, (try split_off(pieces[onward.box].text, onward.notice)).1)
  })

  if doubtful.is_empty() { return Set() }

  // A continuation counts even in no story, or the notice could be taken for another's.
  arrivals = chains.arrivals_of(issue, stories, pieces).map(link => link.end)
    + chains.stray_arrivals(issue, pieces)
  Set.of(
    doubtful.filter(entry => is_fitted(issue, entry.0, entry.1, arrivals)).map(entry => entry.0)
  )
}
