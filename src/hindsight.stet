// The guesses that earlier readings of an issue showed to be wrong. readings.stet finds them.

// Each is a set of boxes.
pub data Hindsight {
  cue_lines: Set<Size> = Set(),      // the line over their notice is its cue, and not text
  false_bylines: Set<Size> = Set(),  // their text only opens like a byline
  index_lines: Set<Size> = Set(),    // their last line only reads like a short notice
  false_quotes: Set<Size> = Set(),   // they only look like pull quotes, and are headlines
}
