// Takes a box's notices out of its text. A full one is known by its words alone. A short one and a
// cue line depend on what continues elsewhere in the issue, so the caller judges those.
import ./export { Issue }
import ./notices { Notice }
import ./prose
import ./sheet { Form, Onward, Piece }

// It takes any continued-from notice too.
pub fn take_full(issue: Issue, edit piece: Piece) {
  parted = notices.split_off(piece.text, issue.pages, issue.boxes[piece.box].page)
  form: Form = if parted.has_run_in_notice { :run_in } else { :full }
  piece.text = parted.text
  piece.continued_from = parted.continued_from
  piece.continues_on = parted.continues_on.map(notice => Onward { notice, form, box: piece.box })
}

// `text` is what's over the notice in its box. If its last line could be the cue, returns the rest
// of it, and the notice with that cue.
pub fn split_off_cue(text: Str, onward: Onward) -> (Text, Onward)? {
  if onward.form is :run_in or not onward.notice.cue.is_empty() { return none }
  (rest, line) = if text.cut_last('\n') is (upper, some(last)) { (upper, last) } else { ("", text) }
  if not prose.is_in_capitals(line) { return none }
  (rest, Onward { ..onward, notice: Notice { ..onward.notice, cue: prose.key_words(line) } })
}

fn split_off_short(issue: Issue, piece: Piece) -> (Text, Onward)? {
  (text, notice) = try notices.split_off_short(piece.text, issue.pages, issue.boxes[piece.box].page)
  (text, Onward { notice, form: :short, box: piece.box })
}

// Takes what `take_full` left: a short notice, and the cue line over a notice of either kind.
// `is_cued` is asked about the notice with that line as its cue, and then `counts` about a short
// one.
pub fn take_doubtful(
  issue: Issue,
  edit piece: Piece,
  is_cued: fn(Onward) -> Bool,
  counts: fn(Onward) -> Bool,
) {
  var (text, onward) = if piece.continues_on is some(full) {
    (piece.text, full)
  } else {
    split_off_short(issue, piece) else return
  }

  if split_off_cue(text, onward) is some((rest, cued)) and is_cued(cued) {
    (text, onward) = (rest, cued)
  }

  if onward.form is :short and not counts(onward) { return }
  piece.text = text
  piece.continues_on = onward
}
