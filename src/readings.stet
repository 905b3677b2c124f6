// Reads an issue's boxes into stories. Some guesses can only be checked once every page has been
// read, so `read` reads it as many times as that takes.
import ./adverts
import ./captions
import ./chains
import ./counting { counts_fewer }
import ./cue_lines
import ./decisions { Decision, Refusal }
import ./drafting { follow_as_decided }
import ./export { Issue }
import ./false_bylines
import ./furniture
import ./headings
import ./hindsight { Hindsight }
import ./initials
import ./lost_headlines
import ./marks { Marks }
import ./quotes
import ./roles
import ./sheet { Piece, Sheet }
import ./short_notices
import ./stories { Story }
import ./words { WordList }

// The stories as they're printed, and a piece for each of the issue's boxes.
pub data Reading { stories: List<Story>, pieces: List<Piece> }

fn read_page(edit sheet: Sheet, list: WordList, false_quotes: Set<Size>) -> List<Story> {
  // It brings back no guess that's been overruled, which is why reading the issue again ends.
  claim sheet.pieces.size == old sheet.pieces.size
  claim every at, piece in sheet.pieces {
    piece.box == (old sheet).pieces[at].box
      and piece.has_short_notice() == (old sheet).pieces[at].has_short_notice()
      and (piece.headline_doubt == (old sheet).pieces[at].headline_doubt
        or not false_quotes.has(piece.box))
  }

  initials.restore(edit sheet, list)
  adverts.remove_labels(edit sheet)
  captions.attach(edit sheet)
  adverts.remove_boxes(edit sheet)
  quotes.find(edit sheet, false_quotes)
  unmarked = adverts.remove_unframed(edit sheet)
  headings.sort_out(edit sheet)
  gathered = stories.gather(edit sheet)
  adverts.remove_stories(edit sheet, gathered, unmarked)
}

// Whether it's one of the issue's boxes, and makes no guess that's been overruled.
spec fn is_fresh(issue: Issue, piece: Piece, known: Hindsight) -> Bool {
  piece.box < issue.boxes.size
    and not (piece.has_short_notice() and known.index_lines.has(piece.box))
    and not (piece.headline_doubt is not none and known.false_quotes.has(piece.box))
}

fn read_once(issue: Issue, list: WordList, marked: Marks, known: Hindsight) -> Reading {
  claim every piece in result.pieces { is_fresh(issue, piece, known) }

  var sheets = roles.read_sheets(issue, known), reading = Reading { stories: [], pieces: [] }
  furniture.remove(issue, edit sheets)
  for edit sheet in sheets {
    marked.apply(issue, edit sheet)
    reading.stories.append(read_page(edit sheet, list, known.false_quotes))
    reading.pieces.extend(sheet.pieces)
  }

  reading
}

spec fn boxes_outside(issue: Issue, overruled: Set<Size>) -> Int {
  range_list(0, issue.boxes.size).count(box => not overruled.has(box))
}

fn overrule(issue: Issue, edit overruled: Set<Size>, found: [Size]) {
  proved require found.size > 0, found[0] < issue.boxes.size, not overruled.has(found[0])
  claim boxes_outside(issue, overruled) < boxes_outside(issue, old overruled)

  spec before = overruled
  overruled.extend(found)
  proof counts_fewer(
    range_list(0, issue.boxes.size),
    box => not overruled.has(box),
    box => not before.has(box),
    found[0],
  )
}

// Text that the editor adds to a story may show that it's a quote after all. Taking text away never
// makes one a headline, since that would split an article that the editor saw whole.
fn find_false_quotes(
  issue: Issue,
  list: WordList,
  decided: [Decision],
  reading: Reading,
) -> List<Size> {
  claim every box in result {
    reading.pieces.any(piece => piece.box == box and piece.headline_doubt is not none)
  }

  if reading.pieces.all(piece => piece.headline_doubt is none) { return [] }

  var as_printed = copy reading.pieces
  printed_drafts = chains.follow(issue, reading.stories, [], edit as_printed)
  found = lost_headlines.find(issue, reading.pieces, printed_drafts, list)
  if found.is_empty() or not decided.any(decision => decision.changes_stories()) { return found }

  // A decision may need the stories that these headlines open. If it's faulty, it's refused later.
  var as_decided = copy reading.pieces
  drafts = follow_as_decided(issue, decided, reading.stories, edit as_decided) catch Refusal(_) {
    return found
  }

  still_lost = lost_headlines.find(issue, as_decided, drafts, list)
  found.filter(box => still_lost.has(box))
}

// Every reading starts from the export, so all that it keeps of those before is what's `known`.
// Three checks can each have the issue read again, in this order:
//
// 1. Cue lines and false bylines are looked for once. Nothing is forgotten.
// 2. Index lines are looked for until there are no more, since putting one back in its text can
//    change the stories that another is judged by. Nothing is forgotten.
// 3. False quotes are looked for last, since that takes whole articles. Each may open a story, so
//    all that 1 and 2 found is forgotten, and it starts over with just the false quotes so far.
//
// A `news` decision has all of this done twice, the first time by `read_marks`.
pub fn read(issue: Issue, list: WordList, marked: Marks, decided: [Decision]) -> Reading {
  claim terminates

  var known = Hindsight {}
  loop {
    decreases boxes_outside(issue, known.false_quotes)

    known = Hindsight { false_quotes: known.false_quotes }
    var reading = read_once(issue, list, marked, known)

    known.cue_lines = cue_lines.find(issue, reading.stories, reading.pieces)
    known.false_bylines = false_bylines.find(reading.stories, reading.pieces)
    if not (known.cue_lines.is_empty() and known.false_bylines.is_empty()) {
      reading = read_once(issue, list, marked, known)
    }

    loop {
      invariant every piece in reading.pieces { is_fresh(issue, piece, known) }
      decreases boxes_outside(issue, known.index_lines)

      index_lines = short_notices.find_unconfirmed(issue, reading.stories, reading.pieces)
      if index_lines.is_empty() { break }
      overrule(issue, edit known.index_lines, index_lines)
      reading = read_once(issue, list, marked, known)
    }

    false_quotes = find_false_quotes(issue, list, decided, reading)
    if false_quotes.is_empty() { return reading }
    overrule(issue, edit known.false_quotes, false_quotes)
  }
}

// What was taken for an advertisement is only known from reading the issue without `news`.
pub fn read_marks(issue: Issue, list: WordList, decided: [Decision]) -> Marks {
  marked = Marks { headlines: marks.headlines_in(issue, decided) }
  if not decided.any(decision => decision.action is :news) { return marked }

  Marks { ..marked, news: marks.news_in(decided, read(issue, list, marked, []).pieces) }
}
