// Reads an issue's boxes into stories, as many times as it takes.
import ./adverts
import ./captions
import ./chains
import ./counting { counts_fewer }
import ./cue_lines
import ./decisions { Decision, Refusal }
import ./drafting { follow_as_decided }
import ./export { Issue }
import ./false_bylines
import ./furniture
import ./headings
import ./initials
import ./lost_headlines
import ./marks { Marks }
import ./quotes
import ./roles { Hindsight }
import ./sheet { Piece, Sheet }
import ./short_notices
import ./stories { Story }
import ./words { WordList }

fn read_page(edit sheet: Sheet, list: WordList, headlines: Set<Size>) -> List<Story> {
  // It brings back no guess that's been overruled, which is why reading the issue again ends.
  claim sheet.pieces.size == old sheet.pieces.size
  claim every at, piece in sheet.pieces {
    piece.box == (old sheet).pieces[at].box
      and piece.has_short_notice == (old sheet).pieces[at].has_short_notice
      and (piece.may_head == (old sheet).pieces[at].may_head or not headlines.has(piece.box))
  }

  initials.restore(edit sheet, list)
  adverts.remove_labels(edit sheet)
  captions.attach(edit sheet)
  adverts.remove_boxes(edit sheet)
  quotes.find(edit sheet, headlines)
  adverts.remove_unframed(edit sheet)
  headings.sort_out(edit sheet)
  gathered = stories.gather(edit sheet)
  news = adverts.remove_stories(edit sheet, gathered)
  adverts.doubt_page_borders(edit sheet)
  news
}

// Whether it's one of the issue's boxes, and makes no guess that's been overruled.
spec fn is_fresh(issue: Issue, piece: Piece, index_lines: Set<Size>, headlines: Set<Size>) -> Bool {
  piece.box < issue.boxes.size
    and not (piece.has_short_notice and index_lines.has(piece.box))
    and not (piece.may_head is not none and headlines.has(piece.box))
}

// Replaces `pieces` with one for each box.
fn read_pages(
  issue: Issue,
  list: WordList,
  marked: Marks,
  headlines: Set<Size>,
  index_lines: Set<Size>,
  known: Hindsight,
  edit pieces: List<Piece>,
) -> List<Story> {
  claim every piece in pieces { is_fresh(issue, piece, index_lines, headlines) }

  var sheets = roles.read_sheets(issue, index_lines, known), all_stories = List<Story>()
  furniture.remove(issue, edit sheets)
  pieces.clear()
  for edit sheet in sheets {
    marked.apply(issue, edit sheet)
    all_stories.append(read_page(edit sheet, list, headlines))
    pieces.extend(sheet.pieces)
  }

  all_stories
}

// Reads the issue again if hindsight shows that a line was misread, and then whenever a short
// notice turns out to be text.
fn read_stories(
  issue: Issue,
  list: WordList,
  marked: Marks,
  headlines: Set<Size>,
  edit pieces: List<Piece>,
) -> List<Story> {
  claim terminates
  claim every piece in pieces {
    piece.box < issue.boxes.size and (piece.may_head is none or not headlines.has(piece.box))
  }

  var index_lines = Set<Size>()
  var all_stories =
    read_pages(issue, list, marked, headlines, index_lines, Hindsight {}, edit pieces)
  known = Hindsight {
    cue_lines: cue_lines.find(issue, all_stories, pieces),
    false_bylines: Set.of(all_stories.flat_map(story => false_bylines.among(story.boxes, pieces))),
  }

  if known != Hindsight {} {
    all_stories = read_pages(issue, list, marked, headlines, index_lines, known, edit pieces)
  }

  loop {
    invariant every piece in pieces { is_fresh(issue, piece, index_lines, headlines) }
    decreases boxes_outside(issue, index_lines)

    found = short_notices.find_unconfirmed(issue, all_stories, pieces)
    if found.is_empty() { return all_stories }
    overrule(issue, edit index_lines, found)
    all_stories = read_pages(issue, list, marked, headlines, index_lines, known, edit pieces)
  }
}

spec fn boxes_outside(issue: Issue, overruled: Set<Size>) -> Int {
  range_list(0, issue.boxes.size).count(box => not overruled.has(box))
}

fn overrule(issue: Issue, edit overruled: Set<Size>, found: [Size]) {
  proved require found.size > 0, found[0] < issue.boxes.size, not overruled.has(found[0])
  claim boxes_outside(issue, overruled) < boxes_outside(issue, old overruled)

  spec before = overruled
  overruled.extend(found)
  proof counts_fewer(
    range_list(0, issue.boxes.size),
    box => not overruled.has(box),
    box => not before.has(box),
    found[0],
  )
}

// Text that the editor adds to a story may show that it's a quote after all. Taking text away never
// makes one a headline, since that would split an article that the editor saw whole.
fn find_lost_headlines(
  issue: Issue,
  list: WordList,
  decided: [Decision],
  printed: [Story],
  pieces: [Piece],
) -> List<Size> {
  claim every box in result {
    pieces.any(piece => piece.box == box and piece.may_head is not none)
  }

  if pieces.all(piece => piece.may_head is none) { return [] }

  var as_printed = copy pieces
  found =
    lost_headlines.find(issue, pieces, chains.follow(issue, printed, [], edit as_printed), list)
  if found.is_empty() or not decided.any(decision => decision.changes_stories()) { return found }

  // A decision may need the stories that these headlines open. If it's faulty, it's refused later.
  var as_decided = copy pieces
  drafts = follow_as_decided(issue, decided, printed, edit as_decided) catch Refusal(_) {
    return found
  }

  still_lost = lost_headlines.find(issue, as_decided, drafts, list)
  found.filter(box => still_lost.has(box))
}

// Starts over whenever a pull quote turns out to be a headline. The short notices are then judged
// afresh, since their stories have changed.
pub fn read_printed(
  issue: Issue,
  list: WordList,
  marked: Marks,
  decided: [Decision],
  edit pieces: List<Piece>,
) -> List<Story> {
  claim terminates

  var headlines = Set<Size>()
  loop {
    decreases boxes_outside(issue, headlines)

    all_stories = read_stories(issue, list, marked, headlines, edit pieces)
    found = find_lost_headlines(issue, list, decided, all_stories, pieces)
    if found.is_empty() { return all_stories }
    overrule(issue, edit headlines, found)
  }
}

// What was taken for an advertisement is only known from reading the issue without `news`.
pub fn read_marks(issue: Issue, list: WordList, decided: [Decision]) -> Marks {
  marked = Marks { headlines: marks.headlines_in(issue, decided) }
  if not decided.any(decision => decision.action is :news) { return marked }

  var pieces = List<Piece>()
  _ = read_printed(issue, list, marked, [], edit pieces)
  Marks { ..marked, news: marks.news_in(decided, pieces) }
}
