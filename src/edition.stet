// Takes an issue through each step, from its boxes to its articles and the report.
import json { Json }
import ./adverts
import ./article { Article, compose }
import ./captions
import ./chains { Draft }
import ./counting { counts_fewer }
import ./cue_lines
import ./decisions { Decision, Refusal }
import ./drops
import ./export { Issue, PageBox }
import ./false_bylines
import ./furniture
import ./headings
import ./initials
import ./joins
import ./ledger { Fate, Reason }
import ./lost_headlines
import ./marks { Marks }
import ./moves
import ./outcomes
import ./quotes
import ./repeats { body_of, quote_at }
import ./roles { Hindsight }
import ./sheet { Piece, Sheet }
import ./short_notices
import ./stories { Story }
import ./words { WordList }

pub data Unplaced { id: Text, page: Text, reason: Reason, text: Text, picture: Text? }

pub data Edition { paper: Text, date: Text, articles: List<Article>, unplaced: List<Unplaced> }

pub Edition is Json

fn read_page(edit sheet: Sheet, list: WordList, headlines: Set<Size>) -> List<Story> {
  // It brings back no guess that's been overruled, which is why reading the issue again ends.
  claim sheet.pieces.size == old sheet.pieces.size
  claim every at, piece in sheet.pieces {
    piece.box == (old sheet).pieces[at].box
      and piece.has_short_notice == (old sheet).pieces[at].has_short_notice
      and (piece.may_head == (old sheet).pieces[at].may_head or not headlines.has(piece.box))
  }

  initials.restore(edit sheet, list)
  adverts.remove_labels(edit sheet)
  captions.attach(edit sheet)
  adverts.remove_boxes(edit sheet)
  quotes.find(edit sheet, headlines)
  adverts.remove_unframed(edit sheet)
  headings.sort_out(edit sheet)
  gathered = stories.gather(edit sheet)
  news = adverts.remove_stories(edit sheet, gathered)
  adverts.doubt_page_borders(edit sheet)
  news
}

// Whether it's one of the issue's boxes, and makes no guess that's been overruled.
spec fn is_fresh(issue: Issue, piece: Piece, index_lines: Set<Size>, headlines: Set<Size>) -> Bool {
  piece.box < issue.boxes.size
    and not (piece.has_short_notice and index_lines.has(piece.box))
    and not (piece.may_head is not none and headlines.has(piece.box))
}

// Replaces `pieces` with one for each box.
fn read_pages(
  issue: Issue,
  list: WordList,
  marked: Marks,
  headlines: Set<Size>,
  index_lines: Set<Size>,
  known: Hindsight,
  edit pieces: List<Piece>,
) -> List<Story> {
  claim every piece in pieces { is_fresh(issue, piece, index_lines, headlines) }

  var sheets = roles.read_sheets(issue, index_lines, known), all_stories = List<Story>()
  furniture.remove(issue, edit sheets)
  pieces.clear()
  for edit sheet in sheets {
    marked.apply(issue, edit sheet)
    all_stories.append(read_page(edit sheet, list, headlines))
    pieces.extend(sheet.pieces)
  }

  all_stories
}

// Reads the issue again if hindsight shows that a line was misread, and then whenever a short
// notice turns out to be text.
fn read_stories(
  issue: Issue,
  list: WordList,
  marked: Marks,
  headlines: Set<Size>,
  edit pieces: List<Piece>,
) -> List<Story> {
  claim terminates
  claim every piece in pieces {
    piece.box < issue.boxes.size and (piece.may_head is none or not headlines.has(piece.box))
  }

  var index_lines = Set<Size>()
  var all_stories =
    read_pages(issue, list, marked, headlines, index_lines, Hindsight {}, edit pieces)
  known = Hindsight {
    cue_lines: cue_lines.find(issue, all_stories, pieces),
    false_bylines: Set.of(all_stories.flat_map(story => false_bylines.among(story.boxes, pieces))),
  }

  if known != Hindsight {} {
    all_stories = read_pages(issue, list, marked, headlines, index_lines, known, edit pieces)
  }

  loop {
    invariant every piece in pieces { is_fresh(issue, piece, index_lines, headlines) }
    decreases boxes_outside(issue, index_lines)

    found = short_notices.find_unconfirmed(issue, all_stories, pieces)
    if found.is_empty() { return all_stories }
    overrule(issue, edit index_lines, found)
    all_stories = read_pages(issue, list, marked, headlines, index_lines, known, edit pieces)
  }
}

spec fn boxes_outside(issue: Issue, overruled: Set<Size>) -> Int {
  range_list(0, issue.boxes.size).count(box => not overruled.has(box))
}

fn overrule(issue: Issue, edit overruled: Set<Size>, found: [Size]) {
  proved require found.size > 0, found[0] < issue.boxes.size, not overruled.has(found[0])
  claim boxes_outside(issue, overruled) < boxes_outside(issue, old overruled)

  spec before = overruled
  overruled.extend(found)
  proof counts_fewer(
    range_list(0, issue.boxes.size),
    box => not overruled.has(box),
    box => not before.has(box),
    found[0],
  )
}

fn follow_as_decided(
  issue: Issue,
  decided: [Decision],
  printed: [Story],
  edit pieces: [Piece],
) -> List<Draft> {
  moved = moves.carry_out(issue, decided, printed, edit pieces)
  named =
    decided.filter(decision => decision.changes_stories()).flat_map(decision => decision.named())
  short_notices.judge_again(issue, moved, Set.of(named.map(box => pieces[box].leader)), edit pieces)
  drafts = chains.follow(issue, moved, joins.between(issue, decided, moved, pieces), edit pieces)

  // A move or a join may have put what opened a story after another's text.
  for draft in drafts { false_bylines.put_back(draft.boxes, edit pieces) }
  drafts
}

// Text that the editor adds to a story may show that it's a quote after all. Taking text away never
// makes one a headline, since that would split an article that the editor saw whole.
fn find_lost_headlines(
  issue: Issue,
  list: WordList,
  decided: [Decision],
  printed: [Story],
  pieces: [Piece],
) -> List<Size> {
  claim every box in result {
    pieces.any(piece => piece.box == box and piece.may_head is not none)
  }

  if pieces.all(piece => piece.may_head is none) { return [] }

  var as_printed = copy pieces
  found =
    lost_headlines.find(issue, pieces, chains.follow(issue, printed, [], edit as_printed), list)
  if found.is_empty() or not decided.any(decision => decision.changes_stories()) { return found }

  // A decision may need the stories that these headlines open. If it's faulty, it's refused later.
  var as_decided = copy pieces
  drafts = follow_as_decided(issue, decided, printed, edit as_decided) catch Refusal(_) {
    return found
  }

  still_lost = lost_headlines.find(issue, as_decided, drafts, list)
  found.filter(box => still_lost.has(box))
}

// Starts over whenever a pull quote turns out to be a headline. The short notices are then judged
// afresh, since their stories have changed.
fn read_printed(
  issue: Issue,
  list: WordList,
  marked: Marks,
  decided: [Decision],
  edit pieces: List<Piece>,
) -> List<Story> {
  claim terminates

  var headlines = Set<Size>()
  loop {
    decreases boxes_outside(issue, headlines)

    all_stories = read_stories(issue, list, marked, headlines, edit pieces)
    found = find_lost_headlines(issue, list, decided, all_stories, pieces)
    if found.is_empty() { return all_stories }
    overrule(issue, edit headlines, found)
  }
}

// What was taken for an advertisement is only known from reading the issue without `news`.
fn read_marks(issue: Issue, list: WordList, decided: [Decision]) -> Marks {
  marked = Marks { headlines: marks.headlines_in(issue, decided) }
  if not decided.any(decision => decision.action is :news) { return marked }

  var pieces = List<Piece>()
  _ = read_printed(issue, list, marked, [], edit pieces)
  Marks { ..marked, news: marks.news_in(decided, pieces) }
}

fn repeated_quotes(pieces: [Piece], draft: Draft, list: WordList) -> List<Size> {
  // Only a pull quote is removed this way, and only if the text of its own article repeats it.
  claim every box in result {
    draft.boxes.has(box)
      and pieces[box].role is :quote
      and repeats.is_repeated(quote_at(pieces, box, list), body_of(pieces, draft.boxes, list))
  }

  pulled = draft.boxes.filter(box => pieces[box].role is :quote)
  if pulled.is_empty() { return [] }

  story = body_of(pieces, draft.boxes, list)
  pulled.filter(box => repeats.is_repeated(quote_at(pieces, box, list), story))
}

// A draft only lists leaders, and one that's in no draft has been left out.
fn fates_of(pieces: [Piece], drafts: [Draft]) -> List<Fate> {
  claim result.size == pieces.size
  claim every at, fate in result {
    if fate is :in_article(article) {
      article < drafts.size and drafts[article].boxes.has(pieces[at].leader)
    }
  }

  var articles = Map<Size, Size>()
  for article, draft in drafts {
    invariant every box, home in articles { home < drafts.size and drafts[home].boxes.has(box) }

    for box in draft.boxes { articles[box] = article }
  }

  pieces.map(piece => {
    if pieces[piece.leader].left_out is some(reason) { return Fate.reported(reason) }
    :in_article(articles.get(piece.leader) else panic("a box is in a story unless it's left out"))
  })
}

fn unplaced(issue: Issue, at: Size, reason: Reason) -> Unplaced {
  box = issue.boxes[at]
  Unplaced {
    id: box.id,
    page: issue.pages[box.page].label,
    reason,
    text: box.text,
    picture: box.picture,
  }
}

// How many times an edition has a box, in its articles and its report together.
pub spec fn times_listed(edition: Edition, id: Text) -> Int {
  edition.articles.sum(article => article.boxes.count(each => each == id))
    + edition.unplaced.count(entry => entry.id == id)
}

spec fn has_each_box_once(edition: Edition, boxes: [PageBox]) -> Bool {
  every box in boxes { times_listed(edition, box.id) == 1 }
}

fn write_up(issue: Issue, pieces: [Piece], drafts: [Draft], list: WordList) -> Edition {
  require pieces.size == issue.boxes.size, every at, piece in pieces { piece.box == at }
  claim if issue.boxes.all_distinct(box => box.id) { has_each_box_once(result, issue.boxes) }

  // An article only has the boxes of its own draft, and those that are tied to them.
  claim if issue.boxes.all_distinct(box => box.id) {
    every at, article in result.articles {
      every position, piece in pieces {
        if article.boxes.has(issue.boxes[position].id) {
          drafts[at].boxes.has(pieces[piece.leader].leader)
        }
      }
    }
  }

  // An article that has a photograph has all that's tied to it, and no other article has any of it.
  claim if issue.boxes.all_distinct(box => box.id) {
    every a, first in pieces {
      every b, second in pieces {
        if first.leader == second.leader {
          every article in result.articles {
            article.boxes.has(issue.boxes[a].id) == article.boxes.has(issue.boxes[b].id)
          }
        }
      }
    }
  }

  var ranks = List.filled(pieces.size, 0)
  for draft in drafts {
    for rank, box in draft.boxes { ranks[box] = rank }
  }

  settled = ledger.settle(pieces.map(piece => piece.leader), fates_of(pieces, drafts), drafts.size)
  var articles = List<Article>()
  for at, boxes in settled.articles {
    invariant if issue.boxes.all_distinct(box => box.id) {
      every position, box in issue.boxes {
        articles.sum(article => article.boxes.count(each => each == box.id))
          == settled.articles[..at].sum(done => done.count(each => each == position))
      }
    }

    invariant articles.size == at
    invariant if issue.boxes.all_distinct(box => box.id) {
      every done, article in articles {
        every position, box in issue.boxes {
          article.boxes.has(box.id) == settled.articles[done].has(position)
        }
      }
    }

    articles.push(write_article(issue, pieces, boxes, ranks, drafts[at], list))
  }

  Edition {
    paper: issue.paper,
    date: issue.date,
    articles,
    unplaced: list_unplaced(issue, settled.report),
  }
}

// `ranks` has each leader's position in its draft.
fn write_article(
  issue: Issue,
  pieces: [Piece],
  boxes: [Size],
  ranks: [Int],
  draft: Draft,
  list: WordList,
) -> Article {
  proved require pieces.size == issue.boxes.size, every at, piece in pieces { piece.box == at }
  proved require every box in boxes { box < pieces.size }
  claim if issue.boxes.all_distinct(box => box.id) {
    every position, box in issue.boxes {
      result.boxes.count(each => each == box.id) == boxes.count(each => each == position)
    }
  }

  // A box is read where its leader is.
  in_order = boxes.sorted_by(box => ranks[pieces[box].leader])
  article = compose(issue, in_order.map(box => pieces[box]), draft, list)
  prove article.boxes == in_order.map(box => issue.boxes[box].id)
  prove every position, box in issue.boxes {
    if issue.boxes.all_distinct(each => each.id) {
      article.boxes.count(each => each == box.id) == in_order.count(each => each == position)
    }
  }

  article
}

fn list_unplaced(issue: Issue, report: [(Size, Reason)]) -> List<Unplaced> {
  proved require every entry in report { entry.0 < issue.boxes.size }
  claim if issue.boxes.all_distinct(box => box.id) {
    every position, box in issue.boxes {
      result.count(entry => entry.id == box.id) == report.count(entry => entry.0 == position)
    }
  }

  report.map(((box, reason)) => unplaced(issue, box, reason))
}

// Returns the drafts that become articles, less the quotes that they repeat.
fn choose_drafts(
  issue: Issue,
  list: WordList,
  decided: [Decision],
  edit pieces: List<Piece>,
) -> List<Draft> {
  marked = read_marks(issue, list, decided)
  printed = read_printed(issue, list, marked, decided, edit pieces)
  followed = follow_as_decided(issue, decided, printed, edit pieces)
  var drafts = List<Draft>()
  for draft in drops.carry_out(issue, decided, followed, edit pieces) {
    if draft.has_content(pieces) {
      for box in repeated_quotes(pieces, draft, list) { pieces[box].left_out = :repeated_quote }
      drafts.push(draft)
    } else {
      for box in draft.boxes { pieces[box].left_out = :no_story }
    }
  }

  outcomes.check(issue, decided, marked, followed, drafts, pieces)
  drafts
}

// `file` has the editor's decisions. It fails if they can't all be carried out.
pub fn assemble(exported: Issue, list: WordList, file: Str? = none) -> Edition {
  // Every box of the export is listed by one article or as unplaced, and only once.
  claim if succeeds and exported.boxes.all_distinct(box => box.id) {
    has_each_box_once(result, exported.boxes)
  }

  claim terminates

  issue = Issue { ..exported, boxes: export.in_page_order(exported.boxes) }
  decided: List<Decision> = if file is some(text) { decisions.read(text, issue) } else { [] }
  var pieces = List<Piece>()
  drafts = choose_drafts(issue, list, decided, edit pieces)
  var edition = write_up(issue, pieces, drafts, list)

  // The editor looks the reported boxes up in the export, so they keep its order.
  var positions = Map<Text, Size>()
  for at, box in exported.boxes { positions[box.id] = at }
  edition.unplaced.sort_by(entry => positions.get(entry.id) else panic("each id is a box's"))
  edition
}
