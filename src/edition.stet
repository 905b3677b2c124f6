// Takes an issue through each step, from its boxes to its articles and the report.
import json { Json }
import ./adverts
import ./article { Article, compose }
import ./captions
import ./chains { Draft }
import ./export { Issue }
import ./furniture
import ./headings
import ./initials
import ./ledger { Fate, Reason }
import ./lost_headlines
import ./quotes
import ./repeats { Quote }
import ./roles
import ./sheet { Piece, Sheet }
import ./short_notices
import ./stories { Story }
import ./wording { Paragraph }
import ./words { WordList }

pub data Unplaced { id: Text, page: Text, reason: Reason, text: Text, picture: Text? }

pub data Edition { paper: Text, date: Text, articles: List<Article>, unplaced: List<Unplaced> }

pub Edition is Json

fn read_page(edit sheet: Sheet, list: WordList, headlines: Set<Size>) -> List<Story> {
  initials.restore(edit sheet, list)
  adverts.remove_labels(edit sheet)
  captions.attach(edit sheet)
  adverts.remove_boxes(edit sheet)
  quotes.find(edit sheet, headlines)
  adverts.remove_unframed(edit sheet)
  headings.sort_out(edit sheet)
  gathered = stories.gather(edit sheet)
  adverts.remove_stories(edit sheet, gathered)
}

// Replaces `pieces` with one for each box. It reads the issue again whenever a short notice turns
// out to be text, which none does twice.
fn read_stories(
  issue: Issue,
  list: WordList,
  headlines: Set<Size>,
  edit pieces: List<Piece>,
) -> List<Story> {
  var index_lines = Set<Size>()
  loop {
    var sheets = roles.read_sheets(issue, index_lines), all_stories = List<Story>()
    furniture.remove(issue, edit sheets)
    pieces.clear()
    for edit sheet in sheets {
      all_stories.append(read_page(edit sheet, list, headlines))
      pieces.extend(sheet.pieces)
    }

    found = short_notices.find_unconfirmed(issue, all_stories, pieces)
    if found.is_empty() { return all_stories }
    index_lines.extend(found)
  }
}

// Starts over whenever a pull quote turns out to be a headline, which none does twice. The short
// notices are then judged afresh, since their stories have changed.
fn read_drafts(issue: Issue, list: WordList, edit pieces: List<Piece>) -> List<Draft> {
  var headlines = Set<Size>()
  loop {
    all_stories = read_stories(issue, list, headlines, edit pieces)
    drafts = chains.follow(issue, all_stories, edit pieces)
    found = lost_headlines.find(issue, pieces, drafts, list)
    if found.is_empty() { return drafts }
    headlines.extend(found)
  }
}

fn has_content(pieces: [Piece], boxes: [Size]) -> Bool {
  boxes.any(box => pieces[box].role is :body | :photograph)
}

fn body_of(pieces: [Piece], draft: Draft, list: WordList) -> List<Paragraph> {
  texts = draft.boxes.filter(box => pieces[box].role is :body).map(box => pieces[box].text)
  wording.paragraphs_of(texts, list)
}

fn repeated_quotes(pieces: [Piece], draft: Draft, list: WordList) -> List<Size> {
  // Only a pull quote is removed this way, and only if the text of its own article repeats it.
  claim every box in result {
    draft.boxes.has(box)
      and pieces[box].role is :quote
      and repeats.is_repeated(Quote(pieces[box].text, list), body_of(pieces, draft, list))
  }

  pulled = draft.boxes.filter(box => pieces[box].role is :quote)
  if pulled.is_empty() { return [] }

  story = body_of(pieces, draft, list)
  pulled.filter(box => repeats.is_repeated(Quote(pieces[box].text, list), story))
}

// A draft only lists leaders, and one that's in no draft has been left out.
fn fates_of(pieces: [Piece], drafts: [Draft]) -> List<Fate> {
  var articles = Map<Size, Size>()
  for article, draft in drafts {
    for box in draft.boxes { articles[box] = article }
  }

  pieces.map(piece => {
    if pieces[piece.leader].left_out is some(reason) { return Fate.reported(reason) }
    :in_article(articles.get(piece.leader) else panic("a box is in a story unless it's left out"))
  })
}

fn unplaced(issue: Issue, at: Size, reason: Reason) -> Unplaced {
  box = issue.boxes[at]
  Unplaced {
    id: box.id,
    page: issue.pages[box.page].label,
    reason,
    text: box.text,
    picture: box.picture,
  }
}

fn assemble_in_order(issue: Issue, list: WordList) -> Edition {
  var pieces = List<Piece>(), drafts = List<Draft>()
  for draft in read_drafts(issue, list, edit pieces) {
    if has_content(pieces, draft.boxes) {
      for box in repeated_quotes(pieces, draft, list) { pieces[box].left_out = :repeated_quote }
      drafts.push(draft)
    } else {
      for box in draft.boxes { pieces[box].left_out = :no_story }
    }
  }

  var ranks = List.filled(pieces.size, 0)
  for draft in drafts {
    for rank, box in draft.boxes { ranks[box] = rank }
  }

  settled = ledger.settle(pieces.map(piece => piece.leader), fates_of(pieces, drafts), drafts.size)
  Edition {
    paper: issue.paper,
    date: issue.date,
    articles: List.filled_by(drafts.size, at => {
      in_order =
        settled.articles[at].sorted_by(box => ranks[pieces[box].leader]).map(box => pieces[box])
      compose(issue, in_order, drafts[at], list)
    }),
    unplaced: settled.report.map(((box, reason)) => unplaced(issue, box, reason)),
  }
}

pub fn assemble(issue: Issue, list: WordList) -> Edition {
  var edition = assemble_in_order(Issue { ..issue, boxes: export.in_page_order(issue.boxes) }, list)

  // The editor looks the reported boxes up in the export, so they keep its order.
  var positions = Map<Text, Size>()
  for at, box in issue.boxes { positions[box.id] = at }
  edition.unplaced.sort_by(entry => positions.get(entry.id) else panic("each id is a box's"))
  edition
}
