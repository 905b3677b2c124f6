// Writes up an issue's edition: its articles, and the boxes that are in none.
import json { Json }
import ./article { Article, compose }
import ./chains { Draft }
import ./decisions { Decision }
import ./drafting
import ./export { Issue, PageBox }
import ./ledger { Fate, Reason }
import ./readings
import ./sheet { Piece }
import ./words { WordList }

pub data Unplaced { id: Text, page: Text, reason: Reason, text: Text, picture: Text? }

pub data Edition { paper: Text, date: Text, articles: List<Article>, unplaced: List<Unplaced> }

pub Edition is Json

// A draft only lists leaders, and one that's in no draft has been left out.
fn fates_of(pieces: [Piece], drafts: [Draft]) -> List<Fate> {
  claim result.size == pieces.size
  claim every at, fate in result {
    if fate is :in_article(article) {
      article < drafts.size and drafts[article].boxes.has(pieces[at].leader)
    }
  }

  var articles = Map<Size, Size>()
  for article, draft in drafts {
    invariant every box, home in articles { home < drafts.size and drafts[home].boxes.has(box) }

    for box in draft.boxes { articles[box] = article }
  }

  pieces.map(piece => {
    if pieces[piece.leader].left_out is some(reason) { return Fate.reported(reason) }
    :in_article(articles.get(piece.leader) else panic("a box is in a story unless it's left out"))
  })
}

fn unplaced(issue: Issue, at: Size, reason: Reason) -> Unplaced {
  box = issue.boxes[at]
  Unplaced {
    id: box.id,
    page: issue.pages[box.page].label,
    reason,
    text: box.text,
    picture: box.picture,
  }
}

// How many times an edition has a box, in its articles and its report together.
pub spec fn times_listed(edition: Edition, id: Text) -> Int {
  edition.articles.sum(article => article.boxes.count(each => each == id))
    + edition.unplaced.count(entry => entry.id == id)
}

spec fn has_each_box_once(edition: Edition, boxes: [PageBox]) -> Bool {
  every box in boxes { times_listed(edition, box.id) == 1 }
}

fn write_up(issue: Issue, pieces: [Piece], drafts: [Draft], list: WordList) -> Edition {
  require pieces.size == issue.boxes.size, every at, piece in pieces { piece.box == at }
  claim if issue.boxes.all_distinct(box => box.id) { has_each_box_once(result, issue.boxes) }

  // An article only has the boxes of its own draft, and those that are tied to them.
  claim if issue.boxes.all_distinct(box => box.id) {
    every at, article in result.articles {
      every position, piece in pieces {
        if article.boxes.has(issue.boxes[position].id) {
          drafts[at].boxes.has(pieces[piece.leader].leader)
        }
      }
    }
  }

  // An article that has a photograph has all that's tied to it, and no other article has any of it.
  claim if issue.boxes.all_distinct(box => box.id) {
    every a, first in pieces {
      every b, second in pieces {
        if first.leader == second.leader {
          every article in result.articles {
            article.boxes.has(issue.boxes[a].id) == article.boxes.has(issue.boxes[b].id)
          }
        }
      }
    }
  }

  var ranks = List.filled(pieces.size, 0)
  for draft in drafts {
    for rank, box in draft.boxes { ranks[box] = rank }
  }

  settled = ledger.settle(pieces.map(piece => piece.leader), fates_of(pieces, drafts), drafts.size)
  var articles = List<Article>()
  for at, boxes in settled.articles {
    invariant if issue.boxes.all_distinct(box => box.id) {
      every position, box in issue.boxes {
        articles.sum(article => article.boxes.count(each => each == box.id))
          == settled.articles[..at].sum(done => done.count(each => each == position))
      }
    }

    invariant articles.size == at
    invariant if issue.boxes.all_distinct(box => box.id) {
      every done, article in articles {
        every position, box in issue.boxes {
          article.boxes.has(box.id) == settled.articles[done].has(position)
        }
      }
    }

    articles.push(write_article(issue, pieces, boxes, ranks, drafts[at], list))
  }

  Edition {
    paper: issue.paper,
    date: issue.date,
    articles,
    unplaced: list_unplaced(issue, settled.report),
  }
}

// `ranks` has each leader's position in its draft.
fn write_article(
  issue: Issue,
  pieces: [Piece],
  boxes: [Size],
  ranks: [Int],
  draft: Draft,
  list: WordList,
) -> Article {
  proved require pieces.size == issue.boxes.size, every at, piece in pieces { piece.box == at }
  proved require every box in boxes { box < pieces.size }
  claim if issue.boxes.all_distinct(box => box.id) {
    every position, box in issue.boxes {
      result.boxes.count(each => each == box.id) == boxes.count(each => each == position)
    }
  }

  // A box is read where its leader is.
  in_order = boxes.sorted_by(box => ranks[pieces[box].leader])
  article = compose(issue, in_order.map(box => pieces[box]), draft, list)
  prove article.boxes == in_order.map(box => issue.boxes[box].id)
  prove every position, box in issue.boxes {
    if issue.boxes.all_distinct(each => each.id) {
      article.boxes.count(each => each == box.id) == in_order.count(each => each == position)
    }
  }

  article
}

fn list_unplaced(issue: Issue, report: [(Size, Reason)]) -> List<Unplaced> {
  proved require every entry in report { entry.0 < issue.boxes.size }
  claim if issue.boxes.all_distinct(box => box.id) {
    every position, box in issue.boxes {
      result.count(entry => entry.id == box.id) == report.count(entry => entry.0 == position)
    }
  }

  report.map(((box, reason)) => unplaced(issue, box, reason))
}

// `file` has the editor's decisions. It fails if they can't all be carried out.
pub fn assemble(exported: Issue, list: WordList, file: Str? = none) -> Edition {
  // Every box of the export is listed by one article or as unplaced, and only once.
  claim if succeeds and exported.boxes.all_distinct(box => box.id) {
    has_each_box_once(result, exported.boxes)
  }

  claim terminates

  issue = Issue { ..exported, boxes: export.in_page_order(exported.boxes) }
  decided: List<Decision> = if file is some(text) { decisions.read(text, issue) } else { [] }
  marked = readings.read_marks(issue, list, decided)
  var reading = readings.read(issue, list, marked, decided)
  drafts = drafting.choose(issue, list, decided, marked, reading.stories, edit reading.pieces)
  var edition = write_up(issue, reading.pieces, drafts, list)

  // The editor looks the reported boxes up in the export, so they keep its order.
  var positions = Map<Text, Size>()
  for at, box in exported.boxes { positions[box.id] = at }
  edition.unplaced.sort_by(entry => positions.get(entry.id) else panic("each id is a box's"))
  edition
}
