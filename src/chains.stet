// Follows each story from page to page.
import ./export { Issue, page_key }
import ./jumps { Arrival, Departure }
import ./ledger { Reason }
import ./notices { Notice }
import ./prose
import ./sheet { Onward, Piece }
import ./stories { Story }
import ./ties { Break, Join, Link, Start, Ties }

// An article's stories and their boxes, in reading order. `unconfirmed` has the stories that
// resume it under its cue, but with no continued-from notice.
pub data Draft {
  stories: List<Size>,
  boxes: List<Size>,
  broken_off: Break?,
  last_notice: Size?,  // the box that prints the notice that it's broken off at
  unconfirmed: List<Story>,
}

// Whether there's enough for an article.
pub fn Draft.has_content(self, pieces: [Piece]) -> Bool {
  @boxes.any(box => pieces[box].role is :body | :photograph)
}

fn from_notices_in(story: Story, pieces: [Piece]) -> List<Notice> {
  claim every box in story.boxes {
    if pieces[box].continued_from is some(each) { result.has(each) }
  }

  claim every each in result {
    any box in story.boxes { pieces[box].continued_from == each }
  }

  var found = List<Notice>()
  for box in story.boxes {
    if pieces[box].continued_from is some(each) { _ = found.push_unique(each) }
  }

  found
}

pub fn headline_of(story: Story, pieces: [Piece]) -> Text {
  story.boxes
    .filter_map(box => {
      piece = pieces[box]
      if piece.role is :kicker | :headline | :deck { piece.text } else { piece.published_as }
    })
    .join(" ")
}

// The cue in a headline such as "BRIDGE: Council is split". The colon of "7:30" marks none.
fn label_of(headline: Str) -> List<Text>? {
  (label, some(rest)) = headline.cut(':') else return none
  if [label.bytes.last(), rest.bytes.first()].all(side => side is some(c) and c.is_digit()) {
    return none
  }

  prose.key_words(label)
}

// It leaves from the page that prints the notice, even if the editor has placed that caption's
// picture in a story on another.
pub fn departure_of(issue: Issue, onward: Onward, headline: [Text]) -> Departure {
  page = issue.key_of_page(issue.boxes[onward.box].page)
  Departure { page, to_page: onward.notice.page, cue: onward.notice.cue, headline }
}

fn departures_in(issue: Issue, story: Story, pieces: [Piece]) -> List<Departure> {
  // There's one for each different notice that the story prints, with that notice's page and cue.
  claim every box in story.boxes {
    if pieces[box].continues_on is some(onward) {
      result.any(end => end.to_page == onward.notice.page and end.cue == onward.notice.cue)
    }
  }

  claim every end in result {
    any box in story.boxes {
      pieces[box].continues_on is some(onward)
        and end.to_page == onward.notice.page
        and end.cue == onward.notice.cue
    }
  }

  headline = prose.key_words(headline_of(story, pieces))
  var found = List<Departure>()
  for box in story.boxes {
    onward = pieces[box].continues_on else continue
    _ = found.push_unique(departure_of(issue, onward, headline))
  }

  found
}

fn arrivals_in(issue: Issue, story: Story, pieces: [Piece]) -> List<Arrival> {
  // It's on the story's own page, and never hides where the story says that it's from.
  claim every end in result { end.page == page_key(issue.pages[story.page].label) }
  claim every box in story.boxes {
    if pieces[box].continued_from is some(notice) {
      result.any(end => end.from_page == notice.page)
        and result.all(end => end.from_page is not none)
    }
  }

  page = issue.key_of_page(story.page)
  title = headline_of(story, pieces)
  headline = prose.key_words(title)
  printed = from_notices_in(story, pieces)

  // With a byline, or on the editor's word, it's a story of its own that happens to have that
  // headline.
  is_own_story =
    story.opens_article(pieces) or story.boxes.any(box => pieces[box].byline is not none)
  if printed.is_empty() and not is_own_story {
    return [Arrival { page, from_page: none, cue: label_of(title) else headline, headline }]
  }

  printed.map(notice => {
    cue = if notice.cue.is_empty() { label_of(title) else [] } else { copy notice.cue }
    Arrival { page, from_page: notice.page, cue, headline }
  })
}

// Whether it's printed, but is in no story. Its notices can't be followed, but they still compete.
fn is_stray(piece: Piece) -> Bool { piece.left_out is some(reason) and reason is not :off_page }

fn stray_departures(issue: Issue, pieces: [Piece]) -> List<Departure> {
  pieces.filter_map(piece => {
    if not is_stray(piece) { return none }
    departure_of(issue, try piece.continues_on, [])
  })
}

pub fn stray_arrivals(issue: Issue, pieces: [Piece]) -> List<Arrival> {
  pieces.filter_map(piece => {
    if not is_stray(piece) { return none }
    notice = try piece.continued_from
    page = issue.key_of_page(issue.boxes[piece.box].page)
    Arrival { page, from_page: notice.page, cue: notice.cue, headline: [] }
  })
}

fn departures_of(issue: Issue, stories: [Story], pieces: [Piece]) -> List<Link<Departure>> {
  claim ties.has_true_flags(result)

  // A notice isn't followed if it also fits a continuation that's in no story.
  claim every link in result {
    every rival in stray_arrivals(issue, pieces) {
      not (link.is_alone and jumps.fits(link.end, rival))
    }
  }

  rivals = stray_arrivals(issue, pieces)
  ties.links_of(stories.map(story => departures_in(issue, story, pieces))).map(link => Link {
    ..link,
    is_alone: link.is_alone and not rivals.any(rival => jumps.fits(link.end, rival)),
  })
}

pub fn arrivals_of(issue: Issue, stories: [Story], pieces: [Piece]) -> List<Link<Arrival>> {
  claim ties.has_true_flags(result)

  // Nor is a continuation joined if a notice that's in no story fits it.
  claim every link in result {
    every rival in stray_departures(issue, pieces) {
      not (link.is_alone and jumps.fits(rival, link.end))
    }
  }

  rivals = stray_departures(issue, pieces)
  ties.links_of(stories.map(story => arrivals_in(issue, story, pieces))).map(link => Link {
    ..link,
    is_alone: link.is_alone and not rivals.any(rival => jumps.fits(rival, link.end)),
  })
}

// The editor may have joined two stories that don't even share a cue.
fn has_only_cue(issue: Issue, story: Story, next: Story, pieces: [Piece]) -> Bool {
  arrivals_in(issue, next, pieces).any(arrival => {
    arrival.from_page is none
      and departures_in(issue, story, pieces).any(departure => jumps.fits(departure, arrival))
  })
}

fn notice_at(issue: Issue, story: Story, pieces: [Piece], broken_off: Break?) -> Size? {
  gap = try broken_off
  printed = story.boxes.filter_map(box => pieces[box].continues_on)
  printed.first_where(onward => issue.page_label(onward.notice.page) == gap.page)?.box
}

spec fn is_whole(stories: [Story], all_ties: [Ties], draft: Draft) -> Bool {
  all_ties.size == stories.size
    and ties.is_chain(all_ties, draft.stories)
    and all_ties[draft.stories[draft.stories.size - 1]].next is none
    and draft.broken_off == all_ties[draft.stories[draft.stories.size - 1]].broken_off
    and draft.boxes == draft.stories.flat_map(story => stories[story].boxes)
}

spec fn are_apart(drafts: [Draft]) -> Bool {
  every a, one in drafts {
    every b, other in drafts {
      every i, story in one.stories {
        every j, same in other.stories {
          if story == same { a == b and i == j }
        }
      }
    }
  }
}

fn drafts_of(issue: Issue, stories: [Story], pieces: [Piece], all_ties: [Ties]) -> List<Draft> {
  proved require all_ties.size == stories.size, ties.never_merge(all_ties)
  claim every draft in result { is_whole(stories, all_ties, draft) }
  claim are_apart(result)

  var drafts = List<Draft>()
  for first in 0..stories.size {
    invariant every draft in drafts {
      is_whole(stories, all_ties, draft) and draft.stories[0] < first
    }

    invariant drafts.all_distinct(draft => draft.stories[0])

    if all_ties[first].is_continuation { continue }
    chain = ties.chain_from(all_ties, first)
    last = chain[chain.size - 1]
    drafts.push(Draft {
      stories: chain,
      boxes: chain.flat_map(story => stories[story].boxes),
      broken_off: all_ties[last].broken_off,
      last_notice: notice_at(issue, stories[last], pieces, all_ties[last].broken_off),
      unconfirmed: List
        .filled_by(chain.size - 1, at => at + 1)
        .filter(at => has_only_cue(issue, stories[chain[at - 1]], stories[chain[at]], pieces))
        .map(at => stories[chain[at]]),
    })
  }

  prove every a, one in drafts {
    every b, other in drafts {
      every i, story in one.stories {
        every j, same in other.stories {
          if story == same { a == b and i == j }
        }
      }
    }
  } by {
    ties.chains_never_meet(all_ties, one.stories, other.stories, i, j)
  }

  drafts
}

pub fn ties_of(issue: Issue, stories: [Story], joins: [Join], pieces: [Piece]) -> List<Ties> {
  proved require ties.are_one_to_one(joins, stories.size)

  leaving = departures_of(issue, stories, pieces)
  found = ties.find(issue, stories.size, leaving, arrivals_of(issue, stories, pieces))
  starts = stories.map(story => Start {
    page: issue.pages[story.page].label,
    has_notice: story.boxes.any(box => pieces[box].continued_from is not none),
    opens_article: story.opens_article(pieces),
  })

  ties.overrule(found, starts, joins)
}

// Returns a draft for each story that isn't a continuation, and leaves out the continuations that
// none of them leads to.
pub fn follow(issue: Issue, stories: [Story], joins: [Join], edit pieces: [Piece]) -> List<Draft> {
  proved require ties.are_one_to_one(joins, stories.size)

  // A draft has its stories' boxes and no others. Each story after its first was joined to the one
  // before by the editor, or else is the only candidate for its notice, among all of the stories.
  claim every draft in result {
    draft.boxes == draft.stories.flat_map(story => stories[story].boxes)
      and every at in 1..draft.stories.size {
        joins.any(join => join.story == draft.stories[at - 1] and join.next == draft.stories[at])
          or ties.is_only_candidate(
            departures_of(issue, stories, old pieces),
            arrivals_of(issue, stories, old pieces),
            draft.stories[at - 1],
            draft.stories[at],
          )
      }
  }

  // A draft follows each of the editor's joins that it comes to.
  claim every draft in result {
    every at, story in draft.stories {
      every join in joins {
        if join.story == story {
          at + 1 < draft.stories.size and draft.stories[at + 1] == join.next
        }
      }
    }
  }

  // It never stops short of an only candidate, unless the editor has joined that to another story
  // or made it an article. It's marked if it stops at a notice.
  claim every draft in result {
    draft.stories.last() is some(last)
      and every next in 0..stories.size {
        joins.any(join => join.next == next)
          or stories[next].opens_article(old pieces)
          or not ties.is_only_candidate(
            departures_of(issue, stories, old pieces),
            arrivals_of(issue, stories, old pieces),
            last,
            next,
          )
      }
      and every link in departures_of(issue, stories, old pieces) {
        if link.story == last { draft.broken_off is not none }
      }
  }

  // No story is in two drafts, or twice in one.
  claim are_apart(result)

  all_ties = ties_of(issue, stories, joins, pieces)
  drafts = drafts_of(issue, stories, pieces, all_ties)

  var is_reached = List.filled(stories.size, false)
  for draft in drafts {
    for later in draft.stories[1..] {
      is_reached[later] = true
      for box in stories[later].boxes {
        if pieces[box].role is :kicker | :headline | :deck { pieces[box].role = :jump_headline }
      }
    }
  }

  for at, story in stories {
    if not all_ties[at].is_continuation or is_reached[at] { continue }
    reason: Reason = if all_ties[at].is_contested {
      :ambiguous_continuation
    } else {
      :stray_continuation
    }

    for box in story.boxes { pieces[box].left_out = reason }
  }

  drafts
}
