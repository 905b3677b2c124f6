// Follows each story from page to page.
import ./export { Issue, page_key }
import ./jumps { Arrival, Departure, Join }
import ./ledger { Reason }
import ./notices { Notice }
import ./prose
import ./sheet { Piece }
import ./stories { Story }

// A continued-on notice that couldn't be followed.
pub data Break { page: Text, is_ambiguous: Bool }

// An article's boxes in reading order. `unconfirmed` has the pages where it resumes under its cue,
// but with no continued-from notice.
pub data Draft { boxes: List<Size>, broken_off: Break?, unconfirmed: List<Text> }

// A story with two different notices of one kind still competes for both, but isn't joined by
// either.
pub data Link<T> { story: Size, end: T, is_alone: Bool }

fn notices_of(story: Story, pieces: [Piece], notice: fn(Piece) -> Notice?) -> List<Notice> {
  var found = List<Notice>()
  for box in story.boxes {
    if notice(pieces[box]) is some(each) { _ = found.push_unique(each) }
  }

  found
}

pub fn headline_of(story: Story, pieces: [Piece]) -> Text {
  story.boxes
    .filter(box => pieces[box].role is :kicker | :headline | :deck)
    .map(box => pieces[box].text)
    .join(" ")
}

// The cue in a headline such as "BRIDGE: Council is split".
fn label_of(headline: Str) -> List<Text>? {
  (label, some(_)) = headline.cut(':') else return none
  prose.key_words(label)
}

fn departures_of(issue: Issue, stories: [Story], pieces: [Piece]) -> List<Link<Departure>> {
  var links = List<Link<Departure>>()
  for at, story in stories {
    page = page_key(issue.pages[story.page].label)
    headline = prose.key_words(headline_of(story, pieces))
    printed = notices_of(story, pieces, piece => piece.continues_on)
    for notice in printed {
      end = Departure { page, to_page: notice.page, cue: notice.cue, headline }
      links.push(Link { story: at, end, is_alone: printed.size == 1 })
    }
  }

  links
}

pub fn arrivals_of(issue: Issue, stories: [Story], pieces: [Piece]) -> List<Link<Arrival>> {
  var links = List<Link<Arrival>>()
  for at, story in stories {
    page = page_key(issue.pages[story.page].label)
    title = headline_of(story, pieces)
    headline = prose.key_words(title)
    printed = notices_of(story, pieces, piece => piece.continued_from)
    for notice in printed {
      cue = if notice.cue.is_empty() { label_of(title) else [] } else { copy notice.cue }
      end = Arrival { page, from_page: notice.page, cue, headline }
      links.push(Link { story: at, end, is_alone: printed.size == 1 })
    }

    // With a byline, it's a story of its own that happens to have that headline.
    if printed.is_empty() and story.boxes.all(box => pieces[box].byline is none) {
      end = Arrival { page, from_page: none, cue: label_of(title) else headline, headline }
      links.push(Link { story: at, end, is_alone: true })
    }
  }

  links
}

// How a story is linked to the others.
data Ties {
  next: Size? = none,
  broken_off: Break? = none,
  is_continuation: Bool = false,
  is_contested: Bool = false,
}

fn find_ties(issue: Issue, stories: [Story], pieces: [Piece]) -> List<Ties> {
  leaving = departures_of(issue, stories, pieces)
  resuming = arrivals_of(issue, stories, pieces)
  departures = leaving.map(link => link.end)
  arrivals = resuming.map(link => link.end)

  var ties = List.filled(stories.size, Ties {})
  for link in resuming {
    if link.end.from_page is not none { ties[link.story].is_continuation = true }
  }

  for at, link in leaving {
    join = jumps.find_join(departures, arrivals, at)
    if join is :joined(to) and link.is_alone and resuming[to].is_alone {
      ties[link.story].next = resuming[to].story
      ties[resuming[to].story].is_continuation = true
      continue
    }

    page = issue.page_label(link.end.to_page)
    ties[link.story].broken_off = Break { page, is_ambiguous: join is not :missing }
    for other in resuming {
      if jumps.fits(link.end, other.end) { ties[other.story].is_contested = true }
    }
  }

  ties
}

// Returns a draft for each story that isn't a continuation, and leaves out the continuations that
// none of them leads to.
pub fn follow(issue: Issue, stories: [Story], edit pieces: [Piece]) -> List<Draft> {
  ties = find_ties(issue, stories, pieces)
  var drafts = List<Draft>(), is_reached = List.filled(stories.size, false)
  for first in 0..stories.size {
    if ties[first].is_continuation { continue }

    // This ends, since nothing leads to the first story, and no two lead to the same one.
    var boxes = copy stories[first].boxes, unconfirmed = List<Text>(), last = first
    while ties[last].next is some(next) {
      last = next
      is_reached[last] = true
      if stories[last].boxes.all(box => pieces[box].continued_from is none) {
        unconfirmed.push(issue.pages[stories[last].page].label)
      }

      for box in stories[last].boxes {
        if pieces[box].role is :kicker | :headline | :deck { pieces[box].role = :jump_headline }
        boxes.push(box)
      }
    }

    drafts.push(Draft { boxes, broken_off: ties[last].broken_off, unconfirmed })
  }

  for at, story in stories {
    if not ties[at].is_continuation or is_reached[at] { continue }
    reason: Reason = if ties[at].is_contested {
      :ambiguous_continuation
    } else {
      :stray_continuation
    }

    for box in story.boxes { pieces[box].left_out = reason }
  }

  drafts
}
