// Ties each story to the one that continues it. A story is named by its position in the issue's
// list.
import ./export { Issue }
import ./jumps { Arrival, Departure }

// A continued-on notice that couldn't be followed.
pub data Break { page: Text, is_ambiguous: Bool }

// A story with two different notices of one kind still competes for both, but isn't joined by
// either. Nor is a link alone if a notice that's in no story fits it.
pub data Link<T> { story: Size, end: T, is_alone: Bool }

// How a story is linked to the others.
pub data Ties {
  next: Size? = none,
  broken_off: Break? = none,
  is_continuation: Bool = false,
  is_contested: Bool = false,
}

// Whether each link that says it's alone is its story's only one.
pub spec fn has_true_flags<T>(links: [Link<T>]) -> Bool {
  every a, one in links {
    every b, other in links {
      if one.is_alone and one.story == other.story { a == b }
    }
  }
}

// `ends` has each story's departures, or each one's arrivals.
pub fn links_of<T: Copy>(ends: [List<T>]) -> List<Link<T>> {
  claim has_true_flags(result)

  // Each link is one of its own story's, and no rival is left out.
  claim every link in result {
    link.story < ends.size and any end in ends[link.story] { identical(end, link.end) }
  }

  claim every story, own in ends {
    every end in own {
      any link in result { link.story == story and identical(link.end, end) }
    }
  }

  var links = List<Link<T>>()
  for story, own in ends {
    invariant every link in links {
      link.story < story and any end in ends[link.story] { identical(end, link.end) }
    }

    links.append(own.map(end => Link { story, end, is_alone: own.size == 1 }))
  }

  links
}

// Whether a notice of one story and a continuation in the other fit each other and nothing else.
pub spec fn is_only_candidate(
  leaving: [Link<Departure>],
  resuming: [Link<Arrival>],
  story: Int,
  next: Int,
) -> Bool {
  any from, start in leaving {
    any to, rest in resuming {
      start.story == story
        and rest.story == next
        and start.is_alone
        and rest.is_alone
        and jumps.is_only_match(
          leaving.map(link => link.end),
          resuming.map(link => link.end),
          from,
          to,
        )
    }
  }
}

// Only a continuation is led to, and never by two stories.
pub spec fn never_merge(ties: [Ties]) -> Bool {
  every a, one in ties {
    if one.next is some(next) {
      next < ties.size and ties[next].is_continuation and every b, other in ties {
        if other.next == one.next { a == b }
      }
    }
  }
}

pub fn find(
  issue: Issue,
  story_count: Size,
  leaving: [Link<Departure>],
  resuming: [Link<Arrival>],
) -> List<Ties> {
  proved require has_true_flags(leaving), has_true_flags(resuming)
  claim result.size == story_count and never_merge(result)

  // A story leads to another exactly when that's its only candidate.
  claim every story, tie in result {
    if tie.next is some(next) { is_only_candidate(leaving, resuming, story, next) }
  }

  claim every story, tie in result {
    every next in 0..story_count {
      if is_only_candidate(leaving, resuming, story, next) { tie.next == next }
    }
  }

  // One that has a notice and leads nowhere is marked.
  claim every link in leaving {
    result[link.story].next is not none or result[link.story].broken_off is not none
  }

  departures = leaving.map(link => link.end)
  arrivals = resuming.map(link => link.end)

  var ties = List.filled(story_count, Ties {})
  for link in resuming {
    invariant every tie in ties { tie.next is none }

    if link.end.from_page is not none { ties[link.story].is_continuation = true }
  }

  for at, link in leaving {
    invariant ties.size == story_count
    invariant every story, tie in ties {
      if tie.next is some(next) {
        next < story_count
          and ties[next].is_continuation
          and is_only_candidate(leaving, resuming, story, next)
      }
    }

    invariant every from in 0..at {
      every to, rest in resuming {
        if leaving[from].is_alone
            and rest.is_alone
            and jumps.is_only_match(departures, arrivals, from, to) {
          leaving[from].story < story_count and ties[leaving[from].story].next == rest.story
        }
      }
    }

    invariant every done in leaving[..at] {
      done.story < story_count
        and (ties[done.story].next is not none or ties[done.story].broken_off is not none)
    }

    found = jumps.find_match(departures, arrivals, at)
    if found is :matched(to) and link.is_alone and resuming[to].is_alone {
      ties[link.story].next = resuming[to].story
      ties[resuming[to].story].is_continuation = true
      continue
    }

    page = issue.page_label(link.end.to_page)
    ties[link.story].broken_off = Break { page, is_ambiguous: found is not :missing }
    mark_contested(edit ties, link.end, resuming)
  }

  ties
}

fn mark_contested(edit ties: [Ties], departure: Departure, resuming: [Link<Arrival>]) {
  claim every at, tie in ties {
    tie == Ties { ..(old ties)[at], is_contested: tie.is_contested }
  }

  for other in resuming {
    if jumps.fits(departure, other.end) { ties[other.story].is_contested = true }
  }
}

// How a story begins. `page` is its page's label, and the notice is a continued-from one.
pub data Start { page: Text, has_notice: Bool, opens_article: Bool }

// The editor's word that `next` continues `story`.
pub data Join { story: Size, next: Size }

// Whether they're between these stories, with no two at one end.
pub spec fn are_one_to_one(joins: [Join], story_count: Int) -> Bool {
  every one in joins {
    one.story < story_count
      and one.next < story_count
      and every other in joins { (one.story == other.story) == (one.next == other.next) }
  }
}

// Whether the editor has said what leads to a story, or that nothing does.
fn is_spoken_for(story: Size, starts: [Start], joins: [Join]) -> Bool {
  starts[story].opens_article or joins.any(join => join.next == story)
}

// Makes the editor's joins, and undoes the ties that go against a decision. Those were `found` with
// every story as a rival, so no other tie comes of it.
pub fn overrule(found: [Ties], starts: [Start], joins: [Join]) -> List<Ties> {
  proved require starts.size == found.size, never_merge(found), are_one_to_one(joins, found.size)
  claim result.size == found.size and never_merge(result)
  claim every join in joins { result[join.story].next == join.next }

  // Any other story leads where it did, or else is marked as broken off.
  claim every story, tie in result {
    if not joins.any(join => join.story == story) {
      if found[story].next is some(next)
          and (starts[next].opens_article or joins.any(join => join.next == next)) {
        tie.next is none and tie.broken_off is not none
      } else {
        tie.next == found[story].next and tie.broken_off == found[story].broken_off
      }
    }
  }

  var ties = List.filled_by(found.size, story => {
    start = starts[story]
    var tie = Ties { ..found[story], is_continuation: start.has_notice and not start.opens_article }
    if joins.first_where(join => join.story == story) is some(join) {
      tie.next = join.next
      tie.broken_off = none
    } else if tie.next is some(next) and is_spoken_for(next, starts, joins) {
      tie.next = none
      tie.broken_off = Break { page: starts[next].page, is_ambiguous: false }
    }

    tie
  })

  for story in 0..ties.size {
    if ties[story].next is some(next) { ties[next].is_continuation = true }
  }

  ties
}

// Whether it begins with a story that's no continuation, and each of its stories leads to the next.
pub spec fn is_chain(ties: [Ties], chain: [Size]) -> Bool {
  chain.size > 0
    and every story in chain { story < ties.size }
    and not ties[chain[0]].is_continuation
    and every at in 1..chain.size { ties[chain[at - 1]].next == chain[at] }
}

// A story has one place in one chain, so no chain runs in a circle or into another.
pub proof fn chains_never_meet(ties: [Ties], a: [Size], b: [Size], i: Size, j: Size) {
  require never_merge(ties), is_chain(ties, a), is_chain(ties, b), i < a.size, j < b.size
  claim if a[i] == b[j] { i == j and a[0] == b[0] }
  decreases i

  if i > 0 and j > 0 { chains_never_meet(ties, a, b, i - 1, j - 1) }
}

// Returns the story `first`, and all that continue it.
pub fn chain_from(ties: [Ties], first: Size) -> List<Size> {
  proved require never_merge(ties), first < ties.size, not ties[first].is_continuation
  claim is_chain(ties, result) and result[0] == first and ties[result[result.size - 1]].next is none
  claim terminates

  var chain: List<Size> = [first]
  while ties[chain[chain.size - 1]].next is some(next) {
    invariant is_chain(ties, chain) and chain[0] == first
    decreases ties.size - chain.size

    chain.push(next)

    // No story comes twice, so the chain can't be longer than the list of them.
    prove every i in 0..chain.size {
      every j in 0..i { chain[i] != chain[j] }
    } by {
      // A story that came twice would have two places in one chain.
      chains_never_meet(ties, chain, chain, i, j)
    }

    proof pigeonhole_in_range(chain, story => story, 0, ties.size)
  }

  chain
}
