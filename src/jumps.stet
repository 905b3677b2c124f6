// Decides which continuation, if any, goes with each continued-on notice. Pages are page_keys, and
// cues and headlines are key words. A cue is empty if none was printed.

// Where a story breaks off.
pub data Departure { page: Text, to_page: Text, cue: List<Text>, headline: List<Text> }

// Where one may resume. `from_page` is none if it has no notice, but only the cue as a headline.
pub data Arrival { page: Text, from_page: Text?, cue: List<Text>, headline: List<Text> }

// What a departure leads to. `matched` has a position among the arrivals.
pub type Match = matched(Size) | missing | ambiguous

const common_words: List<Text> = [
  "about", "after", "again", "before", "from", "have", "into", "more", "over", "said", "says",
  "than", "that", "their", "they", "this", "will", "with",
]

fn share_a_word(a: [Text], b: [Text]) -> Bool {
  a.any(word => b.has(word) and word.size > 3 and not common_words.has(word))
}

fn cue_fits(departure: Departure, arrival: Arrival) -> Bool {
  has_notice = arrival.from_page is not none
  match (departure.cue.is_empty(), arrival.cue.is_empty()) {
    (false, false) => departure.cue == arrival.cue
    (false, true) => has_notice and departure.cue.all(word => arrival.headline.has(word))
    (true, false) => has_notice and arrival.cue.all(word => departure.headline.has(word))
    (true, true) => has_notice
      and (arrival.headline.is_empty()
        or arrival.headline == departure.headline
        or share_a_word(arrival.headline, departure.headline))
  }
}

pub fn fits(departure: Departure, arrival: Arrival) -> Bool {
  // It never leads a reader to a page other than the one that either notice names.
  claim if result { arrival.page == departure.to_page }
  claim if result and arrival.from_page is some(page) { page == departure.page }

  // A printed cue word is never ignored, and two that agree on the right pages always fit.
  claim if result and not departure.cue.is_empty() {
    if arrival.cue.is_empty() {
      every word in departure.cue { arrival.headline.has(word) }
    } else {
      arrival.cue == departure.cue
    }
  }

  claim if arrival.page == departure.to_page
      and arrival.from_page == departure.page
      and not departure.cue.is_empty()
      and arrival.cue == departure.cue {
    result
  }

  arrival.page == departure.to_page
    and (arrival.from_page is not some(page) or page == departure.page)
    and cue_fits(departure, arrival)
}

pub spec fn is_only_match(
  departures: [Departure],
  arrivals: [Arrival],
  from: Int,
  to: Int,
) -> Bool {
  0 <= from < departures.size
    and 0 <= to < arrivals.size
    and fits(departures[from], arrivals[to])
    and every other in 0..arrivals.size {
      other == to or not fits(departures[from], arrivals[other])
    }
    and every other in 0..departures.size {
      other == from or not fits(departures[other], arrivals[to])
    }
}

pub fn find_match(departures: [Departure], arrivals: [Arrival], from: Size) -> Match {
  // They're joined exactly when they fit each other, and neither fits anything else.
  claim if result is :matched(to) { is_only_match(departures, arrivals, from, to) }
  claim every to in 0..arrivals.size {
    if is_only_match(departures, arrivals, from, to) { result is :matched(found) and found == to }
  }

  departure = departures[from]
  to = arrivals.find_where(arrival => fits(departure, arrival)) else return :missing
  for other, arrival in arrivals {
    if other != to and fits(departure, arrival) { return :ambiguous }
  }

  for other, rival in departures {
    if other != from and fits(rival, arrivals[to]) { return :ambiguous }
  }

  :matched(to)
}

// Two stories never get the same ending.
pub proof fn no_ending_is_shared(departures: [Departure], arrivals: [Arrival], a: Size, b: Size) {
  require a < departures.size, b < departures.size, a != b
  claim if find_match(departures, arrivals, a) returns first {
    if find_match(departures, arrivals, b) returns second {
      first is not :matched(_) or first != second
    }
  }
}

// Whether a short line such as "BRIDGE, Page 2" is a notice, and not an index's.
pub fn is_confirmed(short: Departure, full: [Departure], arrivals: [Arrival]) -> Bool {
  arrivals.any(arrival => {
    arrival.from_page is not none
      and fits(short, arrival)
      and not full.any(rival => fits(rival, arrival))
  })
}

// A short line never gets an ending that a full notice leads to, or a story that doesn't say where
// it's continued from.
pub proof fn short_notice_gets_no_other_ending(
  departures: [Departure],
  full: [Departure],
  arrivals: [Arrival],
  from: Size,
) {
  require from < departures.size, is_confirmed(departures[from], full, arrivals)
  claim if find_match(departures, arrivals, from) returns found {
    if found is :matched(to) {
      arrivals[to].from_page is not none and every rival in full { not fits(rival, arrivals[to]) }
    }
  }
}
