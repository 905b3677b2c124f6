import ./prose { key_words }

fn leaving(cue: Str, headline: Str = "") -> Departure {
  Departure { page: "1", to_page: "4", cue: key_words(cue), headline: key_words(headline) }
}

fn resuming(cue: Str, headline: Str = "") -> Arrival {
  Arrival { page: "4", from_page: "1", cue: key_words(cue), headline: key_words(headline) }
}

test "a cue fits the same cue, or a headline that has it" {
  expect fits(leaving("BRIDGE"), resuming("Bridge"))
  expect fits(leaving("BRIDGE"), resuming("", "Council split on bridge"))
  expect not fits(leaving("SCHOOL"), resuming("SCHOOL BOARD"))
  expect not fits(leaving("BRIDGE"), resuming("", each("", "Bridges")))
}

test "with no cue in the notice, the headlines have to agree" {
  departure = leaving("", "Bridge will close over winter")
  expect fits(departure, resuming("BRIDGE")) and fits(departure, resuming("", "Bridge shut"))
  expect fits(departure, resuming(""))
  expect not fits(departure, resuming("SCHOOL"))
  expect not fits(departure, resuming("", "School will hand over keys"))
}

test "a headline with no notice only fits a printed cue" {
  arrival = Arrival { ..resuming("BRIDGE"), from_page: none }
  expect fits(leaving("BRIDGE"), arrival) and not fits(leaving("", "Bridge"), arrival)
}

test "a tie on either side joins nothing" {
  bridge = resuming("BRIDGE")
  expect find_match([leaving("BRIDGE")], [resuming("FAIR"), bridge], 0) == :matched(1)
  expect find_match([leaving("BRIDGE")], [bridge, bridge], 0) == :ambiguous
  expect find_match([leaving("BRIDGE"), leaving("BRIDGE")], [bridge], each(0, 1)) == :ambiguous
  expect find_match([leaving("BRIDGE")], [], 0) == :missing
}
