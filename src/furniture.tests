import ./layouts { body, cell, headline, outline }

test "the nameplate and the line under it aren't a story" {
  expect outline([
    [
      headline("name", cell(0, 5, 20, 90), "MILLBROOK COURIER", 60.0),
      body("volume", cell(0, 5, 92, 104), "Vol. 41, No. 11    25 cents"),
      headline("h", cell(0, 5, 110, 140), "Millbrook Courier wins prize"),
      body("a", cell(0, 1, 145, 1170)),
    ],
  ]) == ["h a", "name: furniture", "volume: furniture"]
}

test "a folio isn't the end of the story over it" {
  text =
    each("Page 2", "2", "The Millbrook Courier", "Thursday, March 12, 1987", "Serving the valley")
  expect outline([
    [body("f", cell(0, 1, 1175, 1185), "Serving the valley")],
    [
      headline("h", cell(0, 1, 110, 140)),
      body("a", cell(0, 1, 145, 1150)),
      body("last", cell(0, 1, 1152, 1170), "It ended."),
      body("folio", cell(0, 1, 1175, 1185), text),
    ],
  ]).filter(line => not line.starts_with("f:")) == ["h a last", "folio: furniture"]
}

test "a section's name is only a headline if text comes under it" {
  expect outline([
    [
      headline("s", cell(0, 5, 40, 80), "SPORTS", 36.0),
      headline("h", cell(0, 5, 85, 115)),
      body("a", cell(0, 1, 120, 300)),
    ],
    [headline("o", cell(0, 1, 40, 80), "Obituaries"), body("b", cell(0, 1, 85, 300))],
  ]) == ["h a", "o b", "s: furniture"]
}
