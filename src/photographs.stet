// Chooses the story for a picture that no text runs on from, by the stories that it touches. A
// pull quote is placed as a picture is.
import ./geometry { Area }
import ./sheet { Piece, Sheet }

// A story that may be the picture's. `area` covers its headline and its text.
pub data Candidate { story: Size, area: Area, pieces: List<Size> }

// The ways that a picture can touch a story, from the one that says most about it.
type Contact =
  | under_headline  // or the headline is printed on it
  | wrapped         // it's inside a box of the story's text
  | set_into        // the story's text is both over it and beside it
  | tops_story      // it's over the headline, and as wide as the story
  | flanks_story    // it's beside the story, and as tall
  | stacked         // it's directly over the headline, or under the text
  | level           // it's beside the story, and their tops or bottoms line up
  | beside          // this is only enough for a quote

fn is_beside(sheet: Sheet, a: Area, b: Area) -> Bool {
  -sheet.near() <= a.shared_width(b) <= sheet.slack() and a.shared_height(b) > sheet.slack()
}

fn is_heading(piece: Piece) -> Bool { piece.role is :kicker | :headline | :deck | :byline }

// `over` and `under` are the pieces that are directly above and below the picture.
fn contact(sheet: Sheet, picture: Area, over: [Size], under: [Size], story: Candidate) -> Contact? {
  pieces = story.pieces.map(at => sheet.pieces[at])
  above = over.filter(at => story.pieces.has(at)).map(at => sheet.pieces[at])
  is_alongside = pieces.any(piece => is_beside(sheet, piece.area, picture))
  is_on_top = under.any(at => story.pieces.has(at) and is_heading(sheet.pieces[at]))
  has_level_top = (story.area.top - picture.top).abs() <= sheet.near()
  has_level_bottom = (story.area.bottom - picture.bottom).abs() <= sheet.near()

  if above.any(is_heading) { return :under_headline }
  if pieces.first_where(piece => sheet.overlap(piece.area, picture)) is some(piece) {
    return if is_heading(piece) { :under_headline } else { :wrapped }
  }

  if not above.is_empty() and is_alongside { return :set_into }
  if is_on_top and story.area.has_sides_of(picture, sheet.slack()) { return :tops_story }
  if is_alongside and has_level_top and has_level_bottom { return :flanks_story }
  if is_on_top or not above.is_empty() { return :stacked }
  if is_alongside and (has_level_top or has_level_bottom) { return :level }
  if is_alongside { return :beside }
  none
}

// Whether the picture and the story together make a rectangle.
fn squares_off(sheet: Sheet, picture: Area, story: Candidate, found: Contact) -> Bool {
  found is :tops_story | :flanks_story
    or found is :stacked and story.area.has_sides_of(picture, sheet.slack())
}

// Among stories that fit it equally well, a picture belongs to the one that it's clearly nearest
// to.
fn nearest(sheet: Sheet, picture: Area, stories: [Candidate]) -> List<Candidate> {
  least = stories.map(story => story.area.gap_to(picture)).min() else return []
  stories.filter(story => story.area.gap_to(picture) <= least + sheet.ems(0.25))
}

// Returns the stories with the best claim to the picture. It's only placed if there's just one.
pub fn best_stories(sheet: Sheet, picture: Piece, stories: [Candidate]) -> List<Size> {
  over = sheet.above(picture.area)
  under = sheet.below(picture.area)
  var best = List<Candidate>(), squared = List<Candidate>(), closest = Contact.beside
  for story in stories {
    if sheet.pieces[story.story].is_boxed_off_from(picture) { continue }
    found = contact(sheet, picture.area, over, under, story) else continue
    if squares_off(sheet, picture.area, story, found) { squared.push(story) }

    if Int(found) < Int(closest) {
      best.clear()
      closest = found
    }

    if found == closest { best.push(story) }
  }

  if picture.role is :photograph {
    if closest is :beside { return [] }

    // A whole advertisement may be one picture, and it's stacked against whatever story is there.
    if closest is not :under_headline | :wrapped and not sheet.has_caption(picture) { return [] }
  }

  if closest is :tops_story { best = nearest(sheet, picture.area, squared) }
  best.map(story => story.story)
}
