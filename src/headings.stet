// Where lines of display type are stacked, only one is the headline. A smaller line over it is its
// kicker, and the lines under it are its decks.
import ./sheet { Piece, Sheet }

fn is_lined_up(sheet: Sheet, a: Piece, b: Piece) -> Bool {
  (a.area.left - b.area.left).abs() <= sheet.slack()
    or (a.area.middle() - b.area.middle()).abs() <= sheet.slack()
}

// A bold line could instead be the last of the story above it.
fn is_kicker(sheet: Sheet, label: Piece, headline: Piece) -> Bool {
  gap = label.area.gap_down_to(headline.area)
  match label.role {
    :headline => not label.is_editors_headline and label.style.size * 1.1 < headline.style.size
    :subhead =>
      sheet.above(label.area).all(at => sheet.pieces[at].area.gap_down_to(label.area) > gap)
    else => false
  }
}

// A jump headline may be too small to look like one, but it comes with a continued-from notice.
fn is_jump_headline(sheet: Sheet, label: Piece) -> Bool {
  label.continued_from is not none or sheet.below(label.area).any(at => {
    under = sheet.pieces[at]
    under.role is not :headline and under.continued_from is some(notice) and notice.cue.is_empty()
  })
}

// Whether the line heads a continuation that's tucked in beside the text of the headline `upper`.
fn is_tucked_under(sheet: Sheet, line: Piece, upper: Piece) -> Bool {
  notices = ([line] + sheet.below(line.area).map(at => sheet.pieces[at])).filter(
    piece => piece.continued_from is not none
  )
  notices.any(notice => sheet.below_within(upper.area, sheet.reach_below(upper)).any(at => {
    text = sheet.pieces[at]
    text.role is :body | :byline
      and sheet.is_left_of(text.area, line.area)
      and sheet.comes_before(text, notice)
  }))
}

pub fn sort_out(edit sheet: Sheet) {
  for at in sheet.find_all(piece => piece.is_kept_as(:subhead)) {
    if is_jump_headline(sheet, sheet.pieces[at]) { sheet.pieces[at].role = :headline }
  }

  for at in sheet.from_the_top(piece => piece.is_kept_as(:headline)) {
    line = copy sheet.pieces[at]
    for over in sheet.above(line.area) {
      upper = copy sheet.pieces[over]
      is_stacked = upper.left_out is none
        and upper.area.gap_down_to(line.area) <= sheet.near()
        and is_lined_up(sheet, upper, line)
        and not is_tucked_under(sheet, line, upper)
      if not is_stacked { continue }

      if is_kicker(sheet, upper, line) {
        sheet.pieces[over].role = :kicker
      } else if upper.role is :headline | :deck and not line.is_editors_headline {
        sheet.pieces[at].role = :deck
      }
    }
  }
}
