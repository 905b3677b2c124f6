// Gathers the pieces of one page into stories.
import ./anchors { anchor_of, has_text_below }
import ./geometry { Area }
import ./ledger { Reason }
import ./photographs { Candidate }
import ./sheet { Piece, Sheet }

// As much of an article as is on one page. `boxes` are in reading order, and it's listed by where
// the box `opener` is.
pub data Story { page: Size, opener: Size, boxes: List<Size> }

// Whether the editor made it a new article, so that no notice leads to it.
pub fn Story.opens_article(self, pieces: [Piece]) -> Bool {
  @boxes.any(box => pieces[box].is_editors_headline or pieces[box].published_as is not none)
}

// The position of each box's story.
pub fn homes_of(stories: [Story]) -> Map<Size, Size> {
  claim every box, home in result { home < stories.size and stories[home].boxes.has(box) }

  var homes = Map<Size, Size>()
  for at, story in stories {
    for box in story.boxes { homes[box] = at }
  }

  homes
}

// A story is known by the position of the piece that opens it.
type Owner = story(Size) | nobody(Reason)

// The one story that these pieces are in.
fn common_owner(owners: [Owner], pieces: [Size]) -> Owner {
  var found: Owner = :nobody(:no_headline)
  for at in pieces {
    if owners[at] is :nobody(:several_stories) { return owners[at] }
    if owners[at] is not :story(_) { continue }
    if found is :story(_) and found != owners[at] { return :nobody(:several_stories) }
    found = owners[at]
  }

  found
}

fn follow_anchors(sheet: Sheet, tucked: [Piece]) -> List<Owner> {
  claim result.size == sheet.pieces.size

  links = sheet.pieces.map(piece => anchor_of(sheet, piece, tucked))
  var owners = List<Owner>.filled(sheet.pieces.size, :nobody(:no_headline))
  var is_settled = List.filled(sheet.pieces.size, false)

  // Most pieces follow a higher one, so a few rounds settle all but those that follow each other.
  var waiting = sheet.from_the_top(piece => piece.needs_story())
  loop {
    var later = List<Size>()
    for at in waiting {
      owners[at] = match links[at] {
        :opens_story => :story(at)
        :follows(others) | :ends(others) if not others.all(other => is_settled[other]) => {
          later.push(at)
          continue
        }
        :ends(columns) if columns.any(other => owners[other] != owners[columns[0]]) =>
          :nobody(:several_stories)
        :follows(others) | :ends(others) => common_owner(owners, others)
      }

      is_settled[at] = true
    }

    if later.size == waiting.size { return owners }
    waiting = later
  }
}

// Whether a story has both the piece `notice` and text that can't be its continuation's.
fn is_taken_by(sheet: Sheet, owners: [Owner], text: Size, notice: Size) -> Bool {
  owners[text] is :story(_)
    and owners[text] == owners[notice]
    and sheet.pieces[text].role is :body
    and sheet.comes_before(sheet.pieces[text], sheet.pieces[notice])
}

fn find_owners(sheet: Sheet) -> List<Owner> {
  // No continuation takes body text that's left of its notice, and starts no lower.
  claim result.size == sheet.pieces.size
  claim every a, notice in sheet.pieces {
    every b, text in sheet.pieces {
      if notice.continued_from is not none
          and text.role is :body
          and text.area.left < notice.area.left
          and not sheet.share_a_column(text.area, notice.area)
          and text.area.top <= notice.area.top
          and result[a] is :story(_) {
        result[b] != result[a]
      }
    }
  }

  var owners = follow_anchors(sheet, [])
  texts = sheet.find_all(piece => piece.role is :body)
  tucked = sheet
    .find_all(piece => piece.continued_from is not none)
    .filter(notice => texts.any(text => is_taken_by(sheet, owners, text, notice)))

  // Those continuations give up the headlines over them. Text that one still has is reported.
  if not tucked.is_empty() {
    owners = follow_anchors(sheet, tucked.map(at => sheet.pieces[at]))
  }

  var kept = copy owners
  for notice, piece in sheet.pieces {
    invariant kept.size == owners.size
    invariant every at, owner in kept {
      owner is :nobody(_)
        or owner == owners[at]
          and every done in 0..notice { not is_taken_by(sheet, owners, at, done) }
    }

    if piece.continued_from is none { continue }
    kept = List.filled_by(kept.size, at => {
      if is_taken_by(sheet, owners, at, notice) { Owner.nobody(:several_stories) } else { kept[at] }
    })
  }

  kept
}

// Finds the stories of the pictures and quotes that stand free, now that the stories' shapes are
// known.
fn place_pictures(sheet: Sheet, edit owners: [Owner]) {
  free = sheet.from_the_top(
    piece => (piece.is_kept_as(:photograph) or piece.is_kept_as(:quote))
      and not has_text_below(sheet, piece)
  )
  var stories = Map<Size, Candidate>()
  for at, owner in owners {
    :story(story) = owner else continue
    if free.has(at) { continue }
    area = sheet.pieces[at].area
    edit candidate = stories.get_or_insert(story, Candidate { story, area, pieces: [] })
    candidate.area = candidate.area.union(area)
    candidate.pieces.push(at)
  }

  var candidates = stories.values()
  for at in free {
    best = photographs.best_stories(sheet, sheet.pieces[at], candidates)
    owners[at] = match best {
      [] => :nobody(:no_headline)
      [story] => :story(story)
      else => :nobody(:several_stories)
    }

    // A picture under this one may touch the story through it.
    for edit candidate in candidates {
      if best == [candidate.story] { candidate.pieces.push(at) }
    }
  }
}

// A box is past a column if it's clear of all the column's boxes, or stands beside one of them. So
// a first paragraph that spans two columns doesn't make them one, nor does an indent split one.
fn is_past(sheet: Sheet, column: [Size], piece: Piece) -> Bool {
  areas = column.map(at => sheet.pieces[at].area)
  areas.all(area => not sheet.share_a_column(area, piece.area)) or areas.any(area => {
    not sheet.share_a_column(area, piece.area) and area.shared_height(piece.area) > sheet.slack()
  })
}

// Reads down each column, from the left one to the right one.
fn in_columns(sheet: Sheet, pieces: [Size]) -> List<Size> {
  var columns = List<List<Size>>()
  for at in pieces.sorted_by(at => (sheet.pieces[at].area.left, sheet.pieces[at].area.top)) {
    if columns.last() is not some(column) or is_past(sheet, column, sheet.pieces[at]) {
      columns.push([])
    }

    columns[columns.size - 1].push(at)
  }

  columns.flat_map(column => column.sorted_by(at => sheet.pieces[at].area.top))
}

// Keeps the order of `pieces`, except that each waits for all that's over it. So a box that spans
// several columns comes after the last of them, and before what's under it in the first.
fn downward(sheet: Sheet, take pieces: List<Piece>) -> List<Piece> {
  // No text is read before text that's printed over it, in any column that they share.
  claim every later in 0..result.size {
    every earlier in 0..later { not sheet.is_over(result[later].area, result[earlier].area) }
  }

  claim is_permutation(result, old pieces)

  var order = List<Piece>(), waiting = pieces
  while not waiting.is_empty() {
    invariant is_permutation(order + waiting, old pieces)
    invariant every done in order {
      every piece in waiting { not sheet.is_over(piece.area, done.area) }
    }

    decreases waiting.size

    next = waiting.find_where(
      piece => waiting.all(other => not sheet.is_over(other.area, piece.area))
    ) else panic("nothing is over the highest")
    order.push(waiting.remove(next))
  }

  order
}

// Whether a line comes after some of its story's text. One that's centered over the columns
// doesn't, and is known by having more of the story under it, and nothing beside it in those on its
// left.
fn is_after_text(sheet: Sheet, line: Area, story: [Size]) -> Bool {
  texts = story.filter(at => sheet.pieces[at].role is :body).map(at => sheet.pieces[at].area)
  if texts.any(text => sheet.is_over(text, line)) { return true }

  edge = texts.filter(text => sheet.is_left_of(text, line)).map(text => text.left).min()
    else return false
  not story.any(at => sheet.is_over(line, sheet.pieces[at].area)) or sheet.pieces.any(other => {
    other.is_solid()
      and other.area.right > edge
      and sheet.is_left_of(other.area, line)
      and other.area.shared_height(line) > sheet.slack() / 2.0
  })
}

// A byline that could be text is read in its column, unless it heads the story. So is a job title,
// which may be under one.
fn is_running_text(sheet: Sheet, piece: Piece, story: [Size]) -> Bool {
  if piece.role is :body | :subhead { return true }
  byline = piece.byline else return false
  (byline.may_be_text or not byline.has_name()) and is_after_text(sheet, piece.area, story)
}

// Headlines and pictures span columns, so they're put first, from the top down.
fn in_reading_order(sheet: Sheet, pieces: [Size]) -> List<Piece> {
  display =
    pieces.map(at => sheet.pieces[at]).filter(piece => not is_running_text(sheet, piece, pieces))
  text = in_columns(sheet, pieces.filter(at => is_running_text(sheet, sheet.pieces[at], pieces)))
  display.sorted_by(piece => (piece.area.top, piece.area.left))
    + downward(sheet, text.map(at => sheet.pieces[at]))
}

// Returns the page's stories from the top down, and leaves out the pieces that are in none.
pub fn gather(edit sheet: Sheet) -> List<Story> {
  var owners = find_owners(sheet)
  place_pictures(sheet, edit owners)

  var members = Map<Size, List<Size>>()
  for at, owner in owners {
    if not sheet.pieces[at].needs_story() { continue }
    match owner {
      :story(opener) => members.get_or_insert(opener, []).push(at)
      :nobody(:no_headline) if sheet.pieces[at].role is :photograph => {
        has_caption = sheet.has_caption(sheet.pieces[at])
        sheet.pieces[at].left_out = if has_caption { :lone_photograph } else { :bare_picture }
      }
      :nobody(reason) => sheet.pieces[at].left_out = reason
    }
  }

  members.entry_list()
    .sorted_by(entry => (sheet.pieces[entry.key].area.top, sheet.pieces[entry.key].area.left))
    .map(entry => Story {
      page: sheet.page,
      opener: sheet.pieces[entry.key].box,
      boxes: in_reading_order(sheet, entry.value).map(piece => piece.box),
    })
}
