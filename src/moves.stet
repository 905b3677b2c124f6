// Carries out `publish` and `place`, which take a box out of the story that its page gave it.
import ./decisions { Decision, Refusal }
import ./export { Issue }
import ./sheet { Piece }
import ./stories { Story, homes_of }

// The box may only be of the wrong kind because another line made it a headline.
fn wrong_kind(
  issue: Issue,
  decisions: [Decision],
  decision: Decision,
  box: Size,
  wanted: Str,
) -> Refusal {
  causes = decisions.filter(other => other.action is :headline and other.box == box)
  Refusal([decision] + causes, "box {issue.boxes[box].id} isn't {wanted}")
}

// `other` is the leader that it's placed by, or none if it's published as `words`.
data Move { decision: Decision, other: Size? = none, words: Text? = none }

// In `place`, a subhead or a byline counts as body text.
fn is_placed_as_text(piece: Piece) -> Bool { piece.role is :body | :subhead | :byline }

fn can_move(piece: Piece, move: Move) -> Bool {
  piece.role is :body | :photograph or move.other is not none and is_placed_as_text(piece)
}

// Returns each leader's move.
fn moves_in(issue: Issue, decisions: [Decision], pieces: [Piece]) -> Map<Size, Move> {
  var moves = Map<Size, Move>()
  for decision in decisions {
    move = match decision.action {
      :publish(words) => Move { decision, words }
      :place(other) => Move { decision, other: pieces[other].leader }
      else => continue
    }

    box = pieces[decision.box].leader
    if not can_move(pieces[box], move) {
      fail wrong_kind(issue, decisions, decision, decision.box, "a picture or body text")
    }

    first = moves.get_or_insert(box, move)
    if first.other != move.other or first.words != move.words {
      id = issue.boxes[decision.box].id
      fail Refusal([first.decision, decision], "box {id} is moved to two places")
    }
  }

  moves
}

fn check_texts(issue: Issue, decisions: [Decision], moves: Map<Size, Move>, pieces: [Piece]) {
  var followers = Map<Size, Decision>()
  for box, move in moves {
    other = move.other else continue
    if not is_placed_as_text(pieces[box]) { continue }

    page = issue.boxes[box].page
    if not is_placed_as_text(pieces[other]) or issue.boxes[other].page != page {
      fail wrong_kind(
        issue,
        decisions,
        move.decision,
        other,
        "body text on page {issue.pages[page].label}",
      )
    }

    if followers.get(other) is some(first) {
      fail Refusal([first, move.decision], "two texts are placed after box {issue.boxes[other].id}")
    }

    followers[other] = move.decision
  }
}

// Each placed box with the one that it's placed by, which comes earlier if it's placed too.
fn placings_in(moves: Map<Size, Move>) -> List<(Size, Size)> {
  var placings = Map<Size, Size>()
  for start, _ in moves {
    var path = Map<Size, Size>(), box = start
    for _ in 0..=moves.size {
      if placings.has(box) { break }
      other = moves.get(box)?.other else break
      if path.has(box) {
        boxes = path.keys()
        circle = boxes[boxes.find(box) else panic("it's on the path")..]
        fail Refusal(
          circle.filter_map(each => moves.get(each)?.decision),
          "boxes are placed in a circle",
        )
      }

      path[box] = other
      box = other
    }

    for entry in path.entry_list().reversed() { placings[entry.key] = entry.value }
  }

  placings.map((box, other) => (box, other))
}

// Puts the `placed` pictures after the story's others. Those that it already has only trade places.
fn with_pictures(boxes: [Size], placed: [Size], pieces: [Piece]) -> List<Size> {
  others = boxes.filter(box => pieces[box].role is :photograph and not placed.has(box))
  var waiting = (others + placed.sorted()).reversed()
  (boxes + placed.filter(box => not boxes.has(box))).map(box => {
    if pieces[box].role is :photograph { waiting.pop() else panic("each has a place") } else { box }
  })
}

// A story lists its bylines before its text, wherever they're printed. This puts each one after any
// text that's over it, so that what's placed after the byline goes there too.
fn put_bylines_in_text(edit boxes: List<Size>, pieces: [Piece]) {
  for byline in boxes.filter(box => pieces[box].role is :byline).reversed() {
    area = pieces[byline].area
    over = boxes.find_last_where(box => {
      upper = pieces[box]
      upper.role is :body | :subhead
        and upper.area.top < area.top
        and upper.area.shared_width(area) > 0.0
    }) else continue

    boxes.insert(over + 1, byline)
    _ = boxes.remove(boxes.find(byline) else panic("it's the story's"))
  }
}

// `stories` still have the pictures that are placed, but not the texts.
fn place_all(issue: Issue, moves: Map<Size, Move>, edit stories: [Story], pieces: [Piece]) {
  var homes = homes_of(stories), pictures = List.filled(stories.size, List<Size>())
  for (box, other) in placings_in(moves) {
    home = homes.get(other) else {
      move = moves.get(box) else panic("it's placed")
      fail Refusal([move.decision], "box {issue.boxes[other].id} is in no story")
    }

    homes[box] = home
    if pieces[box].role is :photograph {
      pictures[home].push(box)
    } else {
      edit boxes = stories[home].boxes
      boxes.insert((boxes.find(other) else panic("it's in its home")) + 1, box)
    }
  }

  for at, edit story in stories {
    story.boxes =
      with_pictures(story.boxes.filter(box => homes.get(box) == at), pictures[at], pieces)
  }
}

fn story_of_one(issue: Issue, box: Size) -> Story {
  Story { page: issue.boxes[box].page, opener: box, boxes: [box] }
}

// A continuation may have had only its notice to open it.
fn has_opening(story: Story, joined: Set<Size>, pieces: [Piece]) -> Bool {
  story.opens_article(pieces)
    or story.boxes.any(box => joined.has(box))
    or story.boxes.any(
      box => pieces[box].role is :headline or pieces[box].continued_from is not none
    )
}

// Returns the stories in the order of their pages and positions.
pub fn carry_out(
  issue: Issue,
  decisions: [Decision],
  printed: [Story],
  edit pieces: [Piece],
) -> List<Story> {
  // No box is untied from another, so a caption goes where its photograph does.
  claim every at, piece in pieces { piece.leader == (old pieces)[at].leader }

  moves = moves_in(issue, decisions, pieces)
  check_texts(issue, decisions, moves, pieces)

  before_texts = Set.of(moves.filter_map((box, move) => {
    if is_placed_as_text(pieces[box]) { move.other } else { none }
  }))

  var stories = copy printed
  for edit story in stories {
    if story.boxes.any(box => pieces[box].role is :byline and before_texts.has(box)) {
      put_bylines_in_text(edit story.boxes, pieces)
    }

    story.boxes.retain(
      box => moves.get(box) is not some(move)
        or move.other is not none and pieces[box].role is :photograph
    )
  }

  for box in moves.keys().sorted() {
    pieces[box].left_out = none
    pieces[box].published_as = moves.get(box)?.words
    if pieces[box].published_as is not none { stories.push(story_of_one(issue, box)) }
  }

  // Text that's joined from no story becomes one, so that more can be placed in it.
  joined = Set.of(decisions.filter_map(decision => {
    if decision.action is :join(other) { pieces[other].leader } else { none }
  }))

  for box in joined.keys().sorted() {
    if pieces[box].role is :body and pieces[box].left_out is not none {
      pieces[box].left_out = none
      stories.push(story_of_one(issue, box))
    }
  }

  place_all(issue, moves, edit stories, pieces)
  for story in stories.filter(story => not has_opening(story, joined, pieces)) {
    for box in story.boxes { pieces[box].left_out = :no_headline }
  }

  stories
    .filter(story => has_opening(story, joined, pieces))
    .sorted_by(story => (story.page, pieces[story.opener].area.top, pieces[story.opener].area.left))
}
