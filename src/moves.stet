// Carries out `publish`, which takes a box out of the story that its page gave it.
import ./decisions { Decision, Refusal }
import ./export { Issue }
import ./sheet { Piece }
import ./stories { Story }

// The box may only be of the wrong kind because another line made it a headline.
fn wrong_kind(
  issue: Issue,
  decisions: [Decision],
  decision: Decision,
  box: Size,
  wanted: Str,
) -> Refusal {
  causes = decisions.filter(other => other.action is :headline and other.box == box)
  Refusal([decision] + causes, "box {issue.boxes[box].id} isn't {wanted}")
}

// The decision that moves each leader.
fn moves_in(issue: Issue, decisions: [Decision], pieces: [Piece]) -> Map<Size, Decision> {
  var moves = Map<Size, Decision>()
  for decision in decisions {
    if decision.action is not :publish(_) { continue }
    box = pieces[decision.box].leader
    if pieces[box].role is not :body | :photograph {
      fail wrong_kind(issue, decisions, decision, decision.box, "a picture or body text")
    }

    first = moves.get_or_insert(box, decision)
    if first.action != decision.action {
      fail Refusal([first, decision], "box {issue.boxes[decision.box].id} is moved to two places")
    }
  }

  moves
}

fn story_of_one(issue: Issue, box: Size) -> Story {
  Story { page: issue.boxes[box].page, opener: box, boxes: [box] }
}

// A continuation may have had only its notice to open it.
fn has_opening(story: Story, pieces: [Piece]) -> Bool {
  story.opens_article(pieces)
    or story.boxes.any(
      box => pieces[box].role is :headline or pieces[box].continued_from is not none
    )
}

// Returns the stories in the order of their pages and positions.
pub fn carry_out(
  issue: Issue,
  decisions: [Decision],
  printed: [Story],
  edit pieces: [Piece],
) -> List<Story> {
  moves = moves_in(issue, decisions, pieces)
  var stories =
    printed.map(story => Story { ..story, boxes: story.boxes.filter(box => not moves.has(box)) })
  for box in moves.keys().sorted() {
    pieces[box].left_out = none
    if moves.get(box)?.action is some(:publish(words)) {
      pieces[box].published_as = words
      stories.push(story_of_one(issue, box))
    }
  }

  for story in stories.filter(story => not has_opening(story, pieces)) {
    for box in story.boxes { pieces[box].left_out = :no_headline }
  }

  stories
    .filter(story => has_opening(story, pieces))
    .sorted_by(story => (story.page, pieces[story.opener].area.top, pieces[story.opener].area.left))
}
