// Reads each `join` as a join between two stories, once the boxes have been moved.
import ./chains
import ./decisions { Decision, Refusal }
import ./export { Issue }
import ./sheet { Piece }
import ./stories { Story, homes_of }
import ./ties { Join, Ties }

fn story_of(
  issue: Issue,
  decision: Decision,
  box: Size,
  homes: Map<Size, Size>,
  pieces: [Piece],
) -> Size {
  homes.get(pieces[box].leader)
    else fail Refusal([decision], "box {issue.boxes[box].id} is in no story")
}

fn check_for_circles(made: [(Join, Decision)], all_ties: [Ties]) {
  for (join, _) in made {
    var circle = Set<Size>(), story = join.story
    for _ in 0..all_ties.size {
      _ = circle.add(story)
      story = all_ties[story].next else break
      if story == join.story {
        inside = made.filter(entry => circle.has(entry.0.story))
        fail Refusal(inside.map(entry => entry.1), "stories are joined in a circle")
      }
    }
  }
}

pub fn between(
  issue: Issue,
  decisions: [Decision],
  stories: [Story],
  pieces: [Piece],
) -> List<Join> {
  claim if succeeds { ties.are_one_to_one(result, stories.size) }

  if not decisions.any(decision => decision.action is :join(_)) { return [] }

  homes = homes_of(stories)
  var made = List<(Join, Decision)>()
  for decision in decisions {
    invariant ties.are_one_to_one(made.map(entry => entry.0), stories.size)

    :join(other) = decision.action else continue
    join = Join {
      story: story_of(issue, decision, decision.box, homes, pieces),
      next: story_of(issue, decision, other, homes, pieces),
    }

    rival = made.first_where(entry => entry.0.story == join.story or entry.0.next == join.next)
    if rival is some((other_join, first)) {
      if other_join == join { continue }
      fail Refusal([first, decision], "two joins are at one end of a story")
    }

    made.push((join, decision))
  }

  joins = made.map(entry => entry.0)
  check_for_circles(made, chains.ties_of(issue, stories, joins, pieces))
  joins
}
