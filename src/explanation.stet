// Answers `explain`: what one result rests on, or what's left to do for it.
import ./chains { Step }
import ./grounds
import ./paper { Paper }

pub data Support { reading_order: List<Step> }

pub type Explanation = established(Support) | unestablished

pub fn Explanation.of(paper: Paper, goal: Str) -> Explanation {
  steps = chains.reading_order(paper)
  established = chains.names(steps)
  if established.has(goal) {
    return :established(Support { reading_order: grounds.steps_to(paper, steps, goal) })
  }

  :unestablished
}
