// What one established result rests on, and what rests on it.
import ./chains { Step }
import ./paper { Paper }

// Cuts a reading order down to the goal, what the proof given for it uses, what theirs use, and so
// on. Nothing is left if the goal isn't established.
pub fn steps_to(paper: Paper, steps: [Step], goal: Str) -> List<Step> {
  var wanted = Set<Text>()
  wanted.add(goal)
  for step in reverse steps {
    if wanted.has(step.name) and step.basis is :proved_by(position) {
      wanted.extend(paper.proofs[position].premise_names())
    }
  }

  steps.filter(step => wanted.has(step.name))
}
