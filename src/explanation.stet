// Answers `explain`: what one result rests on, or what's left to do for it.
import ./chains { Step }
import ./grounds
import ./paper { Paper, Proof, ProofId, is_written }
import ./plans
import ./review { Review }
import ./scope

part specs/explanation

// What `explain` is asked about: a result, or a result by way of one of its proofs.
pub type Question = about(goal: Text) | by_proof(ProofId)

pub fn Question.goal(self) -> Str {
  match self {
    :about(goal) => goal
    :by_proof(id) => id.name
  }
}

pub Question is Shown {
  fn text(self) -> Text {
    match self {
      :about(goal) => goal
      :by_proof(id) => "{id}"
    }
  }
}

pub data Support { reading_order: List<Step>, needed: Set<Text>, dependents: Set<Text> }

// `review` is of the whole paper. `unproved` has the open results with no proof of any kind.
pub data Outlook { review: Review, open: Set<Text>, unproved: Set<Text>, plan: List<ProofId>? }

pub type Explanation = established(Support) | unestablished(Outlook)

pub fn Explanation.of(paper: Paper, goal: Str) -> Explanation {
  claim (result is :established(_)) == chains.lists(chains.reading_order(paper), goal)
  claim if result is :established(support) {
    grounds.stands_alone(paper, support.reading_order, goal)
  }

  claim if result is :established(support) {
    every name: Text {
      support.needed.has(name) == grounds.depends_on(paper, goal, name)
        and support.dependents.has(name)
          == (chains.lists(chains.reading_order(paper), name)
            and grounds.depends_on(paper, name, goal))
    }
  }

  claim if result is :unestablished(outlook) {
    scope.are_behind(paper, goal, chains.names(chains.reading_order(paper)), outlook.open)
      and are_unproved(paper, outlook.open, outlook.unproved)
      and if outlook.plan is some(ids) {
        plans.is_plan(paper, ids, goal)
      } else {
        plans.is_beyond_rechecks(paper, goal)
      }
  }

  steps = chains.reading_order(paper)
  established = chains.names(steps)
  if established.has(goal) {
    return :established(Support.of(paper, established, grounds.steps_to(paper, steps, goal), goal))
  }

  open = scope.results_behind(paper, goal, leaving_out: established)
  :unestablished(Outlook {
    review: Review.of(paper),
    open,
    unproved: unproved(paper, open),
    plan: plans.find(paper, goal),
  })
}

// Explains the proof's result by way of that proof. Returns none if the proof doesn't count.
pub fn Explanation.by_proof(paper: Paper, id: ProofId) -> Explanation? {
  claim (result is not none) == grounds.counts(paper, id)
  claim if result is some(explanation) {
    explanation is :established(support)
      and grounds.stands_alone(paper, support.reading_order, id.name)
      and grounds.ends_by(paper, support.reading_order, id)
  }

  steps = chains.reading_order(paper)
  reading_order = try grounds.steps_by(paper, steps, id)
  :established(Support.of(paper, chains.names(steps), reading_order, id.name))
}

fn Support.of(paper: Paper, established: Set<Text>, take steps: List<Step>, goal: Str) -> Support {
  proved require grounds.stands_alone(paper, steps, goal)

  Support {
    needed: grounds.needed(paper, steps, goal),
    dependents: grounds.dependents(paper, established, goal),
    reading_order: steps,
  }
}

fn unproved(paper: Paper, open: Set<Text>) -> Set<Text> {
  claim are_unproved(paper, open, result)

  attempted = Set.of(paper.forms().map(form => copy form.proves.name))
  open.filter(name => paper.statements[name] is :stated(_) and not attempted.has(name))
}
