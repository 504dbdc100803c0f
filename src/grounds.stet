// What one established result rests on, and what rests on it.
import ./chains { Basis, Step, follows_without, has_no_repeats, has_premise, is_chain, lists }
import ./circles
import ./draft { is_named }
import ./paper { Paper, Proof, ProofId }
import ./scope

part specs/grounds, proofs/grounds

// Cuts a reading order down to the goal, what the proof given for it uses, what theirs use, and so
// on. Nothing is left if the goal isn't established.
pub fn steps_to(paper: Paper, steps: [Step], goal: Str) -> List<Step> {
  proved require is_chain(paper, steps), has_no_repeats(steps)
  claim if lists(steps, goal) { stands_alone(paper, result, goal) } else { result.is_empty() }
  claim every step in result { steps.has(step) }

  var wanted = Set<Text>()
  wanted.add(goal)
  for at, step in reverse steps {
    invariant wanted.has(goal)
    invariant every done in at..steps.size { has_its_premises(paper, wanted, steps[done]) }
    invariant is_last_wanted(steps, wanted, goal)

    proof premises_come_earlier(paper, steps, at)
    if wanted.has(step.name) and step.basis is :proved_by(position) {
      wanted.extend(paper.proofs[position].premise_names())
    }
  }

  proof wanted_steps_stand(paper, steps, wanted)
  proof wanted_steps_end(steps, wanted, goal)
  steps.filter(step => wanted.has(step.name))
}

// Like `steps_to`, but the last step is by this proof. Returns none if the proof doesn't count.
pub fn steps_by(paper: Paper, steps: [Step], id: ProofId) -> List<Step>? {
  proved require chains.is_full_chain(paper, steps), has_no_repeats(steps)
  proved require chains.proves_no_assumption(paper, steps)
  claim (result is not none) == counts(paper, id)
  claim if result is some(route) {
    stands_alone(paper, route, id.name) and ends_by(paper, route, id)
  }

  claim if any step in steps { is_by(paper, step, id) } {
    result == steps_to(paper, steps, id.name)
  }

  proof given_proofs_are_valid(paper, steps)

  // `show` lists the form that's in its reading order first, even if the paper has another earlier.
  if steps.any(step => step.basis is :proved_by(given) and paper.proofs[given].id() == id) {
    return steps_to(paper, steps, id.name)
  }

  var route = steps_around(paper, steps, id.name)
  earlier = chains.names(route)
  position = try paper.proofs.find_where(form => form.id() == id and is_ready(paper, earlier, form))
  route.push(Step { name: id.name, basis: :proved_by(position) })
  steps_to(paper, route, id.name)
}

// A reading order of all that's established without one result, which stays close to `steps`.
//
// Each result takes its turn in that order, with the first of its proofs that's ready, starting
// with the one given there. So nothing changes for a result whose steps already avoid that one. Any
// that's passed over gets a second turn, in an order where it's sure to have a proof ready.
fn steps_around(paper: Paper, steps: [Step], avoided: Str) -> List<Step> {
  proved require chains.is_full_chain(paper, steps), has_no_repeats(steps)
  proved require chains.proves_no_assumption(paper, steps)
  claim is_chain(paper, result) and has_no_repeats(result)
  claim every name: Text { lists(result, name) == follows_without(paper, name, avoided) }

  var trial = copy paper
  turns = steps + order_without(edit trial, avoided)
  prove is_chain(paper, turns[steps.size..])
  choices = bases_by_result(paper, steps)
  var route = List<Step>(), placed = Set<Text>()
  for at, turn in turns {
    invariant is_chain(paper, route) and has_no_repeats(route) and not placed.has(avoided)
    invariant every name: Text { placed.has(name) == lists(route, name) }
    invariant every done in steps.size..at { placed.has(turns[done].name) }

    if turn.name == avoided or placed.has(turn.name) { continue }
    prove if at >= steps.size {
      chains.is_justified(paper, route, turn) and offers(choices, turn.name, turn.basis)
    } by {
      second_turn_is_justified(paper, turns, steps.size, at, route)
    }

    basis = choices[turn.name].first_where(choice => match choice {
      :assumption => true
      :proved_by(position) => is_ready(paper, placed, paper.proofs[position])
    }) else continue

    route.push(Step { name: turn.name, basis })
    placed.add(turn.name)
  }

  route
}

// Each result's basis in `steps`, and then all of its proofs. That's the order of `show`.
fn bases_by_result(paper: Paper, steps: [Step]) -> Map<Text, List<Basis>> {
  proved require is_chain(paper, steps)
  claim every step in steps { offers(result, step.name, step.basis) }
  claim every position, argument in paper.proofs {
    offers(result, argument.proves.name, :proved_by(position))
  }

  claim every name, choices in result {
    every basis in choices { is_basis_for(paper, name, basis) }
  }

  var bases = Map<Text, List<Basis>>()
  for step in steps { bases.get_or_insert(step.name, []).push(step.basis) }
  for position, argument in paper.proofs {
    bases.get_or_insert(argument.proves.name, []).push(:proved_by(position))
  }

  bases
}

// Whether the proof can be read straight after these results.
fn is_ready(paper: Paper, earlier: Set<Text>, argument: Proof) -> Bool {
  paper.is_current(argument) and argument.premises.all(premise => earlier.has(premise.name))
}

// The other results whose rewording would take the goal's checkmark. `steps` is a reading order for
// the goal, which can do without anything else, so only those are tried.
pub fn needed(paper: Paper, steps: [Step], goal: Str) -> Set<Text> {
  proved require is_chain(paper, steps), lists(steps, goal)
  claim every name: Text { result.has(name) == depends_on(paper, goal, name) }

  var trial = scope.excerpt_for(paper, goal), found = Set<Text>()
  spec excerpt = trial
  for at, step in steps {
    invariant is_same_paper(trial, excerpt)
    invariant every name: Text {
      found.has(name) == (lists(steps[..at], name) and depends_on(paper, goal, name))
    }

    proof scope.excerpt_needs_the_same(paper, goal, excerpt, step.name)
    proof chains.same_without_changed(excerpt, trial, step.name)
    if step.name == goal { continue }
    left = order_without(edit trial, step.name)
    if not left.any(other => other.name == goal) { found.add(step.name) }
  }

  found
}

// The other results that would lose their checkmarks if the goal were reworded.
pub fn dependents(paper: Paper, established: Set<Text>, goal: Str) -> Set<Text> {
  claim every name: Text {
    result.has(name) == (established.has(name) and depends_on(paper, name, goal))
  }

  var trial = copy paper
  left = chains.names(order_without(edit trial, goal))
  established.filter(name => name != goal and not left.has(name))
}

// The statement is taken out and put back, which saves copying the paper for each try.
fn order_without(edit paper: Paper, name: Str) -> List<Step> {
  claim is_same_paper(paper, old paper)
  claim is_chain(old paper, result)
  claim every other: Text {
    lists(result, other) == follows_without(old paper, other, name)
  }

  spec whole = paper
  removed = paper.statements.swap_remove(name)
  steps = chains.reading_order(paper)
  proof circles.removal_leaves_independent(whole, paper, steps, name)
  if removed is some(statement) { paper.statements[name] = statement }
  steps
}
