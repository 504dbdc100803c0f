// Finds rechecks that would establish a result. A recheck is tried out by adding the proof's
// renewal to a copy of the paper. That's the same proof, tied to the current wordings.
import ./chains
import ./draft
import ./grounds
import ./paper { Paper, Proof, ProofId, Version }
import ./scope

// The proofs to recheck, in order of result, author and label. None of them can be left out, though
// another plan may be shorter. There's no plan if rechecks alone can't establish the goal.
pub fn find(paper: Paper, goal: Str) -> List<ProofId>? {
  section = scope.excerpt(paper, goal)
  enough = try enough_renewals(section, goal)
  needed = without_spares(section, enough, goal)
  Set.of(needed.map(form => form.id())).keys().sorted()
}

// The renewals that the goal's reading order would use, if all that can be rechecked were.
fn enough_renewals(paper: Paper, goal: Str) -> List<Proof>? {
  trial = Paper { ..paper, proofs: paper.proofs + renewals(paper) }
  steps = grounds.steps_to(trial, chains.reading_order(trial), goal)
  if steps.is_empty() { return none }

  var used = List<Proof>()
  for step in steps {
    if step.basis is :proved_by(position) and position >= paper.proofs.size {
      used.push(trial.proofs[position])
    }
  }

  used
}

// Even a renewal that a reading order uses may be spare, since another can bring back a waiting
// proof that does its job. One pass is enough, as dropping a renewal never makes another spare.
fn without_spares(paper: Paper, renewed: [Proof], goal: Str) -> List<Proof> {
  var trial = Paper { ..paper, proofs: paper.proofs + renewed }
  for position in reverse paper.proofs.size..trial.proofs.size {
    form = trial.proofs.remove(position)
    left = chains.reading_order(trial)
    if not left.any(step => step.name == goal) { trial.proofs.push(form) }
  }

  trial.proofs.split_off(paper.proofs.size)
}

// One for each proof that needs a recheck, and wouldn't be refused one.
fn renewals(paper: Paper) -> List<Proof> {
  current = Set.of(paper.proofs.filter(form => paper.is_current(form)).map(form => form.id()))
  var found = List<Proof>()
  for id, forms in paper.forms().group_by(form => form.id()) {
    if current.has(id) or not draft.have_same_premises(forms) { continue }
    if renewal(paper, forms[0]) is some(form) { found.push(form) }
  }

  found
}

// There's none if the proof's result, or one that it uses, is disputed.
fn renewal(paper: Paper, form: Proof) -> Proof? {
  var premises = List<Version>()
  for premise in form.premises { premises.push(try current_version(paper, premise.name)) }
  Proof { ..form, proves: try current_version(paper, form.proves.name), premises }
}

fn current_version(paper: Paper, name: Str) -> Version? {
  statement = try paper.statements.get(name)
  Version { name, wording: try statement.wording() }
}
