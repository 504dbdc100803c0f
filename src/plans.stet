// Finds rechecks that would establish a result. A recheck is tried out by adding the proof's
// renewal to a copy of the paper. That's the same proof, tied to the current wordings.
import ./chains { Chain, Step, is_assumed, is_full_chain, is_up_to_date, lists }
import ./draft { has_form, has_wording }
import ./grounds
import ./paper { Paper, Proof, ProofId, Version, is_written }
import ./scope

part specs/plans, proofs/plans

// The proofs to recheck, in order of result, author and label. None of them can be left out, though
// another plan may be shorter. There's no plan if rechecks alone can't establish the goal.
pub fn find(paper: Paper, goal: Str) -> List<ProofId>? {
  claim if result is some(ids) {
    is_plan(paper, ids, goal)
  } else {
    is_beyond_rechecks(paper, goal)
  }

  excerpt = scope.excerpt_for(paper, goal)
  proof excerpt_has_same_plans(paper, excerpt, goal)
  enough = try enough_renewals(excerpt, goal)
  needed = without_spares(excerpt, enough, goal)
  ids = Set.of(needed.map(form => form.id())).keys().sorted()
  prove every id: ProofId { ids.has(id) == ids_of(needed).has(id) }
  proof more_rechecks_establish(excerpt, ids_of(needed), ids, goal)
  prove is_plan(excerpt, ids, goal)
  ids
}

// The renewals that the goal's reading order would use, if all that can be rechecked were.
fn enough_renewals(paper: Paper, goal: Str) -> List<Proof>? {
  claim if result is some(used) {
    is_trimmed(paper, used, used.size, goal)
  } else {
    is_beyond_rechecks(paper, goal)
  }

  trial = Paper { ..paper, proofs: paper.proofs + renewals(paper) }
  spec renewed = trial.proofs[paper.proofs.size..]
  order = chains.reading_order(trial)
  proof trial_tells(paper, renewed, trial, order, goal)
  proof all_renewals_tell(paper, renewed, goal)
  steps = grounds.steps_to(trial, order, goal)
  if steps.is_empty() { return none }

  var used = List<Proof>()
  for step in steps {
    if step.basis is :proved_by(position) and position >= paper.proofs.size {
      used.push(trial.proofs[position])
    }
  }

  proof used_renewals_establish(paper, used, trial, steps, goal)
  used
}

// Even a renewal that a reading order uses may be spare, since another can bring back a waiting
// proof that does its job. One pass is enough, as dropping a renewal never makes another spare.
fn without_spares(paper: Paper, renewed: [Proof], goal: Str) -> List<Proof> {
  proved require is_trimmed(paper, renewed, renewed.size, goal)
  claim is_trimmed(paper, result, 0, goal)

  first = paper.proofs.size
  var trial = Paper { ..paper, proofs: paper.proofs + renewed }
  for position in reverse first..trial.proofs.size {
    invariant is_trimmed(paper, trial.proofs[first..], position - first, goal)

    spec rest = trial.proofs[first..].without(position - first)
    proof one_more_is_tried(paper, trial.proofs[first..], position - first, goal)
    form = trial.proofs.remove(position)
    left = chains.reading_order(trial)
    proof trial_tells(paper, rest, trial, left, goal)
    if not left.any(step => step.name == goal) { trial.proofs.push(form) }
  }

  trial.proofs.split_off(first)
}

// One for each proof that needs a recheck, and wouldn't be refused one.
fn renewals(paper: Paper) -> List<Proof> {
  claim renews_all(paper, result) and every form in result { is_renewal(paper, form) }

  current = Set.of(paper.proofs.filter(form => paper.is_current(form)).map(form => form.id()))
  prove every id in current { has_current_form(paper, id) }
  by_id = forms_by_id(paper)
  var found = List<Proof>()
  for id, forms in by_id {
    invariant every form in found { is_renewal(paper, form) }
    invariant every done, _ in by_id {
      _rest.has(done)
        or current.has(done)
        or not may_recheck(paper, done)
        or any form in found { id_of(form) == done }
    }

    if not current.has(id) and renewal(paper, forms) is some(form) { found.push(form) }
  }

  found
}

fn forms_by_id(paper: Paper) -> Map<ProofId, List<Proof>> {
  claim every id, forms in result {
    forms.size > 0 and id_of(forms[0]) == id and are_forms_of(paper, id, forms)
  }

  claim every id: ProofId { result.has(id) or not may_recheck(paper, id) }

  paper.forms().group_by(form => form.id())
}

// There's none if a recheck of the proof that has these forms would be refused.
fn renewal(paper: Paper, forms: [Proof]) -> Proof? {
  proved require forms.size > 0, are_forms_of(paper, id_of(forms[0]), forms)
  claim if result is some(form) {
    id_of(form) == id_of(forms[0]) and is_renewal(paper, form)
  } else {
    not may_recheck(paper, id_of(forms[0]))
  }

  prove has_form(paper, id_of(forms[0]), forms[0])
  if draft.have_same_premises(forms) { up_to_date(paper, forms[0]) } else { none }
}

fn up_to_date(paper: Paper, form: Proof) -> Proof? {
  claim (result is not none)
    == (has_wording(paper, form.proves.name)
      and every premise in form.premises { has_wording(paper, premise.name) })
  claim if result is some(twin) { is_up_to_date(paper, twin) and is_twin(twin, form) }

  var premises = List<Version>()
  for premise in form.premises { premises.push(try current_version(paper, premise.name)) }

  Proof { ..form, proves: try current_version(paper, form.proves.name), premises }
}

fn current_version(paper: Paper, name: Str) -> Version? {
  statement = try paper.statements.get(name)
  Version { name, wording: try statement.wording() }
}
