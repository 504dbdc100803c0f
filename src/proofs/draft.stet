// Why a draft's paper follows from its edits.
part of draft

spec fn are_consistent(entries: [Entry<List<Proof>>]) -> Bool {
  every entry in entries { agree_on_premises(entry.value) }
}

spec fn has_disagreement(entries: [Entry<List<Proof>>]) -> Bool {
  opaque
  any one in entries {
    any other in entries {
      any kept in other.value { rejects(one.value, kept) }
    }
  }
}

spec fn holds_dispute(draft: Draft, id: ProofId) -> Bool {
  draft.proofs.get(id) is some(held) and has_disagreement(held.entries)
}

spec fn holds_form(draft: Draft, form: Proof) -> Bool {
  any _, held in draft.proofs {
    not has_disagreement(held.entries) and any entry in held.entries { entry.value.has(form) }
  }
}

spec fn is_dispute_of(draft: Draft, listed: Dispute) -> Bool {
  draft.proofs.get(listed.id) is some(held)
    and has_disagreement(held.entries)
    and are_parties_of(listed.parties, held.entries)
}

spec fn is_disputes_view(draft: Draft, disputes: [Dispute]) -> Bool {
  (every listed in disputes { is_dispute_of(draft, listed) })
    and disputes.strictly_sorted((one, other) => one.id < other.id)
    and every id: ProofId {
      if holds_dispute(draft, id) {
        any listed in disputes { listed.id == id }
      }
    }
}

// The paper in terms of the draft's registers.
spec fn is_view(draft: Draft, paper: Paper) -> Bool {
  (every name: Text { paper.statements.has(name) == draft.statements.has(name) })
    and (every name, statement in paper.statements {
      draft.statements.get(name) is some(held) and is_merge_of(statement, held.entries)
    })
    and is_disputes_view(draft, paper.disputes)
    and every form: Proof { paper.proofs.has(form) == holds_form(draft, form) }
}

proof fn view_shows_edits(draft: Draft, paper: Paper) {
  require is_view(draft, paper)

  claim shows(paper, draft.applied)

  prove every id: ProofId { holds_dispute(draft, id) == is_contested(draft.applied, id) }
}

spec fn distinct(forms: [Proof]) -> [Proof] {
  claim every form: Proof { result.has(form) == forms.has(form) }

  last = forms.last() else return []
  earlier = distinct(forms[..forms.size - 1])
  if earlier.has(last) { earlier } else { earlier + [last] }
}

spec fn forms_under(draft: Draft, id: ProofId) -> [Proof] {
  claim every form: Proof {
    result.has(form)
      == (draft.proofs.get(id) is some(held)
        and any entry in held.entries { entry.value.has(form) })
  }

  held = draft.proofs.get(id) else return []
  distinct(held.entries.flat_map(entry => entry.value))
}

spec fn listed_under(draft: Draft, id: ProofId) -> [Proof] {
  claim every form: Proof {
    result.has(form) == (not holds_dispute(draft, id) and forms_under(draft, id).has(form))
  }

  if holds_dispute(draft, id) { [] } else { forms_under(draft, id) }
}

proof fn listing_has_every_form(draft: Draft, ids: [ProofId]) {
  claim every form: Proof {
    ids.flat_map(id => listed_under(draft, id)).has(form)
      == any id in ids { listed_under(draft, id).has(form) }
  }
}

spec fn is_ascending<T: Exact + Ordered>(items: [T]) -> Bool {
  items.strictly_sorted((one, other) => one < other)
}

spec fn is_sorted_ids(draft: Draft, ids: [ProofId]) -> Bool {
  is_ascending(ids) and every id: ProofId { ids.has(id) == draft.proofs.has(id) }
}

spec fn is_sorted_view(draft: Draft, paper: Paper) -> Bool {
  is_ascending(paper.statements.keys()) and any ids: List<ProofId> {
    is_sorted_ids(draft, ids) and paper.proofs == ids.flat_map(id => listed_under(draft, id))
  }
}

spec fn has_same_registers(one: Draft, other: Draft) -> Bool {
  (every name: Text {
    identical(one.statements.get(name), other.statements.get(name))
  }) and every id: ProofId { identical(one.proofs.get(id), other.proofs.get(id)) }
}

proof fn registers_agree(one: Draft, other: Draft) {
  require is_among(one.applied, other.applied), is_among(other.applied, one.applied)

  claim has_same_registers(one, other)

  prove every name: Text {
    identical(one.statements.get(name), other.statements.get(name))
  } by {
    if one.statements.get(name) is some(first) and other.statements.get(name) is some(second) {
      same_members_sorted(first.entries, second.entries, (a, b) => a.id.author < b.id.author)
    }
  }

  prove every id: ProofId { identical(one.proofs.get(id), other.proofs.get(id)) } by {
    prove every entry: Entry<List<Proof>> {
      revision_stands(one.applied, id, entry) == revision_stands(other.applied, id, entry)
    }

    if one.proofs.get(id) is some(first) and other.proofs.get(id) is some(second) {
      same_members_sorted(first.entries, second.entries, (a, b) => a.id.author < b.id.author)
    }
  }
}

proof fn merges_agree(one: Statement, other: Statement, entries: [Entry<Declaration>]) {
  require entries.size > 0, is_merge_of(one, entries), is_merge_of(other, entries)

  claim identical(one, other)
}

proof fn statements_agree(one: Draft, other: Draft, first: Paper, second: Paper) {
  require has_same_registers(one, other), is_view(one, first), is_view(other, second)
  require is_sorted_view(one, first), is_sorted_view(other, second)

  claim identical(first.statements, second.statements)

  maps_go_by_entries()
  same_members_sorted(first.statements.keys(), second.statements.keys(), (a, b) => a < b)
  prove every name, statement in first.statements {
    identical(second.statements[name], statement)
  } by {
    merges_agree(second.statements[name], statement, one.statements[name].entries)
  }
}

proof fn proofs_agree(one: Draft, other: Draft, first: Paper, second: Paper) {
  require every id: ProofId { identical(one.proofs.get(id), other.proofs.get(id)) }
  require is_sorted_view(one, first), is_sorted_view(other, second)

  claim first.proofs == second.proofs

  prove every ids: List<ProofId> {
    every others: List<ProofId> {
      if is_sorted_ids(one, ids) and is_sorted_ids(other, others) {
        ids.flat_map(id => listed_under(one, id)) == others.flat_map(id => listed_under(other, id))
      }
    }
  } by {
    same_members_sorted(ids, others, (a, b) => a < b)
  }
}

proof fn disputes_agree(one: Draft, other: Draft, first: [Dispute], second: [Dispute]) {
  require every id: ProofId { identical(one.proofs.get(id), other.proofs.get(id)) }
  require is_disputes_view(one, first), is_disputes_view(other, second)

  claim first == second

  same_members_sorted(first, second, (a, b) => a.id < b.id)
}

spec fn is_held(draft: Draft, version: Version) -> Bool {
  draft.statements.get(version.name) is some(held)
    and every entry in held.entries { entry.value.wording == version.wording }
}

spec fn is_worded(draft: Draft, name: Str) -> Bool {
  draft.statements.get(name) is some(held)
    and every entry in held.entries { entry.value.wording == held.entries[0].value.wording }
}

spec fn can_pin(draft: Draft, id: ProofId, form: Proof) -> Bool {
  is_worded(draft, id.name) and every premise in form.premises { is_worded(draft, premise.name) }
}

spec fn is_pinned(draft: Draft, form: Proof, id: ProofId, names: [Text]) -> Bool {
  is_named(form, id)
    and uses_just(form, names)
    and is_held(draft, form.proves)
    and every premise in form.premises { is_held(draft, premise) }
}

// What a request looks up in the draft is what its author sees in the paper.
spec fn matches_screen(draft: Draft, screen: Paper) -> Bool {
  (every name: Text { is_worded(draft, name) == has_wording(screen, name) })
    and (every version: Version {
      if is_held(draft, version) { reads_as(screen, version) }
    })
    and every id: ProofId {
      every form: Proof {
        forms_under(draft, id).has(form) == has_form(screen, id, form)
      }
    }
}

proof fn view_matches(draft: Draft, screen: Paper) {
  require is_view(draft, screen)

  claim matches_screen(draft, screen)

  prove every id, held in draft.proofs {
    every entry in held.entries {
      every form in entry.value { is_named(form, id) }
    }
  }
}

spec fn can_recheck(draft: Draft, id: ProofId) -> Bool {
  opaque
  forms_under(draft, id).size > 0
    and agree_on_premises(forms_under(draft, id))
    and every form in forms_under(draft, id) { can_pin(draft, id, form) }
}

spec fn is_rechecked(draft: Draft, id: ProofId, forms: [Proof]) -> Bool {
  opaque
  before = forms_under(draft, id)
  forms.size == before.size and every at, form in forms {
    is_pinned(draft, form, id, before[at].premises.map(premise => premise.name))
  }
}

proof fn recheck_matches(draft: Draft, id: ProofId) {
  claim every screen: Paper {
    if matches_screen(draft, screen) { can_recheck(draft, id) == is_allowed(screen, :recheck(id)) }
  }

  claim every screen: Paper {
    every forms: List<Proof> {
      if matches_screen(draft, screen) and is_rechecked(draft, id, forms) {
        rechecks(screen, id, forms)
      }
    }
  }
}

proof fn recheck_keeps_agreement(draft: Draft, id: ProofId) {
  claim every forms: List<Proof> {
    if can_recheck(draft, id) and is_rechecked(draft, id, forms) { agree_on_premises(forms) }
  } by {
    if can_recheck(draft, id) and is_rechecked(draft, id, forms) {
      prove every at, form in forms { has_same_premises(form, forms_under(draft, id)[at]) }
    }
  }
}

proof fn only_one_statement_differs(one: Draft, other: Draft, changed: Str) {
  require identical(one.proofs, other.proofs)
  require every name: Text {
    name == changed or identical(one.statements.get(name), other.statements.get(name))
  }

  claim if one.paper() returns before and other.paper() returns after {
    differ_only_in(before, after, changed) and before.disputes == after.disputes
  }

  if one.paper() returns before and other.paper() returns after {
    proofs_agree(one, other, before, after)
    disputes_agree(one, other, before.disputes, after.disputes)
  }
}

proof fn only_one_proof_differs(one: Draft, other: Draft, changed: ProofId) {
  require identical(one.statements, other.statements)
  require every id: ProofId {
    id == changed or identical(one.proofs.get(id), other.proofs.get(id))
  }

  claim if one.paper() returns before and other.paper() returns after {
    differ_only_in_proof(before, after, changed)
  }

  if one.paper() returns before and other.paper() returns after {
    prove every form: Proof {
      if not is_named(form, changed) {
        before.proofs.has(form) == after.proofs.has(form)
          and is_written(before, form) == is_written(after, form)
      }
    } by {
      spec id = ProofId { name: form.proves.name, author: form.author, label: form.label }
      own_register_decides(one, before, id, form)
      own_register_decides(other, after, id, form)
    }
  }
}

proof fn own_register_decides(draft: Draft, paper: Paper, id: ProofId, form: Proof) {
  require is_view(draft, paper), is_named(form, id)

  claim is_written(paper, form) == forms_under(draft, id).has(form)
  claim paper.proofs.has(form) == listed_under(draft, id).has(form)

  view_matches(draft, paper)
  prove every other: ProofId {
    if forms_under(draft, other).has(form) { other == id }
  }
}

// A declaration that has seen all the other edits is the only one that stands.
pub proof fn last_word_stands(draft: Draft, name: Str, declaration: Declaration) {
  require draft.applied.last() is some(made)
    and made.change is :set_statement(subject, declared)
    and subject == name
    and declared == declaration
    and every earlier in draft.applied[..draft.applied.size - 1] {
      has_seen(made.stamp, earlier.stamp.id())
    }

  claim if draft.paper() returns paper { is_declared(paper, name, declaration) }

  prove every entry in draft.statements[name].entries { entry.value == declaration }
}

// The same goes for an edit to a proof.
pub proof fn last_revision_stands(draft: Draft, id: ProofId, forms: [Proof]) {
  require draft.applied.last() is some(made)
    and made.change is :set_proof(subject, revised)
    and subject == id
    and revised == forms
    and every earlier in draft.applied[..draft.applied.size - 1] {
      has_seen(made.stamp, earlier.stamp.id())
    }

  require is_in_order(draft.applied)

  claim if draft.paper() returns paper { is_settled(paper, id, forms) }

  made = draft.applied[draft.applied.size - 1]
  if made.change is :set_proof(_, value) {
    prove revision_stands(draft.applied, id, Entry { id: made.stamp.id(), value })
  }

  prove every entry in draft.proofs[id].entries { entry.value == forms }
  prove not holds_dispute(draft, id)
  prove every form: Proof { forms_under(draft, id).has(form) == forms.has(form) }

  if draft.paper() returns paper { view_matches(draft, paper) }
}

pub proof fn settled_recheck_means(before: Paper, draft: Draft, id: ProofId, forms: [Proof]) {
  require rechecks(before, id, forms)

  claim if draft.paper() returns after
      and differ_only_in_proof(before, after, id)
      and is_settled(after, id, forms) {
    is_after_recheck(before, after, id)
  }

  if draft.paper() returns after
      and differ_only_in_proof(before, after, id)
      and is_settled(after, id, forms) {
    prove every form: Proof {
      if has_form(after, id, form) { after.proofs.has(form) }
    } by {
      own_register_decides(draft, after, id, form)
    }

    renewed_forms_mean(before, after, id, forms)
  }
}

proof fn renewed_forms_mean(before: Paper, after: Paper, id: ProofId, forms: [Proof]) {
  require rechecks(before, id, forms),
    differ_only_in_proof(before, after, id),
    is_settled(after, id, forms)
  require every form: Proof {
    if has_form(after, id, form) { after.proofs.has(form) }
  }

  claim is_after_recheck(before, after, id)

  prove every form in forms {
    every shown: Proof {
      if renews(form, shown, id) {
        has_same_premises(form, shown) and has_same_premises(shown, form)
      }
    }
  }
}

pub spec fn is_in_order(edits: [Edit]) -> Bool {
  every later in 0..edits.size {
    every earlier in 0..later { not has_seen(edits[earlier].stamp, edits[later].stamp.id()) }
  }
}

spec fn is_last_word(edits: [Edit], id: ProofId, at: Int) -> Bool {
  0 <= at < edits.size and revises(edits[at], id) and every made in edits {
    if revises(made, id) { not has_seen(made.stamp, edits[at].stamp.id()) }
  }
}

// Follows the edits that replaced this one, to one that stands.
spec fn heir(edits: [Edit], id: ProofId, at: Int) -> Int {
  require is_in_order(edits), 0 <= at < edits.size, revises(edits[at], id)
  claim result >= at and is_last_word(edits, id, result) and comes_after(edits, result, at)
  decreases edits.size - at

  next = edits.find_where(made => revises(made, id) and has_seen(made.stamp, edits[at].stamp.id()))
    else return at
  heir(edits, id, next)
}

// A form that counts has the premises of every edit that stands, and so of this edit's heir.
pub proof fn heir_keeps_what_counts(
  paper: Paper,
  edits: [Edit],
  id: ProofId,
  at: Int,
  form: Proof,
) {
  require shows(paper, edits), is_in_order(edits), 0 <= at < edits.size, revises(edits[at], id)
  require paper.proofs.has(form), is_named(form, id)

  claim any later in at..edits.size {
    comes_after(edits, later, at)
      and revises(edits[later], id)
      and keeps_premises(edits[later], form)
  }

  last = edits[heir(edits, id, at)]
  prove not is_contested(edits, id) and any entry: Entry<List<Proof>> {
    revision_stands(edits, id, entry) and entry.value.has(form)
  }

  if last.change is :set_proof(_, forms) {
    prove revision_stands(edits, id, Entry { id: last.stamp.id(), value: forms })

    // Otherwise the proof would be contested, and the form wouldn't be in the paper.
    prove not rejects(forms, form)
    prove has_same_premises(forms[0], form)
  }
}
