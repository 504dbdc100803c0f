// Why a draft's paper follows from its edits.
part of draft

spec fn holds_form(draft: Draft, form: Proof) -> Bool {
  any _, held in draft.proofs {
    any entry in held.entries { entry.value.has(form) }
  }
}

// The paper in terms of the draft's registers.
spec fn is_view(draft: Draft, paper: Paper) -> Bool {
  (every name: Text { paper.statements.has(name) == draft.statements.has(name) })
    and (every name, statement in paper.statements {
      draft.statements.get(name) is some(held) and is_merge_of(statement, held.entries)
    })
    and every form: Proof { paper.proofs.has(form) == holds_form(draft, form) }
}

proof fn view_shows_edits(draft: Draft, paper: Paper) {
  require is_view(draft, paper)

  claim shows(paper, draft.applied)
}

spec fn distinct(forms: [Proof]) -> [Proof] {
  claim every form: Proof { result.has(form) == forms.has(form) }

  last = forms.last() else return []
  earlier = distinct(forms[..forms.size - 1])
  if earlier.has(last) { earlier } else { earlier + [last] }
}

spec fn forms_under(draft: Draft, id: ProofId) -> [Proof] {
  claim every form: Proof {
    result.has(form)
      == (draft.proofs.get(id) is some(held)
        and any entry in held.entries { entry.value.has(form) })
  }

  held = draft.proofs.get(id) else return []
  distinct(held.entries.flat_map(entry => entry.value))
}

proof fn listing_has_every_form(draft: Draft, ids: [ProofId]) {
  claim every form: Proof {
    ids.flat_map(id => forms_under(draft, id)).has(form)
      == any id in ids { forms_under(draft, id).has(form) }
  }
}
