// The claims' terms for a laptop's edits, and what those edits say about its paper.
part of laptop

pub spec fn starts_with(edits: [Edit], earlier: [Edit]) -> Bool {
  earlier.size <= edits.size and identical(edits[..earlier.size], earlier)
}

pub spec fn carries(message: Message, made: Edit) -> Bool {
  message is :edits(edits) and is_in(edits, made)
}

// Laptops that have the same edits show the same paper, whatever order those came in.
pub proof fn same_edits_same_paper(one: Laptop, other: Laptop) {
  require draft.is_among(one.history.edits, other.history.edits)
  require draft.is_among(other.history.edits, one.history.edits)

  claim if one.paper() returns first and other.paper() returns second { identical(first, second) }

  draft.same_edits_same_paper(one.draft, other.draft)
}

// Say that the edit at `mine` retracted a proof, or gave it other premises than `form` has. Then
// that form counts only if an edit that came after mine put its premises back.
pub proof fn withdrawn_form_stays_out(laptop: Laptop, mine: Int, id: ProofId, form: Proof) {
  require laptop.history.edits.get(mine) is some(made)
    and draft.revises(made, id)
    and not draft.keeps_premises(made, form)
  require draft.is_named(form, id)

  claim if laptop.paper() returns paper and paper.proofs.has(form) {
    any later, made in laptop.history.edits {
      later != mine
        and draft.comes_after(laptop.history.edits, later, mine)
        and draft.revises(made, id)
        and draft.keeps_premises(made, form)
    }
  }

  if laptop.paper() returns paper and paper.proofs.has(form) {
    draft.heir_keeps_what_counts(paper, laptop.history.edits, id, mine, form)
  }
}
