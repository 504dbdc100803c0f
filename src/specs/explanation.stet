// What the claims mean by a result with no proof yet, and what explanations promise.
part of explanation

pub spec fn are_unproved(paper: Paper, open: Set<Text>, names: Set<Text>) -> Bool {
  every name: Text {
    names.has(name)
      == (open.has(name)
        and paper.statements.get(name) is some(:stated(_))
        and not any form: Proof { is_written(paper, form) and form.proves.name == name })
  }
}

// Naming a proof never changes the two lists, and naming the one that's given anyway changes
// nothing.
pub proof fn naming_changes_only_the_route(paper: Paper, id: ProofId) {
  claim if Explanation.of(paper, id.name) returns explanation
      and Explanation.by_proof(paper, id) returns some(:established(named)) {
    explanation is :established(plain)
      and named.needed == plain.needed
      and named.dependents == plain.dependents
  }

  claim if Explanation.of(paper, id.name) returns :established(plain)
      and grounds.ends_by(paper, plain.reading_order, id)
      and Explanation.by_proof(paper, id) returns named {
    named == :established(plain)
  }
}

// Say that one result is given words that no proof was written for. Each list foretells exactly
// whether another result then loses its checkmark.
pub proof fn lists_foretell_rewording(before: Paper, after: Paper, changed: Text, name: Text) {
  require chains.differ_only_in(before, after, changed), chains.has_new_words(after, changed)

  claim if Explanation.of(before, name) returns :established(support)
      and chains.reading_order(after) returns steps {
    support.needed.has(changed) == (name != changed and not chains.lists(steps, name))
  }

  claim if Explanation.of(before, changed) returns :established(support)
      and chains.reading_order(before) returns earlier
      and chains.reading_order(after) returns steps {
    support.dependents.has(name)
      == (name != changed and chains.lists(earlier, name) and not chains.lists(steps, name))
  }

  if name != changed {
    chains.rewording_unsettles_exactly(before, after, changed, name)
  }
}
