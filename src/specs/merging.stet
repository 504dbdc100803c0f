// What the claims mean by merging edits into a paper.
part of draft

// A statement is disputed exactly when the wordings differ, and then shows each author's words and
// no others. It's assumed exactly when they agree and nobody wants it proved.
pub spec fn is_merge_of(statement: Statement, entries: [Entry<Declaration>]) -> Bool {
  match statement {
    :assumed(wording) => every entry in entries {
      entry.value.wording == wording and entry.value.is_assumed
    }
    :stated(wording) => (every entry in entries { entry.value.wording == wording })
      and any entry in entries { not entry.value.is_assumed }
    :disputed(rivals) => rivals.size == entries.size
      and (every at, rival in rivals {
        rival.author == entries[at].id.author and rival.wording == entries[at].value.wording
      })
      and any one in entries {
        any other in entries { one.value.wording != other.value.wording }
      }
  }
}

// None of these edits had seen `made`, and it had seen those of its own author.
pub spec fn can_follow(edits: [Edit], made: Edit) -> Bool {
  every earlier in edits {
    not has_seen(earlier.stamp, made.stamp.id())
      and if earlier.stamp.author == made.stamp.author { has_seen(made.stamp, earlier.stamp.id()) }
  }
}

// One of the edits made this declaration, and none that declared the same name had seen it.
pub spec fn declaration_stands(edits: [Edit], name: Str, entry: Entry<Declaration>) -> Bool {
  (any made in edits {
    made.change is :set_statement(subject, declaration)
      and subject == name
      and is_entry_of(entry, made.stamp, declaration)
  })
    and every made in edits {
      if made.change is :set_statement(subject, _) and subject == name {
        not has_seen(made.stamp, entry.id)
      }
    }
}

// The same, for an edit that wrote, rechecked or retracted a proof.
pub spec fn revision_stands(edits: [Edit], id: ProofId, entry: Entry<List<Proof>>) -> Bool {
  (any made in edits {
    made.change is :set_proof(subject, forms)
      and subject == id
      and is_entry_of(entry, made.stamp, forms)
  })
    and every made in edits {
      if made.change is :set_proof(subject, _) and subject == id {
        not has_seen(made.stamp, entry.id)
      }
    }
}

pub spec fn has_same_premises(one: Proof, other: Proof) -> Bool {
  every name: Text { has_premise(one, name) == has_premise(other, name) }
}

pub spec fn agree_on_premises(forms: [Proof]) -> Bool {
  every one in forms {
    every other in forms { has_same_premises(one, other) }
  }
}

// An edit that left a proof with these forms retracted it, or kept it with other premises.
pub spec fn rejects(forms: [Proof], kept: Proof) -> Bool {
  forms.is_empty() or any form in forms { not has_same_premises(form, kept) }
}

// Of the edits to this proof that stand, one keeps it in a form that another rejects.
pub spec fn is_contested(edits: [Edit], id: ProofId) -> Bool {
  any one: Entry<List<Proof>> {
    any other: Entry<List<Proof>> {
      revision_stands(edits, id, one)
        and revision_stands(edits, id, other)
        and any kept in other.value { rejects(one.value, kept) }
    }
  }
}

pub spec fn lists_dispute(paper: Paper, id: ProofId) -> Bool {
  any dispute in paper.disputes { dispute.id == id }
}

// There's a party for each of these edits, with its author and the forms that it left.
pub spec fn are_parties_of(parties: [Party], entries: [Entry<List<Proof>>]) -> Bool {
  parties.size == entries.size and every at, party in parties {
    party.author == entries[at].id.author and party.forms == entries[at].value
  }
}

// Just the contested proofs are listed as disputed, once each and in order of name, with a party
// for each edit that stands, in order of author.
pub spec fn shows_disputes(paper: Paper, edits: [Edit]) -> Bool {
  (every id: ProofId { lists_dispute(paper, id) == is_contested(edits, id) })
    and paper.disputes.strictly_sorted((one, other) => one.id < other.id)
    and every dispute in paper.disputes {
      dispute.parties.strictly_sorted((one, other) => one.author < other.author)
        and any entries: List<Entry<List<Proof>>> {
          are_parties_of(dispute.parties, entries) and every entry: Entry<List<Proof>> {
            entries.has(entry) == revision_stands(edits, dispute.id, entry)
          }
        }
    }
}

// The paper has each statement that was ever declared, as merged from the declarations that stand,
// and has just the proofs that stand, whether or not they're suspended. A contested one is among
// its disputes, and nowhere else.
pub spec fn shows(paper: Paper, edits: [Edit]) -> Bool {
  (every name: Text {
    paper.statements.has(name) == any made in edits {
      made.change is :set_statement(subject, _) and subject == name
    }
  })
    and (every name, statement in paper.statements {
      any entries: List<Entry<Declaration>> {
        entries.size > 0 and is_merge_of(statement, entries) and every entry: Entry<Declaration> {
          entries.has(entry) == declaration_stands(edits, name, entry)
        }
      }
    })
    and shows_disputes(paper, edits)
    and every form: Proof {
      paper.proofs.has(form) == any id: ProofId {
        not is_contested(edits, id) and any entry: Entry<List<Proof>> {
          revision_stands(edits, id, entry) and entry.value.has(form)
        }
      }
    }
}

pub spec fn is_among(edits: [Edit], others: [Edit]) -> Bool {
  every made in edits {
    any other in others { identical(made, other) }
  }
}

pub spec fn is_declared(paper: Paper, name: Str, declaration: Declaration) -> Bool {
  statement = paper.statements.get(name) else return false
  match statement {
    :assumed(wording) => wording == declaration.wording and declaration.is_assumed
    :stated(wording) => wording == declaration.wording and not declaration.is_assumed
    :disputed(_) => false
  }
}

// The proof isn't disputed, and has just these forms.
pub spec fn is_settled(paper: Paper, id: ProofId, forms: [Proof]) -> Bool {
  not lists_dispute(paper, id) and every form: Proof {
    (paper.proofs.has(form) and is_named(form, id)) == forms.has(form)
  }
}

// The edit at `later` is the one at `earlier`, or had seen it, or had seen one that had, and so on.
pub spec fn comes_after(edits: [Edit], later: Int, earlier: Int) -> Bool {
  decreases max(later - earlier, 0)

  later == earlier
    or (0 <= earlier < later < edits.size and any next in earlier + 1..later + 1 {
      has_seen(edits[next].stamp, edits[earlier].stamp.id()) and comes_after(edits, later, next)
    })
}

pub spec fn revises(made: Edit, id: ProofId) -> Bool {
  made.change is :set_proof(subject, _) and subject == id
}

// The edit leaves the proof with the premises that this form has.
pub spec fn keeps_premises(made: Edit, form: Proof) -> Bool {
  made.change is :set_proof(_, forms) and any kept in forms { has_same_premises(kept, form) }
}

// Drafts of the same edits give the same paper, down to the order of its statements, proofs and
// disputes.
pub proof fn same_edits_same_paper(one: Draft, other: Draft) {
  require is_among(one.applied, other.applied), is_among(other.applied, one.applied)

  claim if one.paper() returns first and other.paper() returns second { identical(first, second) }

  if one.paper() returns first and other.paper() returns second {
    registers_agree(one, other)
    statements_agree(one, other, first, second)
    proofs_agree(one, other, first, second)
    disputes_agree(one, other, first.disputes, second.disputes)
  }
}
