// What the claims mean by a form being in a paper.
part of paper

pub spec fn is_written(paper: Paper, form: Proof) -> Bool {
  paper.proofs.has(form) or any dispute in paper.disputes {
    any party in dispute.parties { party.forms.has(form) }
  }
}
