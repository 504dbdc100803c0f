// What the claims mean by carrying out a request. `screen` is the paper that its author sees.
part of draft

// A change to one proof can't bring in a form of another, or forms with different premises.
pub spec fn is_well_formed(change: Change) -> Bool {
  if change is :set_proof(id, forms) {
    agree_on_premises(forms) and every form in forms { is_named(form, id) }
  }
}

pub spec fn is_named(form: Proof, id: ProofId) -> Bool {
  form.proves.name == id.name and form.author == id.author and form.label == id.label
}

// The proof has this form on the screen, perhaps as kept by a party to a dispute.
pub spec fn has_form(screen: Paper, id: ProofId, form: Proof) -> Bool {
  is_named(form, id)
    and (screen.proofs.has(form) or any dispute in screen.disputes {
      any party in dispute.parties { party.forms.has(form) }
    })
}

// A request is refused only for naming a proof that isn't on the author's screen, or a result that
// is missing or disputed there, or for rechecking a proof that was kept with different premises.
pub spec fn is_allowed(screen: Paper, request: Request) -> Bool {
  match request {
    :declare(_, _) => true
    :write_proof(name, _, premises) => has_wording(screen, name)
      and every premise in premises { has_wording(screen, premise) }
    :recheck(id) => has_wording(screen, id.name)
      and (any form: Proof { has_form(screen, id, form) })
      and every form: Proof {
        if has_form(screen, id, form) {
          (every premise in form.premises { has_wording(screen, premise.name) })
            and every other: Proof {
              if has_form(screen, id, other) { has_same_premises(form, other) }
            }
        }
      }
    :retract(id) => any form: Proof { has_form(screen, id, form) }
  }
}

pub spec fn has_wording(screen: Paper, name: Str) -> Bool {
  screen.statements.get(name) is some(:assumed(_) | :stated(_))
}

// The change does what was asked. A new or rechecked proof is tied to the wordings on its author's
// screen, for its result and for every premise, and no premise is dropped or added.
pub spec fn carries_out(screen: Paper, author: Str, request: Request, change: Change) -> Bool {
  match request {
    :declare(name, declaration) => change == :set_statement(name, declaration)
    :write_proof(name, label, premises) => change is :set_proof(id, [form])
      and id.name == name
      and id.author == author
      and id.label == label
      and is_named(form, id)
      and uses_just(form, premises)
      and is_up_to_date(screen, form)
    :recheck(id) =>
      change is :set_proof(subject, forms) and subject == id and rechecks(screen, id, forms)
    :retract(id) => change is :set_proof(subject, []) and subject == id
  }
}

// Each form of the proof is brought up to date, and none is lost or made up.
pub spec fn rechecks(screen: Paper, id: ProofId, forms: [Proof]) -> Bool {
  opaque
  (every form in forms {
    is_up_to_date(screen, form)
      and any shown: Proof { has_form(screen, id, shown) and renews(form, shown, id) }
  })
    and every shown: Proof {
      if has_form(screen, id, shown) {
        any form in forms { renews(form, shown, id) }
      }
    }
}

pub spec fn renews(form: Proof, shown: Proof, id: ProofId) -> Bool {
  is_named(form, id) and uses_just(form, shown.premises.map(premise => premise.name))
}

pub spec fn uses_just(form: Proof, names: [Text]) -> Bool {
  (every premise in form.premises { names.has(premise.name) }) and every name in names {
    any premise in form.premises { premise.name == name }
  }
}

pub spec fn differ_only_in_proof(before: Paper, after: Paper, id: ProofId) -> Bool {
  opaque
  (every name: Text { before.statements.get(name) == after.statements.get(name) })
    and every form: Proof {
      is_named(form, id)
        or (before.proofs.has(form) == after.proofs.has(form)
          and is_written(before, form) == is_written(after, form))
    }
}

// All that a recheck does to its author's paper. The proof is current and undisputed, with the
// premises that it had, and nothing else has changed.
pub spec fn is_after_recheck(before: Paper, after: Paper, id: ProofId) -> Bool {
  opaque
  differ_only_in_proof(before, after, id)
    and (every form: Proof {
      if has_form(after, id, form) {
        after.proofs.has(form) and is_up_to_date(after, form) and has_form_like(before, id, form)
      }
    })
    and every form: Proof {
      if has_form(before, id, form) { has_form_like(after, id, form) }
    }
}

pub spec fn has_form_like(screen: Paper, id: ProofId, form: Proof) -> Bool {
  any other: Proof {
    has_form(screen, id, other) and has_same_premises(form, other)
  }
}
