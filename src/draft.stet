// The merged state of a paper: what each edit does to it, and which edit an author's request
// becomes.
import ./chains { differ_only_in, has_premise, is_up_to_date, reads_as }
import ./paper { Dispute, Paper, Party, Proof, ProofId, Rival, Statement, Version, is_written }
import ./progress { Stamp }
import ./register { Entry, Register, has_seen, is_entry_of }

part specs/merging, specs/requests, proofs/draft

pub data Declaration { wording: Text, is_assumed: Bool }

// What an author asks for. It names results, and the author's draft supplies their versions.
pub type Request =
  | declare(name: Text, Declaration)
  | write_proof(name: Text, label: Text, premises: List<Text>)
  | recheck(ProofId)
  | retract(ProofId)

// A proof usually has one form. It has none once it's retracted, and several if coauthors kept it
// apart, with the same premises, for different wordings or in different orders.
pub type Change = set_statement(name: Text, Declaration) | set_proof(ProofId, forms: List<Proof>)

// The parts are frozen so that an edit is cheap to copy, to disks and into messages.
pub type Edit { pub readonly stamp: Frozen<Stamp>, pub readonly change: Frozen<Change> }
  claim is_well_formed(@change)

pub fn Edit.new(take stamp: Stamp, take change: Change) -> Edit {
  proved require is_well_formed(change)

  Edit { stamp: Frozen.of(stamp), change: Frozen.of(change) }
}

pub type Refusal =
  | unknown_result(Text)
  | disputed_result(Text)
  | unknown_proof(ProofId)
  | disputed_proof(ProofId)

pub Refusal is Shown {
  fn text(self) -> Text {
    match self {
      :unknown_result(name) => "this laptop has no statement of {name}"
      :disputed_result(name) => "{name} is disputed, so state it again first"
      :unknown_proof(id) => "this laptop has no proof of {id}"
      :disputed_proof(id) => "{id} is disputed, so its author must prove it again first"
    }
  }
}

pub type Draft {
  statements: Map<Text, Register<Declaration>>,
  proofs: Map<ProofId, Register<List<Proof>>>,
  pub readonly applied: ProofOnly<List<Edit>>,
}
  // A draft holds just the values that no edit has replaced, whatever order the edits came in.
  claim every name: Text {
    every entry: Entry<Declaration> {
      (@statements.get(name) is some(held) and held.entries.has(entry))
        == declaration_stands(@applied, name, entry)
    }
  }
  claim every id: ProofId {
    every entry: Entry<List<Proof>> {
      (@proofs.get(id) is some(held) and held.entries.has(entry))
        == revision_stands(@applied, id, entry)
    }
  }
  claim every name: Text {
    @statements.has(name) == any made in @applied {
      made.change is :set_statement(subject, _) and subject == name
    }
  }
  claim every _, held in @statements { held.entries.size > 0 }
  claim every _, held in @proofs { held.entries.size > 0 and are_consistent(held.entries) }

pub fn Draft.new() -> Draft {
  claim result.applied.is_empty()

  Draft { statements: Map(), proofs: Map(), applied: proof_only([]) }
}

// Every edit that this one had seen must have been applied already.
pub fn Draft.apply(edit self, made: Edit) {
  proved require can_follow(@applied, made)
  claim identical(@applied, old @applied + [made])

  // A declaration, from any author, leaves every proof and every other statement as it was.
  claim if made.change is :set_statement(name, _)
      and (old self).paper() returns before
      and @paper() returns after {
    differ_only_in(before, after, name) and before.disputes == after.disputes
  }

  // An edit to a proof leaves every statement and every other proof as it was.
  claim if made.change is :set_proof(id, _)
      and (old self).paper() returns before
      and @paper() returns after {
    differ_only_in_proof(before, after, id)
  }

  spec earlier = self
  @applied = proof_only(@applied + [made])
  match made.change {
    :set_statement(name, declaration) =>
      @statements.get_or_insert(name, Register()).write(made.stamp, declaration)
    :set_proof(id, forms) => @proofs.get_or_insert(id, Register()).write(made.stamp, forms)
  }

  proof if made.change is :set_statement(name, _) {
    only_one_statement_differs(earlier, self, name)
  }

  proof if made.change is :set_proof(id, _) { only_one_proof_differs(earlier, self, id) }
}

pub fn Draft.change_for(self, author: Str, request: Request) -> Change {
  claim if succeeds { is_well_formed(result) }
  claim if @paper() returns screen {
    succeeds == is_allowed(screen, request)
      and if succeeds { carries_out(screen, author, request, result) }
  }

  prove every screen: Paper {
    if is_view(self, screen) { matches_screen(self, screen) }
  } by {
    view_matches(self, screen)
  }

  match request {
    :declare(name, declaration) => :set_statement(name, declaration)
    :write_proof(name, label, premises) => {
      id = ProofId { name, author, label }
      :set_proof(id, [@pinned(id, premises)])
    }
    :recheck(id) => {
      proof recheck_matches(self, id)
      proof recheck_keeps_agreement(self, id)
      :set_proof(id, @rechecked(id))
    }
    :retract(id) => {
      _ = @forms_of(id)
      :set_proof(id, [])
    }
  }
}

// Everything is sorted by name, so that the order in which edits arrived leaves no trace.
pub fn Draft.paper(self) -> Paper {
  claim shows(result, @applied)
  claim is_view(self, result) and is_sorted_view(self, result)

  ids = @proofs.keys().sorted()
  prove is_sorted_ids(self, ids)
  paper = Paper {
    statements: Map.of(@statements.keys().sorted(), name => (copy name, merged(@statements[name]))),
    proofs: @undisputed_proofs(ids),
    disputes: @disputes(ids),
  }

  proof listing_has_every_form(self, ids)
  prove every form: Proof { paper.proofs.has(form) == holds_form(self, form) }
  proof view_shows_edits(self, paper)
  paper
}

fn Draft.undisputed_proofs(self, ids: [ProofId]) -> List<Proof> {
  proved require is_sorted_ids(self, ids)
  claim result == ids.flat_map(id => listed_under(self, id))

  ids.flat_map(id => @undisputed_forms(id))
}

fn Draft.undisputed_forms(self, id: ProofId) -> List<Proof> {
  claim result == listed_under(self, id)

  revisions = @proofs[id]
  if is_disputed(revisions) { [] } else { distinct_forms(revisions) }
}

fn Draft.disputes(self, ids: [ProofId]) -> List<Dispute> {
  proved require is_sorted_ids(self, ids)
  claim is_disputes_view(self, result)

  var found = List<Dispute>()
  for at, id in ids {
    invariant every listed in found { is_dispute_of(self, listed) and ids[..at].has(listed.id) }
    invariant every done in ids[..at] {
      if holds_dispute(self, done) {
        any listed in found { listed.id == done }
      }
    }

    revisions = @proofs[id]
    if is_disputed(revisions) { found.push(Dispute { id, parties: parties_of(revisions) }) }
  }

  found
}

fn Draft.rechecked(self, id: ProofId) -> List<Proof> {
  claim succeeds == can_recheck(self, id)
  claim if succeeds { is_rechecked(self, id, result) }

  forms = @forms_of(id)
  if not have_same_premises(forms) { fail Refusal.disputed_proof(id) }
  forms.map(form => @pinned(id, form.premise_names()))
}

// A proof of the current version of its result, from the current versions of its premises.
fn Draft.pinned(self, id: ProofId, premises: [Text]) -> Proof {
  claim succeeds == (is_worded(self, id.name) and every name in premises { is_worded(self, name) })
  claim if succeeds { is_pinned(self, result, id, premises) }

  Proof {
    author: id.author,
    label: id.label,
    proves: @version_of(id.name),
    premises: Set.of(premises).map(name => @version_of(name)),
  }
}

fn Draft.version_of(self, name: Str) -> Version {
  claim succeeds == is_worded(self, name)
  claim if succeeds { result.name == name and is_held(self, result) }

  statement = merged(@statements.get(name) else fail Refusal.unknown_result(name))
  wording = statement.wording() else fail Refusal.disputed_result(name)
  Version { name, wording }
}

fn Draft.forms_of(self, id: ProofId) -> List<Proof> {
  claim succeeds == (forms_under(self, id).size > 0)
  claim if succeeds { result == forms_under(self, id) }

  forms = distinct_forms(@proofs.get(id) else fail Refusal.unknown_proof(id))
  if forms.is_empty() { fail Refusal.unknown_proof(id) }
  forms
}

// Premises are compared by name, in any order.
pub fn have_same_premises(forms: [Proof]) -> Bool {
  claim result == agree_on_premises(forms)

  [first, _, ..] = forms else return true
  names = premise_set(first)
  forms.all(form => premise_set(form) == names)
}

fn premise_set(form: Proof) -> Set<Text> {
  claim every name: Text { result.has(name) == has_premise(form, name) }

  Set.of(form.premise_names())
}

// An edit that retracts a proof has no forms.
fn is_disputed(revisions: Register<List<Proof>>) -> Bool {
  proved require are_consistent(revisions.entries)
  claim result == has_disagreement(revisions.entries)

  if revisions.entries.size < 2 { return false }
  forms = distinct_forms(revisions)
  is_retracted = revisions.entries.any(entry => entry.value.is_empty())
  (is_retracted and not forms.is_empty()) or not have_same_premises(forms)
}

fn parties_of(revisions: Register<List<Proof>>) -> List<Party> {
  claim are_parties_of(result, revisions.entries)

  revisions.entries.map(entry => Party { author: entry.id.author, forms: entry.value })
}

fn distinct_forms(revisions: Register<List<Proof>>) -> List<Proof> {
  claim result == distinct(revisions.entries.flat_map(entry => entry.value))

  var forms = List<Proof>()
  for at, entry in revisions.entries {
    invariant forms == distinct(revisions.entries[..at].flat_map(other => other.value))

    spec earlier = revisions.entries[..at].flat_map(other => other.value)
    for count, form in entry.value {
      invariant forms == distinct(earlier + entry.value[..count])

      forms.push_unique(form)
    }
  }

  forms
}

fn merged(declarations: Register<Declaration>) -> Statement {
  require declarations.entries.size > 0

  claim is_merge_of(result, declarations.entries)

  entries = declarations.entries
  wording = entries[0].value.wording
  if entries.any(entry => entry.value.wording != wording) {
    return :disputed(entries.map(entry => Rival {
      author: entry.id.author,
      wording: entry.value.wording,
    }))
  }

  if entries.all(entry => entry.value.is_assumed) { :assumed(wording) } else { :stated(wording) }
}
