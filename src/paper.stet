// A paper as one laptop sees it at one moment: its statements, and all of their proofs.

part specs/paper

// One version of a result's statement. The wording itself identifies the version, so coauthors who
// type the same words agree, and going back to old words goes back to the old version.
pub data Version { name: Text, wording: Text }

// The author is part of a proof's name, so coauthors who choose the same label don't collide.
pub data ProofId { name: Text, author: Text, label: Text }

ProofId is Ordered

// A proof's name prints as NAME by AUTHOR/LABEL. That's also how a script names it, which plans and
// improvised scripts rely on.
pub ProofId is Shown {
  fn text(self) -> Text { "{@name} by {@author}/{@label}" }
}

pub data Proof { author: Text, label: Text, proves: Version, premises: List<Version> }

pub fn Proof.id(self) -> ProofId {
  ProofId { name: @proves.name, author: @author, label: @label }
}

pub fn Proof.premise_names(self) -> List<Text> { @premises.map(premise => premise.name) }

// One of the wordings that coauthors gave a statement without seeing each other's.
pub data Rival { author: Text, wording: Text }

pub type Statement = assumed(Text) | stated(Text) | disputed(List<Rival>)

// A disputed statement has no current wording.
pub fn Statement.wording(self) -> Str? {
  match self {
    :assumed(wording) | :stated(wording) => wording
    :disputed(_) => none
  }
}

// A coauthor in a dispute, and what they did to the proof. They retracted it if there are no forms,
// and otherwise kept it, with the same premises in each form.
pub data Party { author: Text, forms: List<Proof> }

// A proof that coauthors disagree about. The parties are in order of author.
pub data Dispute { id: ProofId, parties: List<Party> }

// A disputed proof isn't among `proofs`, so it supports nothing and is part of no circle.
pub data Paper {
  statements: Map<Text, Statement> = Map(),
  proofs: List<Proof> = [],
  disputes: List<Dispute> = [],
}

// Whether the statement reads this way now.
pub fn Paper.has_version(self, version: Version) -> Bool {
  statement = @statements.get(version.name) else return false
  statement.wording() is some(wording) and wording == version.wording
}

// Whether what the proof proves, and all that it uses, still read as they did when it was written.
pub fn Paper.is_current(self, argument: Proof) -> Bool {
  @has_version(argument.proves) and argument.premises.all(premise => @has_version(premise))
}

// A disputed proof is still in the paper, but a retracted one isn't.
pub fn Paper.has_proof(self, id: ProofId) -> Bool {
  @proofs.any(form => form.id() == id) or @disputes.any(dispute => dispute.id == id)
}

// Every form of every proof, including those that a party to a dispute kept.
pub fn Paper.forms(self) -> List<Proof> {
  claim every form: Proof { result.has(form) == is_written(self, form) }

  @proofs + @disputed_forms()
}

// A form is here once for each party that kept it.
pub fn Paper.disputed_forms(self) -> List<Proof> {
  @disputes.flat_map(dispute => dispute.parties.flat_map(party => party.forms))
}
