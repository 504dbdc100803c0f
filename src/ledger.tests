// A slow model of merging, written from the rules in README.md and NOTES.md. It lists all that any
// coauthor has done, with what their laptop had at the time, and has no version vectors or
// registers.
import ./draft { Declaration, Refusal, Request }
import ./paper { Dispute, Paper, Party, Proof, ProofId, Rival, Statement, Version }

type Subject = statement(Text) | argument(ProofId)

// An act is known by its position in the ledger.
data Act {
  author: Text,
  had: Set<Int>,
  subject: Subject,
  declared: Declaration? = none,
  forms: List<Proof> = [],
}

pub type Ledger { acts: List<Act> }

pub fn Ledger.new() -> Ledger { Ledger { acts: [] } }

pub fn Ledger.everything(self) -> Set<Int> { Set.of(List.filled_by(@acts.size, at => at)) }

pub fn Ledger.acts_of(self, author: Str) -> List<Int> {
  @everything().filter(at => @acts[at].author == author).keys()
}

// Whether these acts include all that their authors had.
pub fn Ledger.is_whole(self, known: Set<Int>) -> Bool {
  known.all(at => known.has_all(@acts[at].had))
}

// Whether someone retracted this form or changed its premises, and nobody who had seen that put it
// back. This doesn't use the rule for disputes.
pub fn Ledger.is_withdrawn(self, known: Set<Int>, form: Proof) -> Bool {
  edits = known.filter(at => @acts[at].subject == :argument(id_of(form)))
  keeping = edits.filter(at => @acts[at].forms.map(sorted_premises).has(sorted_premises(form)))
  edits.difference(keeping).any(mine => not keeping.any(other => @acts[other].had.has(mine)))
}

// Records the request of an author whose laptop has these acts, or says why it has to be refused.
pub fn Ledger.record(edit self, author: Str, had: Set<Int>, request: Request) {
  screen = @paper(had)
  act = match request {
    :declare(name, declared) => Act { author, had, subject: :statement(name), declared }
    :write_proof(name, label, premises) => {
      id = ProofId { name, author, label }
      Act { author, had, subject: :argument(id), forms: [as_worded(screen, id, premises)] }
    }
    :recheck(id) => {
      shown = shown_forms(screen, id)
      if Set.of(shown.map(sorted_premises)).size > 1 { fail Refusal.disputed_proof(id) }
      forms = shown.map(form => {
        as_worded(screen, id, form.premises.map(premise => copy premise.name))
      })

      Act { author, had, subject: :argument(id), forms }
    }
    :retract(id) => {
      _ = shown_forms(screen, id)
      Act { author, had, subject: :argument(id) }
    }
  }

  @acts.push(act)
}

// What a laptop that has these acts should show.
pub fn Ledger.paper(self, known: Set<Int>) -> Paper {
  standing = known.keys()
    .filter(at => {
      not known.any(other => @acts[other].had.has(at) and @acts[other].subject == @acts[at].subject)
    })
    .map(at => copy @acts[at])
    .sorted_by(act => copy act.author)

  var declarations = Map<Text, List<(Text, Declaration)>>(), paper = Paper {}
  for act in standing {
    if act.subject is :statement(name) and act.declared is some(declared) {
      declarations.get_or_insert(name, []).push((act.author, declared))
    }

    :argument(id) = act.subject else continue
    edits = standing.filter(other => other.subject == act.subject)
    if edits.any(one => edits.any(other => disagree(one, other))) {
      parties = edits.map(other => Party { author: other.author, forms: other.forms })
      paper.disputes.push_unique(Dispute { id, parties })
    } else {
      for form in act.forms { paper.proofs.push_unique(form) }
    }
  }

  for name in declarations.keys().sorted() { paper.statements[name] = merge(declarations[name]) }
  paper.proofs.sort_by(form => id_of(form))
  paper.disputes.sort_by(dispute => copy dispute.id)
  paper
}

// The first retracts a proof that the second keeps, or they keep it with different premises.
fn disagree(one: Act, other: Act) -> Bool {
  other.forms.any(theirs => {
    one.forms.is_empty() or one.forms.any(form => sorted_premises(form) != sorted_premises(theirs))
  })
}

pub fn id_of(form: Proof) -> ProofId {
  ProofId { name: form.proves.name, author: form.author, label: form.label }
}

pub fn sorted_premises(form: Proof) -> List<Text> {
  form.premises.map(premise => copy premise.name).sorted()
}

fn merge(declarations: [(Text, Declaration)]) -> Statement {
  [wording] = Set.of(declarations.map(((_, declared)) => copy declared.wording)).keys()
    else return :disputed(declarations.map(((author, declared)) => Rival {
      author,
      wording: declared.wording,
    }))

  needs_proof = declarations.any(((_, declared)) => not declared.is_assumed)
  if needs_proof { :stated(wording) } else { :assumed(wording) }
}

fn shown_forms(screen: Paper, id: ProofId) -> List<Proof> {
  var forms = screen.proofs.filter(form => id_of(form) == id)
  for dispute in screen.disputes.filter(other => other.id == id) {
    for form in dispute.parties.flat_map(party => party.forms) { forms.push_unique(form) }
  }

  if forms.is_empty() { fail Refusal.unknown_proof(id) }
  forms
}

fn as_worded(screen: Paper, id: ProofId, names: [Text]) -> Proof {
  proves = shown_version(screen, id.name)
  var premises = List<Version>()
  for name in names { premises.push_unique(shown_version(screen, name)) }
  Proof { author: id.author, label: id.label, proves, premises }
}

fn shown_version(screen: Paper, name: Str) -> Version {
  match screen.statements.get(name) else fail Refusal.unknown_result(name) {
    :assumed(wording) | :stated(wording) => Version { name, wording }
    :disputed(_) => fail Refusal.disputed_result(name)
  }
}
