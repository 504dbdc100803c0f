// Samples for tests, and a slow model of what follows in a paper, written from the spec's words.
import ./draft { Declaration, Request }
import ./paper { Paper, Proof, Rival, Statement, Version }

pub fn state(name: Str, wording: Str) -> Request {
  :declare(name, Declaration { wording, is_assumed: false })
}

pub fn assume(name: Str, wording: Str) -> Request {
  :declare(name, Declaration { wording, is_assumed: true })
}

fn original(name: Str) -> Version { Version { name, wording: "old" } }

// Each proof is a result followed by what it uses, as in "theorem lemma axiom". Every statement
// reads "old", and the proofs are labeled p0, p1 and so on.
pub fn paper_of(assumed: Str, proofs: [Str]) -> Paper {
  var paper = Paper {}
  for name in assumed.words() { paper.statements[name] = :assumed("old") }
  for position, line in proofs {
    versions = line.words().map(name => original(name))
    for version in versions {
      _ = paper.statements.get_or_insert(version.name, :stated("old"))
    }

    paper.proofs.push(Proof {
      author: "ann",
      label: "p{position}",
      proves: versions[0],
      premises: versions[1..],
    })
  }

  paper
}

// There are few names, so that generated proofs often form chains and circles.
pub type Name = a | b | c | d | e | f
pub type Rewording = assumed | stated | disputed

pub data Sketch {
  assumed: (Name, Name?),
  proofs: List<(Name, Name, Name?)>,
  change: (Name, Rewording)?,
}

pub fn Sketch.paper(self) -> Paper {
  lines = @proofs.map(((name, first, second)) => "{name.name} {first.name} {second?.name else ""}")
  var paper = paper_of("{@assumed.0.name} {@assumed.1?.name else ""}", lines.map(line => line[..]))
  if @change is some((name, how)) {
    paper.statements[name.name] = match how {
      :assumed => Statement.assumed("new")
      :stated => :stated("new")
      :disputed => :disputed([
        Rival { author: "ann", wording: "old" },
        Rival { author: "bob", wording: "new" },
      ])
    }
  }

  paper
}

pub fn reads_so(paper: Paper, version: Version) -> Bool {
  statement = paper.statements.get(version.name) else return false
  statement == :assumed(version.wording) or statement == :stated(version.wording)
}

pub fn is_up_to_date(paper: Paper, argument: Proof) -> Bool {
  reads_so(paper, argument.proves) and argument.premises.all(premise => reads_so(paper, premise))
}

// Searches backward for a chain of current proofs that ends in assumptions, and goes through
// nothing in `avoided`. A result is avoided while it's being proved, which rules out circles.
pub fn follows(paper: Paper, name: Str, avoided: [Text] = []) -> Bool {
  if avoided.any(other => other == name) { return false }
  if paper.statements.get(name) is some(:assumed(_)) { return true }
  var path = copy avoided
  path.push(name)
  lemmas = paper.statements.keys().filter(other => follows(paper, other, path))
  paper.proofs.any(argument => {
    argument.proves.name == name
      and is_up_to_date(paper, argument)
      and argument.premises.all(premise => lemmas.has(premise.name))
  })
}
