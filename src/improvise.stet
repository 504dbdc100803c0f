// Makes up a script in which coauthors work at random, through splits and crashes.
import cli
import random
import ./draft { have_same_premises }
import ./paper { Paper, Proof }
import ./session { Session }
import ./world { max_laptops }

pub type Positive = Int where it >= 1
pub type LaptopCount = Int where 1 <= it <= max_laptops

pub data Options {
  seed: Size = 0,            // the same seed gives the same script
  laptops: LaptopCount = 3,  // how many coauthors there are
  results: Positive = 8,     // how many results the authors choose among
  steps: Size = 60,          // how many edits, waits and mishaps to make up
}

pub Options is cli.Cli

table Move    | weight: F64 {
  declare     | 4.0
  write_proof | 8.0
  recheck     | 3.0
  retract     | 1.0
  wait        | 6.0
  crash       | 1.0
  split       | 1.0
  heal        | 2.0
}

// Each line is carried out as it's written, so that authors only mention what has reached them.
type Improviser {
  options: Options,
  rng: random.Rng,
  session: Session,
  down: Set<Text>,
  lines: List<Text>,
}

// The script ends by reconnecting the laptops and showing each one.
pub fn script(options: Options) -> List<Text> {
  authors = List.filled_by(options.laptops, index => "author{index + 1}")
  var improviser = Improviser {
    options,
    rng: random.stream(options.seed, 1),
    session: Session(),
    down: Set(),
    lines: [],
  }

  improviser.add("seed {options.seed}")
  improviser.add("laptops {authors.join(" ")}")
  improviser.add("author1: assume axiom: What everyone takes for granted.")
  improviser.add("sync")
  for _ in 0..options.steps {
    author = authors[improviser.rng.below(authors.size)]
    line = improviser.next_line(author)
    improviser.add(line)
  }

  for author in improviser.down.keys() { improviser.add("restart {author}") }
  improviser.add("heal")
  improviser.add("sync")
  for author in authors { improviser.add("show {author}") }
  improviser.lines
}

fn Improviser.add(edit self, line: Str) {
  _ = @session.run_line(line) catch _ { panic("an improvised line was refused") }
  @lines.push(line)
}

fn Improviser.next_line(edit self, author: Str) -> Text {
  if @down.swap_remove(author) { return "restart {author}" }
  chosen = @rng.weighted(Move.all.map(move => move.weight)) else panic("the weights are positive")
  match Move.all[chosen] {
    :declare => @declaration(author)
    :write_proof => @new_proof(author) else @declaration(author)
    :recheck => @recheck(author) else @declaration(author)
    :retract => @retraction(author) else @declaration(author)
    :wait => "tick {@rng.between(1, 5)}"
    :crash => {
      @down.add(author)
      "crash {author}"
    }
    :split => "split {author}"
    :heal => "heal"
  }
}

// There are few wordings, so that authors sometimes agree, or go back to an old one.
fn Improviser.declaration(edit self, author: Str) -> Text {
  verb = if @rng.chance(0.1) { "assume" } else { "state" }
  "{author}: {verb} lemma{@rng.between(1, @options.results)}: Wording {@rng.between(1, 2)}."
}

fn Improviser.new_proof(edit self, author: Str) -> Text? {
  usable = @paper(author).statements.filter((_, statement) => statement is not :disputed(_)).keys()
  name = try @rng.choice(usable.filter(other => other != "axiom"))
  others = usable.filter(other => other != name)
  if others.is_empty() { return none }
  count = @rng.between(1, min(2, others.size))
  premises = @rng.sample(others, count)
  "{author}: prove {name} by idea{@rng.between(1, 2)} from {premises.join(", ")}"
}

fn Improviser.recheck(edit self, author: Str) -> Text? {
  forms = try @choose_proof(author)
  if have_same_premises(forms) { "{author}: recheck {forms[0].id()}" } else { none }
}

fn Improviser.retraction(edit self, author: Str) -> Text? {
  forms = try @choose_proof(author)
  "{author}: retract {forms[0].id()}"
}

// Returns all the forms of a random proof, or none if the choice touches a disputed statement.
fn Improviser.choose_proof(edit self, author: Str) -> List<Proof>? {
  paper = @paper(author)
  choices = candidates(paper)
  id = (try @rng.choice(choices)).id()
  forms = choices.filter(form => form.id() == id)
  if forms.any(form => touches_dispute(paper, form)) { none } else { forms }
}

// Disputed proofs are among them, so that authors sometimes settle one. Unlike `Paper.forms`, this
// has each form once, however many coauthors kept it, and is in order of name. Changing either
// would change the script that a seed gives.
fn candidates(paper: Paper) -> List<Proof> {
  (paper.proofs + Set.of(paper.disputed_forms()).keys()).sorted_by(form => form.id())
}

fn touches_dispute(paper: Paper, argument: Proof) -> Bool {
  paper.statements[argument.proves.name] is :disputed(_)
    or argument.premises.any(premise => paper.statements[premise.name] is :disputed(_))
}

fn Improviser.paper(self, author: Str) -> Paper {
  @session.world.paper(author) catch _ { panic("only a running laptop takes a turn") }
}
