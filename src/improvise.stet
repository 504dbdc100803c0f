// Makes up a script in which coauthors work at random, through splits and crashes.
import cli
import random
import ./draft { have_same_premises }
import ./paper { Paper, Proof }
import ./session { Session }
import ./world { max_laptops }

pub type Positive = Int where it >= 1
pub type LaptopCount = Int where 1 <= it <= max_laptops

pub data Options {
  seed: Size = 0,            // the same seed gives the same script
  laptops: LaptopCount = 3,  // how many coauthors there are
  results: Positive = 8,     // how many results the authors choose among
  steps: Size = 60,          // how many edits, waits and mishaps to make up
}

pub Options is cli.Cli

table Move    | weight: F64 {
  declare     | 4.0
  write_proof | 8.0
  recheck     | 3.0
  retract     | 1.0
  wait        | 6.0
  crash       | 1.0
  split       | 1.0
  heal        | 2.0
}

// Each line is carried out as it's written, so that authors only mention what has reached them.
type Improviser {
  options: Options,
  rng: random.Rng,
  session: Session,
  down: Set<Text>,
  lines: List<Text>,
}

// The script ends by reconnecting the laptops and showing each one.
pub fn script(options: Options) -> List<Text> {
  authors = List.filled_by(options.laptops, index => "author{index + 1}")
  var improviser = Improviser {
    options,
    rng: random.stream(options.seed, 1),
    session: Session(),
    down: Set(),
    lines: [],
  }

  improviser.add("seed {options.seed}")
  improviser.add("laptops {authors.join(" ")}")
  improviser.add("author1: assume axiom: What everyone takes for granted.")
  improviser.add("sync")
  for _ in 0..options.steps {
    author = authors[improviser.rng.below(authors.size)]
    line = improviser.next_line(author)
    improviser.add(line)
  }

  for author in improviser.down.keys() { improviser.add("restart {author}") }
  improviser.add("heal")
  improviser.add("sync")
  for author in authors { improviser.add("show {author}") }
  improviser.lines
}

fn Improviser.add(edit self, line: Str) {
  _ = @session.run_line(line) catch _ { panic("an improvised line was refused") }
  @lines.push(line)
}

fn Improviser.next_line(edit self, author: Str) -> Text {
  if @down.swap_remove(author) { return "restart {author}" }
  chosen = @rng.weighted(Move.all.map(move => move.weight)) else panic("the weights are positive")
  match Move.all[chosen] {
    :declare => @declaration(author)
    :write_proof => @new_proof(author) else @declaration(author)
    :recheck => @old_proof(author, "recheck") else @declaration(author)
    :retract => @old_proof(author, "retract") else @declaration(author)
    :wait => "tick {@rng.between(1, 5)}"
    :crash => {
      @down.add(author)
      "crash {author}"
    }
    :split => "split {author}"
    :heal => "heal"
  }
}

// There are few wordings, so that authors sometimes agree, or go back to an old one.
fn Improviser.declaration(edit self, author: Str) -> Text {
  verb = if @rng.chance(0.1) { "assume" } else { "state" }
  "{author}: {verb} lemma{@rng.between(1, @options.results)}: Wording {@rng.between(1, 2)}."
}

fn Improviser.new_proof(edit self, author: Str) -> Text? {
  usable = @paper(author).statements.filter((_, statement) => statement is not :disputed(_)).keys()
  name = try @rng.choice(usable.filter(other => other != "axiom"))
  others = usable.filter(other => other != name)
  if others.is_empty() { return none }
  count = @rng.between(1, min(2, others.size))
  premises = @rng.sample(others, count)
  "{author}: prove {name} by idea{@rng.between(1, 2)} from {premises.join(", ")}"
}

fn Improviser.old_proof(edit self, author: Str, verb: Str) -> Text? {
  paper = @paper(author)
  choices = all_forms(paper)
  argument = try @rng.choice(choices)
  forms = choices.filter(other => {
    other.proves.name == argument.proves.name
      and other.author == argument.author
      and other.label == argument.label
  })

  if forms.any(form => touches_dispute(paper, form)) { return none }
  if verb == "recheck" and not have_same_premises(forms) { return none }
  "{author}: {verb} {argument.id()}"
}

// Disputed proofs are among them, so that authors sometimes settle one.
fn all_forms(paper: Paper) -> List<Proof> {
  disputed = paper.disputes.flat_map(dispute => dispute.sides.flat_map(side => side.forms))
  (paper.proofs + Set.of(disputed).keys()).sorted_by(form => form.id())
}

fn touches_dispute(paper: Paper, argument: Proof) -> Bool {
  paper.statements[argument.proves.name] is :disputed(_)
    or argument.premises.any(premise => paper.statements[premise.name] is :disputed(_))
}

fn Improviser.paper(self, author: Str) -> Paper {
  @session.world.paper(author) catch _ { panic("only a running laptop takes a turn") }
}
