import random
import ./draft { Refusal }
import ./ledger { Ledger, id_of }
import ./network { Faults }
import ./paper { ProofId }
import ./review { Review }
import ./samples { assume, follows, state }

type Author = ann | bob | cat

fn three_laptops() -> World {
  var world = World()
  for author in Author.all { world.join(author.name) }
  world
}

test "a crash loses news that wasn't saved, and it comes again" {
  var world = three_laptops()
  world.set_faults(Faults { loss: 0, repeat: 0, delay: 0 })
  world.write("ann", state("lemma", "L"))
  for _ in 0..2 { world.tick() }
  expect world.paper("bob") == world.paper("ann")

  world.crash("bob")
  world.restart("bob")
  expect world.paper("bob") == Paper {}

  world.sync()
  world.crash("bob")
  world.restart("bob")
  expect world.paper("bob") == world.paper("ann")
}

test "an edit is passed on while its author is down, on the worst network" {
  var world = three_laptops()
  world.set_faults(Faults { loss: 99, repeat: 100, delay: 50 })
  world.split([["cat"]])
  world.write("ann", state("lemma", "L"))
  world.sync()
  expect world.paper("cat") == Paper {}

  world.crash("ann")
  world.split([])
  world.sync()
  expect world.paper("cat").statements["lemma"] == :stated("L")
}

// The sessions below are compared with two models, each of which has its own kinds of work. What
// happens to the laptops in between is the same for both.
type Event = toggle_power | leave | heal | tick
type Turn<Work> = work(Work) | event(Event)

data Stage { world: World, down: Set<Text> = Set() }

fn Stage.new(seed: Int) -> Stage {
  var world = three_laptops()
  world.seed(seed)
  Stage { world }
}

fn Stage.play(edit self, author: Str, event: Event) {
  match event {
    :toggle_power => if @down.add(author) {
      @world.crash(author)
    } else {
      @down.swap_remove(author)
      @world.restart(author)
    }
    :leave => @world.split([[author]])
    :heal => @world.split([])
    :tick => for _ in 0..3 { @world.tick() }
  }
}

// Restarts and reconnects every laptop, and waits for them to agree.
fn Stage.recover(edit self) {
  for name in @down { @world.restart(name) }
  @down.clear()
  @world.split([])
  @world.sync()
}

type Topic = lemma | theorem
type Move = reword(Topic) | write_proof(Topic) | retract(Topic)

// The first model knows nothing of edits or messages. Each wording and each label is used once, and
// has to last unless its replacer or retracter had it on their screen.
data Model { written: Set<Text> = Set(), removed: Set<Text> = Set() }

fn wordings(paper: Paper, topic: Topic) -> List<Text> {
  statement = paper.statements.get(topic.name) else return []
  match statement {
    :assumed(wording) | :stated(wording) => [wording]
    :disputed(rivals) => rivals.map(rival => rival.wording)
  }
}

fn Model.play(edit self, edit world: World, author: Str, move: Move) {
  fresh = "w{@written.size}"
  match move {
    :reword(topic) => {
      @removed.extend(wordings(world.paper(author), topic))
      @written.add(fresh)
      world.write(author, state(topic.name, fresh))
    }
    :write_proof(topic) => if wordings(world.paper(author), topic).size == 1 {
      @written.add(fresh)
      world.write(author, :write_proof(topic.name, fresh, []))
    }
    :retract(topic) => {
      paper = world.paper(author)
      argument = paper.proofs.first_where(other => other.proves.name == topic.name) else return
      @removed.add(argument.label)
      world.write(author, :retract(ProofId {
        name: topic.name,
        author: argument.author,
        label: argument.label,
      }))
    }
  }
}

fn check_session(seed: Int, turns: [(Author, Turn<Move>)]) {
  var stage = Stage(seed), model = Model {}
  for (author, turn) in turns {
    match turn {
      :work(move) => if not stage.down.has(author.name) {
        model.play(edit stage.world, author.name, move)
      }
      :event(event) => stage.play(author.name, event)
    }
  }

  stage.recover()
  paper = stage.world.paper("ann")
  for author in Author.all { expect "{stage.world.paper(author.name)}" == "{paper}" }
  kept = Topic.all.flat_map(topic => wordings(paper, topic))
    + paper.proofs.map(argument => copy argument.label)
  expect kept.sorted() == model.written.difference(model.removed).keys().sorted()
}

test "the laptops end up agreeing, and lose nothing unseen" (
  seed: Int,
  turns: List<(Author, Turn<Move>)>,
) {
  check_session(seed, turns)
}

test "the same holds in long sessions" {
  var kinds = List<Turn<Move>>()
  for event in [Event.toggle_power, :leave, :heal, :tick, :tick, :tick] {
    kinds.push(:event(event))
  }

  for topic in Topic.all {
    kinds.extend([:work(:reword(topic)), :work(:write_proof(topic)), :work(:retract(topic))])
  }

  for seed in 0..100 {
    var rng = random.new(seed)
    check_session(
      seed,
      List.filled_by(200, _ => (Author.all[rng.below(3)], kinds[rng.below(kinds.size)])),
    )
  }
}

// The second model is the ledger, whose sessions make every kind of request. They have few names,
// wordings and labels, so that authors rewrite proofs and go back to old words.
type Name = a | b | c
type Wording = first | second
type Label = p | q

type Action =
  | assume(Name, Wording)
  | state(Name, Wording)
  | write_proof(Name, Label, premises: List<Name>)
  | recheck(choice: u8)
  | retract(choice: u8)

// `met` names the situations that came up, to show that the sessions reach the hard ones.
data Trial { stage: Stage, ledger: Ledger, met: Set<Text> = Set() }

// Which of the ledger's acts have reached this laptop. That's all that the model is told.
fn Trial.known(self, name: Str) -> Set<Int> {
  ids = @stage.world.laptop(name).history.edits.map(made => made.stamp.id())
  Set.of(ids.map(id => @ledger.acts_of(id.author)[id.index]))
}

// A choice past the end of the paper names a proof that may be retracted, or may never have
// existed.
fn chosen_proof(paper: Paper, choice: u8) -> ProofId {
  ids = paper.proofs.map(id_of) + paper.disputes.map(dispute => copy dispute.id)
  ids.get(Int(choice) % (ids.size + 1)) else ProofId { name: "a", author: "ann", label: "p" }
}

fn Trial.request(edit self, author: Str, request: Request) {
  before = @stage.world.paper(author)
  had = @known(author)
  @ledger.record(author, had, request) catch refusal {
    expect @stage.world.write(author, request) fails Refusal(given) and given == refusal
    @met.add(
      if refusal is :disputed_proof(_) { "a recheck that can't settle" } else { "a refusal" }
    )
    return
  }

  @stage.world.write(author, request)
  after = @stage.world.paper(author)
  if after.disputes.size < before.disputes.size {
    @met.add(match request {
      :recheck(_) => "settled by a recheck"
      :retract(_) => "settled by a retraction"
      else => "settled by a rewrite"
    })
  }

  if request is :declare(name, _) {
    if before.statements.keys().any(other => {
      other != name and not follows(before, other) and follows(after, other)
    }) {
      @met.add("a proof that returns")
    }
  } else if before.proofs.size == after.proofs.size and before.proofs != after.proofs {
    @met.add(if request is :recheck(_) { "a recheck for new words" } else { "a rewrite" })
  }
}

fn Trial.play(edit self, author: Str, action: Action) {
  match action {
    :assume(name, wording) => @request(author, assume(name.name, wording.name))
    :state(name, wording) => @request(author, state(name.name, wording.name))
    :write_proof(name, label, premises) =>
      @request(author, :write_proof(name.name, label.name, premises.map(other => copy other.name)))
    :recheck(choice) => @request(author, :recheck(chosen_proof(@stage.world.paper(author), choice)))
    :retract(choice) => @request(author, :retract(chosen_proof(@stage.world.paper(author), choice)))
  }
}

fn Trial.check(edit self, name: Str) {
  known = @known(name)
  expect known.has_all(Set.of(@ledger.acts_of(name))) and @ledger.is_whole(known)

  // Texts are compared, since `==` ignores the order of the statements.
  paper = @stage.world.paper(name)
  expect "{paper}" == "{@ledger.paper(known)}"
  expect not paper.proofs.any(form => @ledger.is_withdrawn(known, form))
  review = Review.of(paper)
  expect review.reading_order.map(step => copy step.name).sorted()
    == paper.statements.keys().filter(other => follows(paper, other))

  if review.verdicts.any(verdict => verdict is :circular(_)) { @met.add("a circle") }
  if paper.statements.any((_, statement) => statement is :disputed(_)) { @met.add("a dispute") }
  if Set.of(paper.proofs.map(id_of)).size < paper.proofs.size { @met.add("a proof in two forms") }
  if paper.disputes.size > 0 { @met.add("a disputed proof") }
}

// Returns the situations that came up.
fn check_against_ledger(seed: Int, turns: [(Author, Turn<Action>)]) -> Set<Text> {
  var trial = Trial { stage: Stage(seed), ledger: Ledger() }
  trial.request("ann", assume("a", "first"))
  trial.request("bob", state("b", "first"))
  trial.stage.world.sync()
  for (author, turn) in turns {
    match turn {
      :work(action) => if not trial.stage.down.has(author.name) { trial.play(author.name, action) }
      :event(event) => trial.stage.play(author.name, event)
    }

    if not trial.stage.down.has(author.name) { trial.check(author.name) }
  }

  trial.stage.recover()
  for author in Author.all {
    expect trial.known(author.name) == trial.ledger.everything()
    trial.check(author.name)
  }

  trial.met
}

test "after each turn, a laptop shows just what the ledger says of the edits that it has" (
  seed: Int,
  turns: List<(Author, Turn<Action>)>,
) {
  _ = check_against_ledger(seed, turns)
}

fn random_turn(edit rng: random.Rng) -> Turn<Action> {
  name = Name.all[rng.below(3)]
  wording = Wording.all[rng.below(2)]
  match rng.below(20) {
    0 | 1 => :work(:assume(name, wording))
    2 | 3 => :work(:state(name, wording))
    4..=8 => {
      label = Label.all[rng.below(2)]
      premises = List.filled_by(rng.below(4), _ => Name.all[rng.below(3)])
      :work(:write_proof(name, label, premises))
    }
    9..=11 => :work(:recheck(u8(rng.below(256))))
    12 => :work(:retract(u8(rng.below(256))))
    13 => :event(:toggle_power)
    14 => :event(:leave)
    15 => :event(:heal)
    else => :event(:tick)
  }
}

test "long sessions match the ledger too, and reach each hard case" {
  set_time_limit(120s)
  var met = Set<Text>()
  for seed in 0..40 {
    var rng = random.new(seed)
    turns = List.filled_by(100, _ => (Author.all[rng.below(3)], random_turn(edit rng)))
    met.add_all(check_against_ledger(seed, turns))
  }

  expect met.keys().sorted() == [
    "a circle",
    "a dispute",
    "a disputed proof",
    "a proof in two forms",
    "a proof that returns",
    "a recheck for new words",
    "a recheck that can't settle",
    "a refusal",
    "a rewrite",
    "settled by a recheck",
    "settled by a retraction",
    "settled by a rewrite",
  ]
}
