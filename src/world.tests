import random
import ./draft { Refusal }
import ./ledger { Ledger, id_of }
import ./network { Faults }
import ./paper { ProofId }
import ./review { Review }
import ./samples { assume, follows, state }

type Author = ann | bob | cat

fn three_laptops() -> World {
  var world = World()
  for author in Author.all { world.join(author.name) }
  world
}

test "a crash loses news that wasn't saved, and it comes again" {
  var world = three_laptops()
  world.set_faults(Faults { loss: 0, repeat: 0, delay: 0 })
  world.write("ann", state("lemma", "L"))
  for _ in 0..2 { world.tick() }
  expect world.paper("bob") == world.paper("ann")

  world.crash("bob")
  world.restart("bob")
  expect world.paper("bob") == Paper {}

  world.sync()
  world.crash("bob")
  world.restart("bob")
  expect world.paper("bob") == world.paper("ann")
}

test "an edit is passed on while its author is down, on the worst network" {
  var world = three_laptops()
  world.set_faults(Faults { loss: 99, repeat: 100, delay: 50 })
  world.split([["cat"]])
  world.write("ann", state("lemma", "L"))
  world.sync()
  expect world.paper("cat") == Paper {}

  world.crash("ann")
  world.split([])
  world.sync()
  expect world.paper("cat").statements["lemma"] == :stated("L")
}

type Topic = lemma | theorem
type Move = reword(Topic) | write_proof(Topic) | retract(Topic) | toggle_power | leave | heal | tick

// The model knows nothing of edits or messages. Each wording and each label is used once, and has
// to last unless its replacer or retracter had it on their screen.
data Model { written: Set<Text> = Set(), removed: Set<Text> = Set(), down: Set<Text> = Set() }

fn wordings(paper: Paper, topic: Topic) -> List<Text> {
  statement = paper.statements.get(topic.name) else return []
  match statement {
    :assumed(wording) | :stated(wording) => [wording]
    :disputed(rivals) => rivals.map(rival => rival.wording)
  }
}

fn play(edit world: World, edit model: Model, author: Str, move: Move) {
  if model.down.has(author) and move is :reword(_) | :write_proof(_) | :retract(_) { return }
  fresh = "w{model.written.size}"
  match move {
    :reword(topic) => {
      model.removed.extend(wordings(world.paper(author), topic))
      model.written.add(fresh)
      world.write(author, state(topic.name, fresh))
    }
    :write_proof(topic) => if wordings(world.paper(author), topic).size == 1 {
      model.written.add(fresh)
      world.write(author, :write_proof(topic.name, fresh, []))
    }
    :retract(topic) => {
      paper = world.paper(author)
      argument = paper.proofs.first_where(other => other.proves.name == topic.name) else return
      model.removed.add(argument.label)
      world.write(author, :retract(ProofId {
        name: topic.name,
        author: argument.author,
        label: argument.label,
      }))
    }
    :toggle_power => if model.down.add(author) {
      world.crash(author)
    } else {
      model.down.swap_remove(author)
      world.restart(author)
    }
    :leave => world.split([[author]])
    :heal => world.split([])
    :tick => for _ in 0..3 { world.tick() }
  }
}

fn check_session(seed: Int, moves: [(Author, Move)]) {
  var world = three_laptops(), model = Model {}
  world.seed(seed)
  for (author, move) in moves { play(edit world, edit model, author.name, move) }
  for name in model.down { world.restart(name) }
  world.split([])
  world.sync()

  paper = world.paper("ann")
  for author in Author.all { expect "{world.paper(author.name)}" == "{paper}" }
  kept = Topic.all.flat_map(topic => wordings(paper, topic))
    + paper.proofs.map(argument => copy argument.label)
  expect kept.sorted() == model.written.difference(model.removed).keys().sorted()
}

test "the laptops end up agreeing, and lose nothing unseen" (
  seed: Int,
  moves: List<(Author, Move)>,
) {
  check_session(seed, moves)
}

test "the same holds in long sessions" {
  var kinds: List<Move> = [:toggle_power, :leave, :heal, :tick, :tick, :tick]
  for topic in Topic.all {
    kinds.extend([:reword(topic), :write_proof(topic), :retract(topic)])
  }

  for seed in 0..100 {
    var rng = random.new(seed)
    check_session(
      seed,
      List.filled_by(200, _ => (Author.all[rng.below(3)], kinds[rng.below(kinds.size)])),
    )
  }
}

// The sessions below make every kind of request. They have few names, wordings and labels, so that
// authors rewrite proofs and go back to old words.
type Name = a | b | c
type Wording = first | second
type Label = p | q

type Turn =
  | assume(Name, Wording)
  | state(Name, Wording)
  | write_proof(Name, Label, premises: List<Name>)
  | recheck(choice: u8)
  | retract(choice: u8)
  | toggle_power
  | leave
  | heal
  | tick

// `met` names the situations that came up, to show that the sessions reach the hard ones.
data Trial { world: World, ledger: Ledger, down: Set<Text> = Set(), met: Set<Text> = Set() }

// Which of the ledger's acts have reached this laptop. That's all that the model is told.
fn Trial.known(self, name: Str) -> Set<Int> {
  ids = @world.laptop(name).history.edits.map(made => made.stamp.id())
  Set.of(ids.map(id => @ledger.acts_of(id.author)[id.index]))
}

// A choice past the end of the paper names a proof that may be retracted, or may never have
// existed.
fn chosen_proof(paper: Paper, choice: u8) -> ProofId {
  ids = paper.proofs.map(id_of) + paper.disputes.map(dispute => copy dispute.id)
  ids.get(Int(choice) % (ids.size + 1)) else ProofId { name: "a", author: "ann", label: "p" }
}

fn Trial.request(edit self, author: Str, request: Request) {
  before = @world.paper(author)
  had = @known(author)
  @ledger.record(author, had, request) catch refusal {
    expect @world.write(author, request) fails Refusal(given) and given == refusal
    @met.add(
      if refusal is :disputed_proof(_) { "a recheck that can't settle" } else { "a refusal" }
    )
    return
  }

  @world.write(author, request)
  after = @world.paper(author)
  if after.disputes.size < before.disputes.size {
    @met.add(match request {
      :recheck(_) => "settled by a recheck"
      :retract(_) => "settled by a retraction"
      else => "settled by a rewrite"
    })
  }

  if request is :declare(name, _) {
    if before.statements.keys().any(other => {
      other != name and not follows(before, other) and follows(after, other)
    }) {
      @met.add("a proof that returns")
    }
  } else if before.proofs.size == after.proofs.size and before.proofs != after.proofs {
    @met.add(if request is :recheck(_) { "a recheck for new words" } else { "a rewrite" })
  }
}

fn Trial.play(edit self, author: Str, turn: Turn) {
  if @down.has(author) and turn is not (:toggle_power | :leave | :heal | :tick) { return }
  match turn {
    :assume(name, wording) => @request(author, assume(name.name, wording.name))
    :state(name, wording) => @request(author, state(name.name, wording.name))
    :write_proof(name, label, premises) =>
      @request(author, :write_proof(name.name, label.name, premises.map(other => copy other.name)))
    :recheck(choice) => @request(author, :recheck(chosen_proof(@world.paper(author), choice)))
    :retract(choice) => @request(author, :retract(chosen_proof(@world.paper(author), choice)))
    :toggle_power => if @down.add(author) {
      @world.crash(author)
    } else {
      @down.swap_remove(author)
      @world.restart(author)
    }
    :leave => @world.split([[author]])
    :heal => @world.split([])
    :tick => for _ in 0..3 { @world.tick() }
  }
}

fn Trial.check(edit self, name: Str) {
  known = @known(name)
  expect known.has_all(Set.of(@ledger.acts_of(name))) and @ledger.is_whole(known)

  // Texts are compared, since `==` ignores the order of the statements.
  paper = @world.paper(name)
  expect "{paper}" == "{@ledger.paper(known)}"
  expect not paper.proofs.any(form => @ledger.is_withdrawn(known, form))
  review = Review.of(paper)
  expect review.reading_order.map(step => copy step.name).sorted()
    == paper.statements.keys().filter(other => follows(paper, other))

  if review.verdicts.any(verdict => verdict is :circular(_)) { @met.add("a circle") }
  if paper.statements.any((_, statement) => statement is :disputed(_)) { @met.add("a dispute") }
  if Set.of(paper.proofs.map(id_of)).size < paper.proofs.size { @met.add("a proof in two forms") }
  if paper.disputes.size > 0 { @met.add("a disputed proof") }
}

// Returns the situations that came up.
fn check_against_ledger(seed: Int, turns: [(Author, Turn)]) -> Set<Text> {
  var trial = Trial { world: three_laptops(), ledger: Ledger() }
  trial.world.seed(seed)
  trial.request("ann", assume("a", "first"))
  trial.request("bob", state("b", "first"))
  trial.world.sync()
  for (author, turn) in turns {
    trial.play(author.name, turn)
    if not trial.down.has(author.name) { trial.check(author.name) }
  }

  for name in trial.down { trial.world.restart(name) }
  trial.world.split([])
  trial.world.sync()
  for author in Author.all {
    expect trial.known(author.name) == trial.ledger.everything()
    trial.check(author.name)
  }

  trial.met
}

test "after each turn, a laptop shows just what the ledger says of the edits that it has" (
  seed: Int,
  turns: List<(Author, Turn)>,
) {
  _ = check_against_ledger(seed, turns)
}

fn random_turn(edit rng: random.Rng) -> Turn {
  name = Name.all[rng.below(3)]
  wording = Wording.all[rng.below(2)]
  match rng.below(20) {
    0 | 1 => :assume(name, wording)
    2 | 3 => :state(name, wording)
    4..=8 => :write_proof(
      name,
      Label.all[rng.below(2)],
      List.filled_by(rng.below(4), _ => Name.all[rng.below(3)]),
    )
    9..=11 => :recheck(u8(rng.below(256)))
    12 => :retract(u8(rng.below(256)))
    13 => :toggle_power
    14 => :leave
    15 => :heal
    else => :tick
  }
}

test "long sessions match the ledger too, and reach each hard case" {
  set_time_limit(120s)
  var met = Set<Text>()
  for seed in 0..40 {
    var rng = random.new(seed)
    turns = List.filled_by(100, _ => (Author.all[rng.below(3)], random_turn(edit rng)))
    met.add_all(check_against_ledger(seed, turns))
  }

  expect met.keys().sorted() == [
    "a circle",
    "a dispute",
    "a disputed proof",
    "a proof in two forms",
    "a proof that returns",
    "a recheck for new words",
    "a recheck that can't settle",
    "a refusal",
    "a rewrite",
    "settled by a recheck",
    "settled by a retraction",
    "settled by a rewrite",
  ]
}
