import random
import ./draft { ProofId }
import ./network { Faults }
import ./samples { state }

type Author = ann | bob | cat

fn three_laptops() -> World {
  var world = World()
  for author in Author.all { world.join(author.name) }
  world
}

test "a crash loses news that wasn't saved, and it comes again" {
  var world = three_laptops()
  world.network.faults = Faults { loss: 0, repeat: 0, delay: 0 }
  world.write("ann", state("lemma", "L"))
  for _ in 0..2 { world.tick() }
  expect world.paper("bob") == world.paper("ann")

  world.crash("bob")
  world.restart("bob")
  expect world.paper("bob") == Paper {}

  world.sync()
  world.crash("bob")
  world.restart("bob")
  expect world.paper("bob") == world.paper("ann")
}

test "an edit is passed on while its author is down, on the worst network" {
  var world = three_laptops()
  world.network.faults = Faults { loss: 99, repeat: 100, delay: 50 }
  world.split([["cat"]])
  world.write("ann", state("lemma", "L"))
  world.sync()
  expect world.paper("cat") == Paper {}

  world.crash("ann")
  world.split([])
  world.sync()
  expect world.paper("cat").statements["lemma"] == :stated("L")
}

type Topic = lemma | theorem
type Move = reword(Topic) | write_proof(Topic) | retract(Topic) | toggle_power | leave | heal | tick

// The model knows nothing of edits or messages. Each wording and each label is used once, and has
// to last unless its replacer or retracter had it on their screen.
data Model { written: Set<Text> = Set(), removed: Set<Text> = Set(), down: Set<Text> = Set() }

fn wordings(paper: Paper, topic: Topic) -> List<Text> {
  statement = paper.statements.get(topic.name) else return []
  match statement {
    :assumed(wording) | :stated(wording) => [wording]
    :disputed(rivals) => rivals.map(rival => rival.wording)
  }
}

fn play(edit world: World, edit model: Model, author: Str, move: Move) {
  if model.down.has(author) and move is :reword(_) | :write_proof(_) | :retract(_) { return }
  fresh = "w{model.written.size}"
  match move {
    :reword(topic) => {
      model.removed.extend(wordings(world.paper(author), topic))
      model.written.add(fresh)
      world.write(author, state(topic.name, fresh))
    }
    :write_proof(topic) => if wordings(world.paper(author), topic).size == 1 {
      model.written.add(fresh)
      world.write(author, :write_proof(topic.name, fresh, []))
    }
    :retract(topic) => {
      paper = world.paper(author)
      argument = paper.proofs.first_where(other => other.proves.name == topic.name) else return
      model.removed.add(argument.label)
      world.write(author, :retract(ProofId {
        name: topic.name,
        author: argument.author,
        label: argument.label,
      }))
    }
    :toggle_power => if model.down.add(author) {
      world.crash(author)
    } else {
      model.down.swap_remove(author)
      world.restart(author)
    }
    :leave => world.split([[author]])
    :heal => world.split([])
    :tick => for _ in 0..3 { world.tick() }
  }
}

fn check_session(seed: Int, moves: [(Author, Move)]) {
  var world = three_laptops(), model = Model {}
  world.network.seed(seed)
  for (author, move) in moves { play(edit world, edit model, author.name, move) }
  for name in model.down { world.restart(name) }
  world.split([])
  world.sync()

  paper = world.paper("ann")
  for author in Author.all { expect "{world.paper(author.name)}" == "{paper}" }
  kept = Topic.all.flat_map(topic => wordings(paper, topic))
    + paper.proofs.map(argument => copy argument.label)
  expect kept.sorted() == model.written.difference(model.removed).keys().sorted()
}

test "the laptops end up agreeing, and lose nothing unseen" (
  seed: Int,
  moves: List<(Author, Move)>,
) {
  check_session(seed, moves)
}

test "the same holds in long sessions" {
  var kinds: List<Move> = [:toggle_power, :leave, :heal, :tick, :tick, :tick]
  for topic in Topic.all {
    kinds.extend([:reword(topic), :write_proof(topic), :retract(topic)])
  }

  for seed in 0..100 {
    var rng = random.new(seed)
    check_session(
      seed,
      List.filled_by(200, _ => (Author.all[rng.below(3)], kinds[rng.below(kinds.size)])),
    )
  }
}
