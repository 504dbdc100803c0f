import ./paper { Statement }
import ./samples { Sketch, follows, is_up_to_date, paper_of }

fn order(paper: Paper, goal: Str) -> Text {
  steps_to(paper, chains.reading_order(paper), goal).map(step => step.name).join(" ")
}

test "only the proof that's given for a result is followed" {
  paper = paper_of("ax spare", ["lem ax", "lem spare", "thm lem ax", "cor thm", "open thm gap"])
  expect order(paper, "thm") == "ax lem thm"
  expect order(paper, "spare") == "spare"
  expect order(paper, "open") == ""
}

fn check_stands_alone(paper: Paper, steps: [Step], goal: Text) {
  var met = List<Text>(), used = Set.of([goal])
  for step in steps {
    if step.basis is :proved_by(position) {
      argument = paper.proofs[position]
      expect argument.proves.name == step.name and is_up_to_date(paper, argument)
      expect argument.premises.all(premise => met.has(premise.name))
      used.extend(argument.premise_names())
    }

    met.push(step.name)
  }

  expect met.last() == goal and met.sorted() == used.keys().sorted()
}

test "a result's reading order stands alone, and has nothing to spare" (sketch: Sketch) {
  paper = sketch.paper()
  for goal in paper.statements.keys().filter(name => follows(paper, name)) {
    check_stands_alone(paper, steps_to(paper, chains.reading_order(paper), goal), goal)
  }
}

// Each proved result is followed by the position of its proof.
fn order_by(paper: Paper, chosen: Size) -> Text? {
  steps = try steps_by(paper, chains.reading_order(paper), paper.proofs[chosen].id())
  steps
    .map(step => match step.basis {
      :assumption => copy step.name
      :proved_by(position) => "{step.name}/{position}"
    })
    .join(" ")
}

test "a named proof is followed, unless it's suspended" {
  paper = paper_of("ax zf", ["thm ax", "thm lem", "lem zf", "lem ax", "thm gap", "thm thm"])
  expect order_by(paper, 0) == "ax thm/0"
  expect order_by(paper, 1) == "zf lem/2 thm/1"
  expect order_by(paper, each(4, 5)) is none
}

test "a lemma that's first proved from the result gets another proof, and keeps its place" {
  paper = paper_of("ax", ["thm ax", "a thm", "b a", "c ax", "b ax", "a ax", "thm c b"])
  expect order_by(paper, 6) == "ax a/5 b/2 c/3 thm/6"
}

test "such a lemma moves if its other proof uses a later result, and so does what needs it" {
  paper = paper_of("ax", ["thm ax", "a thm", "b a", "late ax", "a late", "thm b"])
  expect order_by(paper, 5) == "ax late/3 a/4 b/2 thm/5"
}

test "following a proof of an assumption keeps the others in order" {
  expect order_by(paper_of("a b c d", ["a d c b"]), 0) == "b c d a/0"
  expect order_by(paper_of("a b", ["lem a", "lem b", "a lem"]), 2) == "b lem/1 a/2"
}

test "every sound proof, and no other, has a reading order that ends in it" (sketch: Sketch) {
  paper = sketch.paper()
  for position, argument in paper.proofs {
    goal = argument.proves.name
    found = steps_by(paper, chains.reading_order(paper), argument.id())
    expect (found is not none)
      == (is_up_to_date(paper, argument)
        and argument.premises.all(premise => follows(paper, premise.name, [goal])))
    steps = found else continue
    check_stands_alone(paper, steps, goal)
    expect steps.last()?.basis == :proved_by(position)
  }
}

fn needs(paper: Paper, goal: Str) -> List<Text> {
  needed(paper, steps_to(paper, chains.reading_order(paper), goal), goal).keys().sorted()
}

test "a result can do without what any sound proof avoids, but a circular one is no help" {
  expect needs(paper_of("ax", ["a ax", "b ax", "thm a", "thm b"]), "thm") == ["ax"]
  expect needs(paper_of("ax", ["lem ax", "thm lem", "lem thm", "thm thm"]), "thm") == ["ax", "lem"]
  expect needs(paper_of("ax thm", ["thm ax"]), "thm") == []
}

test "both lists have just what a rewording unsettles" (sketch: Sketch, is_assumed: Bool) {
  paper = sketch.paper()
  established = Set.of(paper.statements.keys().filter(name => follows(paper, name)))
  for changed in paper.statements.keys() {
    var after = copy paper
    after.statements[changed] = if is_assumed {
      Statement.assumed("fresh")
    } else {
      :stated("fresh")
    }

    lost = established.filter(name => name != changed and not follows(after, name))
    expect dependents(paper, established, changed) == lost
    expect established.filter(name => needs(paper, name).has(changed)) == lost
  }
}
