import ./paper { Statement }
import ./samples { Sketch, follows, is_up_to_date, paper_of }

fn order(paper: Paper, goal: Str) -> Text {
  steps_to(paper, chains.reading_order(paper), goal).map(step => step.name).join(" ")
}

test "only the proof that's given for a result is followed" {
  paper = paper_of("ax spare", ["lem ax", "lem spare", "thm lem ax", "cor thm", "open thm gap"])
  expect order(paper, "thm") == "ax lem thm"
  expect order(paper, "spare") == "spare"
  expect order(paper, "open") == ""
}

test "a result's reading order stands alone, and has nothing to spare" (sketch: Sketch) {
  paper = sketch.paper()
  for goal in paper.statements.keys().filter(name => follows(paper, name)) {
    steps = steps_to(paper, chains.reading_order(paper), goal)
    var met = List<Text>(), used = Set.of([goal])
    for step in steps {
      if step.basis is :proved_by(position) {
        argument = paper.proofs[position]
        expect argument.proves.name == step.name and is_up_to_date(paper, argument)
        expect argument.premises.all(premise => met.has(premise.name))
        used.extend(argument.premise_names())
      }

      met.push(step.name)
    }

    expect met.last() == goal and met.sorted() == used.keys().sorted()
  }
}

fn needs(paper: Paper, goal: Str) -> List<Text> {
  needed(paper, steps_to(paper, chains.reading_order(paper), goal), goal).keys().sorted()
}

test "a result can do without what any sound proof avoids, but a circular one is no help" {
  expect needs(paper_of("ax", ["a ax", "b ax", "thm a", "thm b"]), "thm") == ["ax"]
  expect needs(paper_of("ax", ["lem ax", "thm lem", "lem thm", "thm thm"]), "thm") == ["ax", "lem"]
  expect needs(paper_of("ax thm", ["thm ax"]), "thm") == []
}

test "both lists have just what a rewording unsettles" (sketch: Sketch, is_assumed: Bool) {
  paper = sketch.paper()
  established = Set.of(paper.statements.keys().filter(name => follows(paper, name)))
  for changed in paper.statements.keys() {
    var after = copy paper
    after.statements[changed] = if is_assumed {
      Statement.assumed("fresh")
    } else {
      :stated("fresh")
    }

    lost = established.filter(name => name != changed and not follows(after, name))
    expect dependents(paper, established, changed) == lost
    expect established.filter(name => needs(paper, name).has(changed)) == lost
  }
}
