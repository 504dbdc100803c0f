import ./samples { Sketch, follows, is_up_to_date, paper_of }

fn order(paper: Paper, goal: Str) -> Text {
  steps_to(paper, chains.reading_order(paper), goal).map(step => step.name).join(" ")
}

test "only the proof that's given for a result is followed" {
  paper = paper_of("ax spare", ["lem ax", "lem spare", "thm lem ax", "cor thm", "open thm gap"])
  expect order(paper, "thm") == "ax lem thm"
  expect order(paper, "spare") == "spare"
  expect order(paper, "open") == ""
}

test "a result's reading order stands alone, and has nothing to spare" (sketch: Sketch) {
  paper = sketch.paper()
  for goal in paper.statements.keys().filter(name => follows(paper, name)) {
    steps = steps_to(paper, chains.reading_order(paper), goal)
    var met = List<Text>(), used = Set.of([goal])
    for step in steps {
      if step.basis is :proved_by(position) {
        argument = paper.proofs[position]
        expect argument.proves.name == step.name and is_up_to_date(paper, argument)
        expect argument.premises.all(premise => met.has(premise.name))
        used.extend(argument.premise_names())
      }

      met.push(step.name)
    }

    expect met.last() == goal and met.sorted() == used.keys().sorted()
  }
}
