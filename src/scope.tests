import ./samples { paper_of }

fn behind(paper: Paper, goal: Str, leaving_out: [Text] = []) -> Text {
  results_behind(paper, goal, Set.of(leaving_out)).keys().sorted().join(" ")
}

test "every proof is followed, around circles and through old wordings" {
  var paper = paper_of("ax", ["thm lem", "thm gap", "lem thm ax", "cor thm"])
  paper.statements["lem"] = :stated("new")
  expect behind(paper, "thm") == "ax gap lem thm"
  expect behind(paper, "thm", leaving_out: ["lem"]) == "gap thm"
  expect behind(paper, "gap") == "gap"
}

test "an excerpt leaves out the results that the goal's proofs don't lead to" {
  paper = paper_of("ax spare", ["thm lem", "lem ax", "cor thm spare"])
  expect excerpt_for(paper, "thm") == paper_of("ax", ["thm lem", "lem ax"])
}
