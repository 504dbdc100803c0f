import ./samples { paper_of }

// The plan's labels. The proofs at the positions in `stale` were written for other words.
fn plan_for(goal: Str, proofs: [Str], stale: [Int]) -> Text? {
  var paper = paper_of("ax", proofs)
  for position in stale { paper.proofs[position].proves.wording = "older" }
  (try find(paper, goal)).map(id => id.label).join(" ")
}

test "a plan has just the rechecks that the goal needs, in order of result" {
  expect plan_for("thm", ["thm mid", "mid lem", "lem ax", "side lem"], [0, 2, 3]) == "p2 p0"
  expect plan_for("thm", ["thm lem gap", "thm ax", "lem ax"], [0, 1, 2]) == "p1"
  expect plan_for("thm", ["thm lem", "lem thm", "lem ax"], [0, 1, 2]) == "p2 p0"
}

test "no recheck closes a gap or breaks into a circle" {
  expect plan_for("thm", ["thm gap"], [0]) is none
  expect plan_for("thm", ["thm lem", "lem thm"], [0, 1]) is none
  expect plan_for("thm", ["thm thm"], [0]) is none
}

test "a recheck is left out if another brings back a proof that does its job" {
  expect plan_for("thm", ["a ax", "b ax", "a b", "thm a b"], [0, 1]) == "p1"
}

test "a proof that's current in one of its forms needs no recheck, and in neither needs one" {
  var paper = paper_of("ax", ["lem ax", "thm lem", "thm lem"])
  paper.proofs[2].label = "p1"
  for position in [0, 1] { paper.proofs[position].proves.wording = "older" }
  expect find(paper, "thm") == [paper.proofs[0].id()]

  paper.statements["thm"] = :stated("new")
  expect find(paper, "thm") == [paper.proofs[0].id(), paper.proofs[1].id()]
}
