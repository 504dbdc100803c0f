import ./samples { Sketch, follows, paper_of }

fn order(paper: Paper) -> Text { reading_order(paper).map(step => step.name).join(" ") }

expect order(Paper {}) == ""
expect order(paper_of("", ["trivial"])) == "trivial"
expect order(paper_of("axiom", ["theorem lemma axiom", "lemma axiom"])) == "axiom lemma theorem"
expect order(paper_of("axiom", ["theorem axiom conjecture"])) == "axiom"

test "a circle establishes nothing until one of its results has another proof" {
  expect order(paper_of("axiom", ["lemma lemma"])) == "axiom"
  expect order(paper_of("axiom", ["lemma theorem", "theorem lemma axiom"])) == "axiom"
  expect order(paper_of("axiom", ["lemma theorem", "theorem lemma", "theorem axiom"]))
    == "axiom theorem lemma"
}

test "rewording a lemma unsettles just the results that have no other proof" {
  var paper = paper_of("axiom", ["lemma axiom", "frail lemma", "sturdy lemma", "sturdy axiom"])
  paper.statements["lemma"] = :stated("new")
  expect order(paper) == "axiom sturdy"

  paper.statements["lemma"] = :stated("old")
  expect order(paper) == "axiom lemma frail sturdy"
}

test "a reworded assumption stands, but supports no old proof" {
  var paper = paper_of("axiom", ["lemma axiom"])
  paper.statements["axiom"] = :assumed("new")
  expect order(paper) == "axiom"
}

test "an assumption that's restated as needing proof keeps its checkmark only by a sound proof" {
  var paper = paper_of("axiom choice", ["zorn choice", "choice zorn", "lemma axiom"])
  paper.statements["choice"] = :stated("old")
  expect order(paper) == "axiom lemma"

  paper = paper_of("axiom choice", ["zorn choice", "choice axiom"])
  paper.statements["choice"] = :stated("old")
  expect order(paper) == "axiom choice zorn"
}

test "lists, once each, the results that a backward search can justify" (sketch: Sketch) {
  paper = sketch.paper()
  expect reading_order(paper).map(step => step.name).sorted()
    == paper.statements.keys().filter(name => follows(paper, name)).sorted()
}
