import random
import ./samples { Sketch, follows, is_up_to_date, paper_of, reads_so }

fn describe(verdict: Verdict) -> Text {
  match verdict {
    :valid => "valid"
    :stale(outdated) => "stale {outdated.map(version => version.name).join(" ")}"
    :circular(found) => "circular {found.leading_back.join(" ")}"
    :waiting(lacking) => "waiting {lacking.join(" ")}"
  }
}

fn verdicts(paper: Paper) -> Text { Review.of(paper).verdicts.map(describe).join(", ") }

expect verdicts(paper_of("", ["lemma lemma"])) == "circular lemma"

test "a proof that only leans on a circle is waiting" {
  expect verdicts(paper_of("axiom", ["lemma theorem", "theorem lemma axiom", "corollary theorem"]))
    == "circular theorem, circular lemma, waiting theorem"
}

test "a circular proof stays suspended beside a sound one" {
  expect verdicts(paper_of("axiom", ["lemma theorem", "theorem lemma", "lemma axiom"]))
    == "circular theorem, valid, valid"
  expect verdicts(paper_of("axiom", ["lemma axiom", "axiom lemma"])) == "valid, circular lemma"
}

test "results that each stand alone may be proved from each other" {
  expect verdicts(paper_of("axiom", ["a b", "b a", "a axiom", "b axiom"]))
    == "valid, valid, valid, valid"
}

test "a way back through an established result doesn't make a proof circular" {
  expect verdicts(paper_of("axiom", ["a b", "b c conjecture", "c axiom", "c a"]))
    == "waiting b, waiting conjecture, valid, circular a"
}

test "rewording breaks a circle, and the stale proofs say what changed" {
  var paper = paper_of("", ["a b", "b c", "c a"])
  paper.statements["b"] = :stated("new")
  expect verdicts(paper) == "stale b, stale b, waiting a"
}

fn leads_back(paper: Paper, name: Str, goal: Text, edit visited: Set<Text>) -> Bool {
  if name == goal { return true }
  if not visited.add(name) or follows(paper, name, [goal]) { return false }
  paper.proofs.any(argument => {
    argument.proves.name == name
      and is_up_to_date(paper, argument)
      and argument.premises.any(premise => leads_back(paper, premise.name, goal, edit visited))
  })
}

fn model_verdict(paper: Paper, argument: Proof) -> Text {
  goal = argument.proves.name
  var outdated = List<Text>(), back = List<Text>(), lacking = List<Text>()
  if not reads_so(paper, argument.proves) { outdated.push(goal) }
  for premise in argument.premises {
    var visited = Set<Text>()
    if premise.name != goal and not reads_so(paper, premise) { outdated.push(premise.name) }
    if leads_back(paper, premise.name, goal, edit visited) { back.push(premise.name) }
    if not follows(paper, premise.name, [goal]) { lacking.push(premise.name) }
  }

  if outdated.size > 0 { return "stale {outdated.join(" ")}" }
  if back.size > 0 { return "circular {back.join(" ")}" }
  if lacking.size > 0 { "waiting {lacking.join(" ")}" } else { "valid" }
}

fn model_verdicts(paper: Paper) -> Text {
  paper.proofs.map(argument => model_verdict(paper, argument)).join(", ")
}

// Two circular proofs make one argument if each one's result leads back to the other's. An
// established result's circular proofs are an argument by themselves.
fn check_grouping(paper: Paper) {
  var circles_of = List<(Text, Text)>()
  for position, verdict in Review.of(paper).verdicts {
    if verdict is :circular(found) {
      circles_of.push((paper.proofs[position].proves.name, found.circle))
    }
  }

  for (one, first) in circles_of {
    for (other, second) in circles_of {
      var there = Set<Text>(), back = Set<Text>()
      expect (first == second)
        == (one == other
          or (not follows(paper, one)
            and not follows(paper, other)
            and leads_back(paper, one, other, edit there)
            and leads_back(paper, other, one, edit back)))
    }
  }
}

test "the verdicts match a slow model's" (sketch: Sketch) {
  expect verdicts(sketch.paper()) == model_verdicts(sketch.paper())
}

test "the verdicts match it on sparse papers, which have several tangles" {
  var rng = random.new(1)
  for _ in 0..500 {
    lines = List.filled_by(rng.between(4, 12), _ => {
      List.filled_by(rng.between(2, 3), _ => "r{rng.below(6)}").join(" ")
    })

    paper = paper_of("r0", lines.map(line => line[..]))
    expect verdicts(paper) == model_verdicts(paper)
    check_grouping(paper)
  }
}
