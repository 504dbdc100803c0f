import ./paper { Dispute, ProofId, Rival }
import ./printout { names_marked }
import ./samples { Sketch, follows, paper_of }

fn report(paper: Paper) -> Text { whole_paper(paper, Review.of(paper)).trim_end() }

expect report(Paper {}) == "The paper is empty."

test "a result is listed with each of its valid proofs" {
  expect report(paper_of("axiom", ["theorem lemma axiom", "lemma", "lemma axiom"])) == """
    Established, in reading order:
      ✓ axiom: old
          assumed
      ✓ lemma: old
          by ann/p1
          also by ann/p2 from axiom
      ✓ theorem: old
          by ann/p0 from lemma, axiom
    """
}

test "each circular argument has its proofs together" {
  expect report(paper_of("", ["a b c", "d d", "b a", "c a", "e a d"])).ends_with("""
    Circular arguments:
      1. a by ann/p0 uses b, c, which lead back to a
         b by ann/p2 uses a, which leads back to b
         c by ann/p3 uses a, which leads back to c
      2. d by ann/p1 uses d itself
    Proofs waiting for support:
      e by ann/p4 waits for a, d
    """)
}

test "a proof that uses its own result still shows its other ways back" {
  expect report(paper_of("", ["a a b", "b a"])).ends_with("""
    Circular arguments:
      1. a by ann/p0 uses a itself, and b, which leads back to a
         b by ann/p1 uses a, which leads back to b
    """)
}

test "a stale proof shows the old and the new words" {
  var paper = paper_of("axiom", ["lemma axiom"])
  paper.statements["axiom"] = :stated("new")
  paper.statements["lemma"] =
    :disputed([Rival { author: "ann", wording: "x" }, Rival { author: "bob", wording: "y" }])
  expect report(paper) == """
    Not established:
      ? axiom: new
      ? lemma is disputed, until someone states it again
          ann wrote: x
          bob wrote: y
    Proofs needing another look:
      lemma by ann/p0
          lemma was: old
          lemma is now disputed
          axiom was: old
          axiom now: new
    """
}

test "disputed proofs come before circular arguments, with a line for each party" {
  var paper = paper_of("", ["a a", "a z b", "a"])
  parties: List<Party> = [
    Party { author: "ann", forms: [] },
    Party { author: "bob", forms: [paper.proofs.remove(1)] },
    Party { author: "cat", forms: [paper.proofs.remove(1)] },
  ]
  paper.disputes.push(Dispute { id: ProofId { name: "a", author: "ann", label: "p1" }, parties })
  expect report(paper) == """
    Not established:
      ? a: old
      ? z: old
      ? b: old
    Disputed proofs:
      a by ann/p1
          ann retracted it
          bob kept it, from b, z
          cat kept it, with no premises
    Circular arguments:
      1. a by ann/p0 uses a itself
    """
}

test "every proof is listed exactly once" (sketch: Sketch) {
  paper = sketch.paper()
  text = report(paper)
  for argument in paper.proofs {
    expect text.words().filter(word => word == "ann/{argument.label}").size == 1
  }
}

// The lines under each heading.
fn sections(text: Str) -> Map<Text, List<Text>> {
  var found = Map<Text, List<Text>>(), heading = ""
  for line in text.lines() {
    if line.starts_with(" ") { found.get_or_insert(heading, []).push(line) } else { heading = line }
  }

  found
}

// The results that a line of a circular argument says that its proof uses.
fn named_premises(paper: Paper, line: Str) -> List<Text> {
  (_, some(rest)) = line.cut_text(" uses ") else panic("the line names no premise")
  words = rest.cut_text(", which ").0.words().map(word => copy word.trim_suffix(","))
  words.filter(word => paper.statements.has(word))
}

test "checkmarks are printed for just what follows, each after what its proof uses" (
  sketch: Sketch,
) {
  paper = sketch.paper()
  printed = sections(report(paper))
  lines = printed.get("Established, in reading order:") else []
  names = paper.statements.keys()
  expect names_marked("✓", lines.join("\n")).sorted()
    == names.filter(name => follows(paper, name)).sorted()
  expect names_marked("?", (printed.get("Not established:") else []).join("\n"))
    == names.filter(name => not follows(paper, name))

  for at, line in lines {
    citation = line.strip_prefix("      by ") else continue
    premises = citation.cut_text(" from ").1 else continue
    for premise in premises.split_text(", ") {
      expect names_marked("✓", lines[..at - 1].join("\n")).has(premise)
    }
  }
}

test "a result is printed with its present words, and as assumed only if it is" (sketch: Sketch) {
  paper = sketch.paper()
  lines = report(paper).lines().map(line => line.trim())
  for name, statement in paper.statements {
    wording = statement.wording() else continue
    mark = if follows(paper, name) { "✓" } else { "?" }
    at = lines.find("{mark} {name}: {wording}") else panic("it isn't there")
    expect (lines.get(at + 1) == "assumed") == (statement is :assumed(_))
  }
}

test "a dispute shows every author's words" {
  rivals = ["ann", "bob", "cat"].map(author => Rival { author, wording: "{author}'s" })
  var paper = Paper {}
  paper.statements["lemma"] = :disputed(rivals)
  expect report(paper) == """
    Not established:
      ? lemma is disputed, until someone states it again
          ann wrote: ann's
          bob wrote: bob's
          cat wrote: cat's
    """
}

test "a proof is printed under its verdict's heading, with the results that it names" (
  sketch: Sketch,
) {
  paper = sketch.paper()
  printed = sections(report(paper))
  for position, verdict in Review.of(paper).verdicts {
    argument = paper.proofs[position]
    goal = argument.proves.name
    source = "by ann/{argument.label}"
    match verdict {
      :valid => {
        lines = printed["Established, in reading order:"]
        at = lines.find_where(line => line.contains("{source} from ")) else panic("it isn't there")
        expect lines[at].ends_with(" from {argument.premise_names().join(", ")}")
        expect names_marked("✓", lines[..at].join("\n")).last() == goal
      }
      :stale(outdated) => {
        lines = printed["Proofs needing another look:"]
        at = lines.find("  {goal} {source}") else panic("it isn't there")
        for index, version in outdated {
          expect lines[at + 1 + 2 * index] == "      {version.name} was: old"
        }
      }
      :circular(found) => {
        line = printed["Circular arguments:"].first_where(other => other.contains("{source} uses "))
          else panic("it isn't there")
        expect line.contains("{goal} {source} uses ")
        expect Set.of(named_premises(paper, line)) == Set.of(found.leading_back)
      }
      :waiting(lacking) => expect printed["Proofs waiting for support:"].has(
        "  {goal} {source} waits for {lacking.join(", ")}"
      )
    }
  }
}

// For each numbered argument, what its lines say that each result uses.
fn printed_circles(paper: Paper) -> List<Map<Text, List<Text>>> {
  var found = List<Map<Text, List<Text>>>()
  for indented in sections(report(paper)).get("Circular arguments:") else [] {
    line = indented.trim()
    if line.starts_with("{found.size + 1}. ") { found.push(Map()) }
    name = line.trim_prefix("{found.size}. ").cut(' ').0
    found[found.size - 1].get_or_insert(name, []).append(named_premises(paper, line))
  }

  found
}

fn can_trace(uses: Map<Text, List<Text>>, from: Str, to: Str, edit visited: Set<Text>) -> Bool {
  if from == to { return true }
  premises = uses.get(from) else return false
  visited.add(from) and premises.any(premise => can_trace(uses, premise, to, edit visited))
}

// An established result is left out, since its way back may go through proofs that count.
test "a reader can follow each circle all the way round, by its own lines" (sketch: Sketch) {
  paper = sketch.paper()
  for circle in printed_circles(paper) {
    for name, premises in circle {
      if follows(paper, name) { continue }
      for premise in premises {
        var visited = Set<Text>()
        expect can_trace(circle, premise, name, edit visited)
      }
    }
  }
}

fn explained(paper: Paper, goal: Str) -> Text {
  one_result(paper, Explanation.of(paper, goal), "bob").trim_end()
}

test "an explanation has only the open results and their proofs, and numbers its circles from 1" {
  var paper = paper_of("ax", [
    "a a", "b c", "c b", "d d", "thm b d lem gap", "lem", "lem far", "lem ax", "c ax", "cor thm",
  ])
  paper.statements["ax"] = :assumed("new")
  expect report(paper).contains("2. b by ann/p1")
  expect explained(paper, "thm") == """
    Not established:
      ? b: old
      ? c: old
      ? d: old
      ? thm: old
      ? gap: old
    Circular arguments:
      1. b by ann/p1 uses c, which leads back to b
         c by ann/p2 uses b, which leads back to c
      2. d by ann/p3 uses d itself
    Proofs needing another look:
      c by ann/p8
          ax was: old
          ax now: new
    Proofs waiting for support:
      thm by ann/p4 waits for b, d, gap
    No proof yet: gap
    Rechecks alone can't establish it.
    """
}
