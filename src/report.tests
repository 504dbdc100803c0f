import ./paper { Rival }
import ./samples { Sketch, paper_of }

fn report(paper: Paper) -> Text { render(paper, Review.of(paper)).trim_end() }

expect report(Paper {}) == "The paper is empty."

test "a result is listed with each of its valid proofs" {
  expect report(paper_of("axiom", ["theorem lemma axiom", "lemma", "lemma axiom"])) == """
    Established, in reading order:
      ✓ axiom: old
          assumed
      ✓ lemma: old
          by ann/p1
          also by ann/p2 from axiom
      ✓ theorem: old
          by ann/p0 from lemma, axiom
    """
}

test "each circular argument has its proofs together" {
  expect report(paper_of("", ["a b c", "d d", "b a", "c a", "e a d"])).ends_with("""
    Circular arguments:
      1. a by ann/p0 uses b, c, which lead back to a
         b by ann/p2 uses a, which leads back to b
         c by ann/p3 uses a, which leads back to c
      2. d by ann/p1 uses d itself
    Proofs waiting for support:
      e by ann/p4 waits for a, d
    """)
}

test "a stale proof shows the old and the new words" {
  var paper = paper_of("axiom", ["lemma axiom"])
  paper.statements["axiom"] = :stated("new")
  paper.statements["lemma"] =
    :disputed([Rival { author: "ann", wording: "x" }, Rival { author: "bob", wording: "y" }])
  expect report(paper) == """
    Not established:
      ? axiom: new
      ? lemma is disputed, until someone states it again
          ann wrote: x
          bob wrote: y
    Proofs needing another look:
      lemma by ann/p0
          lemma was: old
          lemma is now disputed
          axiom was: old
          axiom now: new
    """
}

test "every proof is listed exactly once" (sketch: Sketch) {
  paper = sketch.paper()
  text = report(paper)
  for argument in paper.proofs {
    expect text.words().filter(word => word == "ann/{argument.label}").size == 1
  }
}
