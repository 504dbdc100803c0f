// What happens when coauthors, apart, disagree about a statement or a proof.
import /src/session { Mistake }
import ./helpers { on_bad_network, on_perfect_network, with_two_proofs }

test "of statements made apart, the same words need proof, and different words are disputed" {
  var session = on_perfect_network()
  session.apart(
    "ann: assume lem: L.; bob: state lem: L.; ann: state thm: T.; bob: state thm: T, stronger."
  )
  expect session.answer("show ann") == """
    == ann's laptop ==
    Not established:
      ? lem: L.
      ? thm is disputed, until someone states it again
          ann wrote: T.
          bob wrote: T, stronger.
    """

  expect session.play("ann: prove thm by p from lem") fails Mistake {
    message: "thm is disputed, so state it again first",
  }
}

test "a dispute withdraws checkmarks until someone settles it" (seed: u16) {
  var session = on_bad_network(seed)
  _ = session.play(
    "ann: assume axiom: A1; ann: prove lemma by p from axiom; bob: assume axiom: A2; sync"
  )
  expect session.checkmarks("ann") == ""
  expect session.play("bob: prove theorem by p from axiom") fails Mistake {
    message: "axiom is disputed, so state it again first",
  }

  _ = session.play("bob: assume axiom: A1; sync")
  expect session.checkmarks("ann") == "axiom lemma"
}

test "a retraction and a recheck made apart suspend the proof, until it's rechecked" {
  var session = with_two_proofs()
  established = """
    Established, in reading order:
      ✓ ax: A.
          assumed
      ✓ lem: L.
          by ann/p from ax
      ✓ thm: T.
          by ann/q from lem
    """
  expect session.report("bob") == established

  session.apart("ann: retract lem by p; bob: recheck lem by ann/p")
  expect session.report("bob") == """
    Established, in reading order:
      ✓ ax: A.
          assumed
    Not established:
      ? lem: L.
      ? thm: T.
    Disputed proofs:
      lem by ann/p
          ann retracted it
          bob kept it, from ax
    Proofs waiting for support:
      thm by ann/q waits for lem
    Checkmarks withdrawn since last shown: lem, thm
    """

  _ = session.play("bob: recheck lem by ann/p; tick 20")
  expect session.report("ann") == established
}

test "a correction and a recheck made apart suspend the proof, until it's proved again" {
  var session = with_two_proofs()
  session.apart("ann: state gap: G.; ann: prove lem by p from gap, ax; bob: recheck lem by ann/p")
  expect session.report("ann") == """
    Established, in reading order:
      ✓ ax: A.
          assumed
    Not established:
      ? gap: G.
      ? lem: L.
      ? thm: T.
    Disputed proofs:
      lem by ann/p
          ann kept it, from ax, gap
          bob kept it, from ax
    Proofs waiting for support:
      thm by ann/q waits for lem
    """

  expect session.play("bob: recheck lem by ann/p") fails Mistake {
    message: "lem by ann/p is disputed, so its author must prove it again first",
  }

  _ = session.play("ann: prove lem by p from ax, gap; tick 20")
  expect session.report("bob") == """
    Established, in reading order:
      ✓ ax: A.
          assumed
    Not established:
      ? gap: G.
      ? lem: L.
      ? thm: T.
    Proofs waiting for support:
      lem by ann/p waits for gap
      thm by ann/q waits for lem
    """
}

test "a proof that was kept apart with different premises can't be rechecked" {
  var session = on_bad_network(0)
  _ = session.play("ann: prove theorem by p from axiom; sync")
  _ = session.play("ann: prove theorem by p from lemma; bob: recheck theorem by ann/p; sync")
  expect session.play("{each("ann", "bob")}: recheck theorem by ann/p") fails Mistake {
    message: "theorem by ann/p is disputed, so its author must prove it again first",
  }

  expect not session.play("ann: prove theorem by p from lemma; show ann").contains("from axiom")
}

test "two rechecks are no dispute, and nor are two retractions" {
  var session = with_two_proofs()
  _ = session.play("ann: state lem: L, mended.; tick 20")
  session.apart(
    "ann: recheck lem by p; bob: recheck lem by ann/p; "
      + "ann: retract thm by q; bob: retract thm by ann/q"
  )
  expect session.report("ann") == """
    Established, in reading order:
      ✓ ax: A.
          assumed
      ✓ lem: L, mended.
          by ann/p from ax
    Not established:
      ? thm: T.
    """
}

test "the same premises are no dispute, in another order or for other wordings" {
  var session = with_two_proofs()
  _ = session.play("ann: prove thm by q from lem, ax; tick 20")
  session.apart("ann: state thm: T2.; ann: prove thm by q from ax, lem; bob: recheck thm by ann/q")
  expect session.report("bob").ends_with("""
      ✓ thm: T2.
          by ann/q from ax, lem
    Proofs needing another look:
      thm by ann/q
          thm was: T.
          thm now: T2.
    """)

  // A party that kept both forms still has one line.
  session.apart("ann: retract thm by q; bob: recheck thm by ann/q")
  expect session.report("bob").contains("""
      thm by ann/q
          ann retracted it
          bob kept it, from ax, lem
    Checkmarks withdrawn
    """)
}

test "a disputed proof is in no circle, and is disputed again if it's settled in two ways" {
  var session = on_perfect_network("cat bob ann")
  _ = session.play("ann: state lem: L.; ann: state thm: T.; ann: state cor: C.")
  _ = session.play("ann: prove lem by p from thm; ann: prove thm by q from lem")
  _ = session.play("ann: prove cor by r; tick 20; bob: prove cor by s")
  session.apart(
    "cat: recheck lem by ann/p; bob: retract lem by ann/p; ann: prove lem by p; "
      + "ann: recheck cor by r; cat: retract cor by ann/r"
  )
  expect session.report("cat") == """
    Established, in reading order:
      ✓ cor: C.
          by bob/s
    Not established:
      ? lem: L.
      ? thm: T.
    Disputed proofs:
      cor by ann/r
          ann kept it, with no premises
          cat retracted it
      lem by ann/p
          ann kept it, with no premises
          bob retracted it
          cat kept it, from thm
    Proofs waiting for support:
      thm by ann/q waits for lem
    """

  _ = session.play("cat: retract lem by ann/p; split ann | bob cat")
  _ = session.play("ann: recheck cor by r; bob: retract cor by ann/r; heal; tick 20")
  expect session.report("ann") == """
    Established, in reading order:
      ✓ cor: C.
          by bob/s
    Not established:
      ? lem: L.
      ? thm: T.
    Disputed proofs:
      cor by ann/r
          ann kept it, with no premises
          bob retracted it
    Proofs waiting for support:
      thm by ann/q waits for lem
    """
}

test "a disputed proof isn't listed as stale, or rechecked against a disputed statement" {
  var session = with_two_proofs()
  session.apart(
    "ann: retract lem by p; bob: recheck lem by ann/p; ann: assume ax: B.; bob: assume ax: C."
  )
  output = session.report("bob")
  expect output.contains("Disputed proofs:\n  lem by ann/p\n") and output.count("ann/p") == 1
  expect session.play("bob: recheck lem by ann/p") fails Mistake {
    message: "ax is disputed, so state it again first",
  }

  _ = session.play("bob: assume ax: D.; bob: recheck lem by ann/p")
  expect session.checkmarks("bob") == "ax lem thm"
}

test "an edit that had seen only one of the parties' edits doesn't settle a dispute" {
  var session = with_two_proofs()
  _ = session.play("laptops cat; sync; split ann; ann: retract lem by p")
  _ = session.play("bob: recheck lem by ann/p; sync; cat: recheck lem by ann/p; heal; sync")
  expect session.report("bob")
    .contains("      ann retracted it\n      cat kept it, from ax\nProofs")
}
