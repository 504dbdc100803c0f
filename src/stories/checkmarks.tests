// How results gain and lose their checkmarks as coauthors edit.
import ./helpers { TestSession, on_bad_network, on_perfect_network }

test "a circle made apart is suspended, until a proof breaks into it" (seed: u16) {
  var session = on_bad_network(seed)
  _ = session.play("split ann | bob; ann: prove lemma by p from theorem; tick 9")
  _ = session.play("bob: prove theorem by p from lemma; crash bob; heal; tick 9; restart bob; sync")
  for laptop in ["ann", "bob"] {
    expect session.checkmarks(laptop) == "axiom"
    expect session.play("show {laptop}").contains("""
      Circular arguments:
        1. lemma by ann/p uses theorem, which leads back to lemma
           theorem by bob/p uses lemma, which leads back to theorem
      """)
  }

  _ = session.play("ann: prove lemma by q from axiom; sync")
  expect session.checkmarks("bob") == "axiom lemma theorem"
}

test "a circular proof is listed even beside a sound one, with each of its ways back" {
  var session = TestSession()
  _ = session.play("laptops ann; ann: assume ax: A.; ann: state a: Aa.; ann: state b: B.")
  _ = session.play("ann: state c: C.; ann: state lem: L.; ann: state thm: T.")
  _ = session.play("ann: prove a by p from a, b, c; ann: prove b by p from a")
  _ = session.play("ann: prove c by p from a; ann: prove lem by back from thm")
  _ = session.play("ann: prove lem by p from ax; ann: prove thm by p from lem")
  _ = session.play("ann: prove thm by q from lem, ax")
  expect session.answer("show ann") == """
    == ann's laptop ==
    Established, in reading order:
      ✓ ax: A.
          assumed
      ✓ lem: L.
          by ann/p from ax
      ✓ thm: T.
          by ann/p from lem
          also by ann/q from lem, ax
    Not established:
      ? a: Aa.
      ? b: B.
      ? c: C.
    Circular arguments:
      1. a by ann/p uses a itself, and b, c, which lead back to a
         b by ann/p uses a, which leads back to b
         c by ann/p uses a, which leads back to c
      2. lem by ann/back uses thm, which leads back to lem
    """
}

test "a proof written for words that changed meanwhile loses its checkmark" (seed: u16) {
  var session = on_bad_network(seed)
  _ = session.play("ann: prove lemma by p from axiom; ann: prove theorem by p from lemma")
  _ = session.play("bob: assume axiom: weaker")
  expect session.checkmarks("ann") == "axiom lemma theorem"

  _ = session.play("sync")
  expect session.checkmarks("ann") == "axiom"

  // However the lemma comes back, the theorem's proof returns without being touched.
  _ = session.play(
    each(
      "bob: recheck lemma by ann/p",
      "bob: assume axiom: A",
      "bob: prove lemma by q",
      "bob: assume lemma: L",
    )
  )
  _ = session.play("sync")
  expect session.checkmarks("ann") == "axiom lemma theorem"
}

test "a reworded assumption keeps its checkmark, and its old words bring back the others" {
  var session = TestSession()
  _ = session.play("laptops ann; ann: assume choice: C.; ann: state zorn: Z.; ann: state basis: B.")
  _ = session.play("ann: prove zorn by p from choice; ann: prove basis by p from zorn")
  established = """
    == ann's laptop ==
    Established, in reading order:
      ✓ choice: C.
          assumed
      ✓ zorn: Z.
          by ann/p from choice
      ✓ basis: B.
          by ann/p from zorn
    """
  expect session.answer("show ann") == established

  _ = session.play("ann: assume choice: Countable C.")
  expect session.answer("show ann") == """
    == ann's laptop ==
    Established, in reading order:
      ✓ choice: Countable C.
          assumed
    Not established:
      ? basis: B.
      ? zorn: Z.
    Proofs needing another look:
      zorn by ann/p
          choice was: C.
          choice now: Countable C.
    Proofs waiting for support:
      basis by ann/p waits for zorn
    Checkmarks withdrawn since last shown: zorn, basis
    """

  _ = session.play("ann: assume choice: C.")
  expect session.answer("show ann") == established
}

test "each author is told once of the checkmarks that were withdrawn" {
  var session = on_bad_network(0)
  _ = session.play("ann: prove lemma by p from axiom; ann: prove theorem by p from lemma; sync")
  _ = session.play("show ann; show bob; bob: state lemma: stronger; sync")
  for laptop in ["ann", "bob"] {
    expect session.play("show {laptop}").ends_with("withdrawn since last shown: lemma, theorem\n\n")
    expect not session.play("show {laptop}").contains("withdrawn")
  }
}

test "a checkmark is withdrawn by a dispute, or by a crash that loses its statement" {
  var session = on_perfect_network()
  _ = session.play("ann: assume axiom: A; tick 2; show bob")
  _ = session.play(
    each("ann: assume axiom: B; bob: assume axiom: C; sync", "crash bob; restart bob")
  )
  expect session.play("show bob").ends_with("withdrawn since last shown: axiom\n\n")
}
