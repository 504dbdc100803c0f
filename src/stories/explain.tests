// What `explain LAPTOP NAME` says: first of results that are established, and then of the others.
import /src/session { Mistake }
import ./helpers { TestSession, on_perfect_network }

test "a laptop explains a result after a restart, but not while it's crashed" {
  var session = TestSession()
  _ = session.play("laptops ann; ann: assume ax: A.; crash ann; restart ann")
  expect session.answer("explain ann ax") == """
    == ax on ann's laptop ==
    Established, in reading order:
      ✓ ax: A.
          assumed
    """

  _ = session.play("crash ann")
  expect session.play("explain ann ax") fails Mistake {
    message: "ann's laptop has crashed, and hasn't been restarted",
  }
}

test "a second proof lets a theorem do without the axiom of choice" {
  var session = TestSession()
  _ = session.play("laptops ann; ann: assume zf: Z.; ann: assume choice: C.; ann: assume spare: S.")
  _ = session.play("ann: state key: K.; ann: state left: L.; ann: state right: R.")
  _ = session.play("ann: state thm: T.; ann: state cor: Co.; ann: prove key by p from zf")
  _ = session.play("ann: prove left by p from key, choice; ann: prove right by p from key")
  _ = session.play("ann: prove thm by p from left; ann: prove cor by p from thm")
  expect session.answer("explain ann thm") == """
    == thm on ann's laptop ==
    Established, in reading order:
      ✓ choice: C.
          assumed
      ✓ zf: Z.
          assumed
      ✓ key: K.
          by ann/p from zf
      ✓ left: L.
          by ann/p from key, choice
      ✓ thm: T.
          by ann/p from left
    Can't do without: choice, key, left, zf
    Rewording it would unsettle: cor
    """

  _ = session.play("ann: prove thm by q from right")
  expect session.answer("explain ann thm") == """
    == thm on ann's laptop ==
    Established, in reading order:
      ✓ choice: C.
          assumed
      ✓ zf: Z.
          assumed
      ✓ key: K.
          by ann/p from zf
      ✓ left: L.
          by ann/p from key, choice
      ✓ thm: T.
          by ann/p from left
    Can't do without: key, zf
    Rewording it would unsettle: cor
    """

  expect session.answer("explain ann choice") == """
    == choice on ann's laptop ==
    Established, in reading order:
      ✓ choice: C.
          assumed
    Rewording it would unsettle: left
    """

  expect session.answer("explain ann spare") == """
    == spare on ann's laptop ==
    Established, in reading order:
      ✓ spare: S.
          assumed
    """
}

test "a circular proof spares a result nothing, and assuming a lemma spares it the axiom" {
  var session = TestSession()
  _ = session.play("laptops ann; ann: assume ax: A.; ann: state lem: L.; ann: state thm: T.")
  _ = session.play("ann: state easy: E.; ann: prove easy by p; ann: prove lem by p from ax")
  _ = session.play("ann: prove thm by p from lem, easy; ann: prove lem by back from thm")
  expect session.answer("explain ann lem") == """
    == lem on ann's laptop ==
    Established, in reading order:
      ✓ ax: A.
          assumed
      ✓ lem: L.
          by ann/p from ax
    Can't do without: ax
    Rewording it would unsettle: thm
    """

  expect session.answer("explain ann thm") == """
    == thm on ann's laptop ==
    Established, in reading order:
      ✓ ax: A.
          assumed
      ✓ easy: E.
          by ann/p
      ✓ lem: L.
          by ann/p from ax
      ✓ thm: T.
          by ann/p from lem, easy
    Can't do without: ax, easy, lem
    """

  _ = session.play("ann: assume lem: L.")
  expect session.answer("explain ann thm") == """
    == thm on ann's laptop ==
    Established, in reading order:
      ✓ lem: L.
          assumed
      ✓ easy: E.
          by ann/p
      ✓ thm: T.
          by ann/p from lem, easy
    Can't do without: easy, lem
    """
}

test "a laptop can only explain a result that has reached it" {
  var session = TestSession()
  _ = session.play("laptops ann bob; ann: state thm: T.")
  expect session.answer("explain ann thm") == """
    == thm on ann's laptop ==
    Not established:
      ? thm: T.
    No proof yet: thm
    Rechecks alone can't establish it.
    """

  expect session.play("explain bob thm") fails Mistake {
    message: "this laptop has no statement of thm",
  }
}

test "a plan brings a checkmark back, and explaining doesn't count as showing" {
  var session = on_perfect_network()
  _ = session.play("ann: assume ax: A.")
  _ = session.play("ann: state lem: L.; ann: state mid: M.; ann: state side: S.")
  _ = session.play("ann: state thm: T.; ann: state gap: G.; ann: prove lem by p from ax")
  _ = session.play("ann: prove side by p from lem; ann: prove thm by p from mid; tick 20")
  _ = session.play("bob: prove mid by q from lem; bob: prove thm by r from lem, gap")
  expect session.answer("show bob") == """
    == bob's laptop ==
    Established, in reading order:
      ✓ ax: A.
          assumed
      ✓ lem: L.
          by ann/p from ax
      ✓ mid: M.
          by bob/q from lem
      ✓ side: S.
          by ann/p from lem
      ✓ thm: T.
          by ann/p from mid
    Not established:
      ? gap: G.
    Proofs waiting for support:
      thm by bob/r waits for gap
    """

  _ = session.play("bob: state lem: L2.")
  expect session.answer("explain bob thm") == """
    == thm on bob's laptop ==
    Not established:
      ? gap: G.
      ? lem: L2.
      ? mid: M.
      ? thm: T.
    Proofs needing another look:
      lem by ann/p
          lem was: L.
          lem now: L2.
      mid by bob/q
          lem was: L.
          lem now: L2.
      thm by bob/r
          lem was: L.
          lem now: L2.
    Proofs waiting for support:
      thm by ann/p waits for mid
    No proof yet: gap
    These rechecks would establish it:
      bob: recheck lem by ann/p
      bob: recheck mid by bob/q
    """

  expect session.answer("explain ann lem") == """
    == lem on ann's laptop ==
    Established, in reading order:
      ✓ ax: A.
          assumed
      ✓ lem: L.
          by ann/p from ax
    Can't do without: ax
    Rewording it would unsettle: side
    """

  _ = session.play("bob: recheck lem by ann/p; bob: recheck mid by bob/q")
  expect session.answer("explain bob thm") == """
    == thm on bob's laptop ==
    Established, in reading order:
      ✓ ax: A.
          assumed
      ✓ lem: L2.
          by ann/p from ax
      ✓ mid: M.
          by bob/q from lem
      ✓ thm: T.
          by ann/p from mid
    Can't do without: ax, lem, mid
    """

  expect session.answer("show bob") == """
    == bob's laptop ==
    Established, in reading order:
      ✓ ax: A.
          assumed
      ✓ lem: L2.
          by ann/p from ax
      ✓ mid: M.
          by bob/q from lem
      ✓ thm: T.
          by ann/p from mid
    Not established:
      ? gap: G.
      ? side: S.
    Proofs needing another look:
      side by ann/p
          lem was: L.
          lem now: L2.
      thm by bob/r
          lem was: L.
          lem now: L2.
    Checkmarks withdrawn since last shown: side
    """
}

test "rechecks can't establish a circle, until a proof breaks into it" {
  var session = TestSession()
  _ = session.play("laptops ann; ann: assume ax: A.; ann: state a: Aa.; ann: state b: B.")
  _ = session.play("ann: state lem: L.; ann: state thm: T.; ann: prove a by p from b")
  _ = session.play("ann: prove b by p from a; ann: prove lem by p from thm")
  _ = session.play("ann: prove thm by p from lem")
  expect session.answer("explain ann thm") == """
    == thm on ann's laptop ==
    Not established:
      ? lem: L.
      ? thm: T.
    Circular arguments:
      1. lem by ann/p uses thm, which leads back to lem
         thm by ann/p uses lem, which leads back to thm
    Rechecks alone can't establish it.
    """

  _ = session.play("ann: state lem: L2.")
  expect session.answer("explain ann thm") == """
    == thm on ann's laptop ==
    Not established:
      ? lem: L2.
      ? thm: T.
    Proofs needing another look:
      lem by ann/p
          lem was: L.
          lem now: L2.
      thm by ann/p
          lem was: L.
          lem now: L2.
    Rechecks alone can't establish it.
    """

  _ = session.play("ann: prove lem by q from ax; ann: assume ax: A2.")
  expect session.answer("explain ann thm") == """
    == thm on ann's laptop ==
    Not established:
      ? lem: L2.
      ? thm: T.
    Proofs needing another look:
      lem by ann/p
          lem was: L.
          lem now: L2.
      lem by ann/q
          ax was: A.
          ax now: A2.
      thm by ann/p
          lem was: L.
          lem now: L2.
    These rechecks would establish it:
      ann: recheck lem by ann/q
      ann: recheck thm by ann/p
    """
}

test "a plan settles a disputed proof, unless it was kept with different premises" {
  var session = on_perfect_network()
  _ = session.play("ann: assume ax: A.")
  _ = session.play("ann: state gap: G.; ann: state lem: L.; ann: state thm: T.")
  _ = session.play("ann: state other: O.; ann: prove lem by p from ax")
  _ = session.play("ann: prove other by p from ax; ann: prove thm by q from lem; tick 20")
  session.apart(
    "ann: retract lem by p; bob: recheck lem by ann/p; "
      + "ann: prove other by p from ax, gap; bob: recheck other by ann/p"
  )
  expect session.answer("explain bob thm") == """
    == thm on bob's laptop ==
    Not established:
      ? lem: L.
      ? thm: T.
    Disputed proofs:
      lem by ann/p
          ann retracted it
          bob kept it, from ax
    Proofs waiting for support:
      thm by ann/q waits for lem
    These rechecks would establish it:
      bob: recheck lem by ann/p
    """

  expect session.answer("explain ann other") == """
    == other on ann's laptop ==
    Not established:
      ? gap: G.
      ? other: O.
    Disputed proofs:
      other by ann/p
          ann kept it, from ax, gap
          bob kept it, from ax
    No proof yet: gap
    Rechecks alone can't establish it.
    """
}

test "there's no plan through a disputed statement" {
  var session = on_perfect_network()
  _ = session.play("ann: assume ax: A.")
  _ = session.play("ann: state thm: T.; ann: prove thm by p from ax; tick 20")
  session.apart("ann: assume ax: A1.; bob: assume ax: A2.")
  expect session.answer("explain ann thm") == """
    == thm on ann's laptop ==
    Not established:
      ? ax is disputed, until someone states it again
          ann wrote: A1.
          bob wrote: A2.
      ? thm: T.
    Proofs needing another look:
      thm by ann/p
          ax was: A.
          ax is now disputed
    Rechecks alone can't establish it.
    """

  expect session.answer("explain bob ax") == """
    == ax on bob's laptop ==
    Not established:
      ? ax is disputed, until someone states it again
          ann wrote: A1.
          bob wrote: A2.
    Rechecks alone can't establish it.
    """

  _ = session.play("ann: assume ax: A2.")
  expect session.answer("explain ann thm") == """
    == thm on ann's laptop ==
    Not established:
      ? thm: T.
    Proofs needing another look:
      thm by ann/p
          ax was: A.
          ax now: A2.
    These rechecks would establish it:
      ann: recheck thm by ann/p
    """
}
