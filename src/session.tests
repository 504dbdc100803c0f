import ./stories/helpers { TestSession, on_bad_network, on_perfect_network, with_two_proofs }

fn mistake_in(commands: Str) -> Text? {
  var session = on_bad_network(0)
  _ = session.play(commands) catch e { return e.message }
  none
}

expect mistake_in("laptops cat ann") == "ann already has a laptop"
expect mistake_in("split ann | cat") == "no `laptops` line has named cat"
expect mistake_in("restart ann") == "ann's laptop is already running"

expect mistake_in("crash ann; ann: state a: b")
  == "ann's laptop has crashed, and hasn't been restarted"

expect mistake_in("ann: state new: N; bob: prove new by p") == "this laptop has no statement of new"
expect mistake_in("bob: retract lemma by p") == "this laptop has no proof of lemma by bob/p"
expect mistake_in("tick soon") == "expected a whole number from 0 to 2^56"

expect mistake_in("network loss 20 repeat 10 delay 100; network loss 20 repeat 10 delay 101")
  == "expected `network loss 0-99 repeat 0-100 delay 0-100`"

test "there can be 50 laptops over all of the lines, counting those that have crashed" {
  others = List.filled_by(47, index => "a{index}").join(" ")
  full = "laptops {others}; crash ann; laptops fiftieth"
  expect mistake_in("{full}; restart ann") is none
  expect mistake_in("{full}; laptops extra") == "there can be at most 50 laptops"
  expect mistake_in("laptops {others} fiftieth extra") == "there can be at most 50 laptops"
  expect mistake_in("{full}; laptops bob") == "bob already has a laptop"
}

test "a laptop explains a result after a restart, but not while it's crashed" {
  var session = TestSession()
  _ = session.play("laptops ann; ann: assume ax: A.; crash ann; restart ann")
  expect session.answer("explain ann ax") == """
    == ax on ann's laptop ==
    Established, in reading order:
      ✓ ax: A.
          assumed
    """

  _ = session.play("crash ann")
  expect session.play("explain ann ax") fails Mistake {
    message: "ann's laptop has crashed, and hasn't been restarted",
  }
}

expect mistake_in("explain cat nothing") == "no `laptops` line has named cat"
expect mistake_in("explain ann nothing") == "this laptop has no statement of nothing"
expect mistake_in("explain ann") is some(message) and message.contains("`explain LAPTOP NAME`")

test "a second proof lets a theorem do without the axiom of choice" {
  var session = TestSession()
  _ = session.play("laptops ann; ann: assume zf: Z.; ann: assume choice: C.; ann: assume spare: S.")
  _ = session.play("ann: state key: K.; ann: state left: L.; ann: state right: R.")
  _ = session.play("ann: state thm: T.; ann: state cor: Co.; ann: prove key by p from zf")
  _ = session.play("ann: prove left by p from key, choice; ann: prove right by p from key")
  _ = session.play("ann: prove thm by p from left; ann: prove cor by p from thm")
  expect session.answer("explain ann thm") == """
    == thm on ann's laptop ==
    Established, in reading order:
      ✓ choice: C.
          assumed
      ✓ zf: Z.
          assumed
      ✓ key: K.
          by ann/p from zf
      ✓ left: L.
          by ann/p from key, choice
      ✓ thm: T.
          by ann/p from left
    Can't do without: choice, key, left, zf
    Rewording it would unsettle: cor
    """

  _ = session.play("ann: prove thm by q from right")
  expect session.answer("explain ann thm") == """
    == thm on ann's laptop ==
    Established, in reading order:
      ✓ choice: C.
          assumed
      ✓ zf: Z.
          assumed
      ✓ key: K.
          by ann/p from zf
      ✓ left: L.
          by ann/p from key, choice
      ✓ thm: T.
          by ann/p from left
    Can't do without: key, zf
    Rewording it would unsettle: cor
    """

  expect session.answer("explain ann choice") == """
    == choice on ann's laptop ==
    Established, in reading order:
      ✓ choice: C.
          assumed
    Rewording it would unsettle: left
    """

  expect session.answer("explain ann spare") == """
    == spare on ann's laptop ==
    Established, in reading order:
      ✓ spare: S.
          assumed
    """
}

test "a circular proof spares a result nothing, and assuming a lemma spares it the axiom" {
  var session = TestSession()
  _ = session.play("laptops ann; ann: assume ax: A.; ann: state lem: L.; ann: state thm: T.")
  _ = session.play("ann: state easy: E.; ann: prove easy by p; ann: prove lem by p from ax")
  _ = session.play("ann: prove thm by p from lem, easy; ann: prove lem by back from thm")
  expect session.answer("explain ann lem") == """
    == lem on ann's laptop ==
    Established, in reading order:
      ✓ ax: A.
          assumed
      ✓ lem: L.
          by ann/p from ax
    Can't do without: ax
    Rewording it would unsettle: thm
    """

  expect session.answer("explain ann thm") == """
    == thm on ann's laptop ==
    Established, in reading order:
      ✓ ax: A.
          assumed
      ✓ easy: E.
          by ann/p
      ✓ lem: L.
          by ann/p from ax
      ✓ thm: T.
          by ann/p from lem, easy
    Can't do without: ax, easy, lem
    """

  _ = session.play("ann: assume lem: L.")
  expect session.answer("explain ann thm") == """
    == thm on ann's laptop ==
    Established, in reading order:
      ✓ lem: L.
          assumed
      ✓ easy: E.
          by ann/p
      ✓ thm: T.
          by ann/p from lem, easy
    Can't do without: easy, lem
    """
}

test "a plan brings a checkmark back, and explaining doesn't count as showing" {
  var session = on_perfect_network()
  _ = session.play("ann: assume ax: A.")
  _ = session.play("ann: state lem: L.; ann: state mid: M.; ann: state side: S.")
  _ = session.play("ann: state thm: T.; ann: state gap: G.; ann: prove lem by p from ax")
  _ = session.play("ann: prove side by p from lem; ann: prove thm by p from mid; tick 20")
  _ = session.play("bob: prove mid by q from lem; bob: prove thm by r from lem, gap")
  expect session.answer("show bob") == """
    == bob's laptop ==
    Established, in reading order:
      ✓ ax: A.
          assumed
      ✓ lem: L.
          by ann/p from ax
      ✓ mid: M.
          by bob/q from lem
      ✓ side: S.
          by ann/p from lem
      ✓ thm: T.
          by ann/p from mid
    Not established:
      ? gap: G.
    Proofs waiting for support:
      thm by bob/r waits for gap
    """

  _ = session.play("bob: state lem: L2.")
  expect session.answer("explain bob thm") == """
    == thm on bob's laptop ==
    Not established:
      ? gap: G.
      ? lem: L2.
      ? mid: M.
      ? thm: T.
    Proofs needing another look:
      lem by ann/p
          lem was: L.
          lem now: L2.
      mid by bob/q
          lem was: L.
          lem now: L2.
      thm by bob/r
          lem was: L.
          lem now: L2.
    Proofs waiting for support:
      thm by ann/p waits for mid
    No proof yet: gap
    These rechecks would establish it:
      bob: recheck lem by ann/p
      bob: recheck mid by bob/q
    """

  expect session.answer("explain ann lem") == """
    == lem on ann's laptop ==
    Established, in reading order:
      ✓ ax: A.
          assumed
      ✓ lem: L.
          by ann/p from ax
    Can't do without: ax
    Rewording it would unsettle: side
    """

  _ = session.play("bob: recheck lem by ann/p; bob: recheck mid by bob/q")
  expect session.answer("explain bob thm") == """
    == thm on bob's laptop ==
    Established, in reading order:
      ✓ ax: A.
          assumed
      ✓ lem: L2.
          by ann/p from ax
      ✓ mid: M.
          by bob/q from lem
      ✓ thm: T.
          by ann/p from mid
    Can't do without: ax, lem, mid
    """

  expect session.answer("show bob") == """
    == bob's laptop ==
    Established, in reading order:
      ✓ ax: A.
          assumed
      ✓ lem: L2.
          by ann/p from ax
      ✓ mid: M.
          by bob/q from lem
      ✓ thm: T.
          by ann/p from mid
    Not established:
      ? gap: G.
      ? side: S.
    Proofs needing another look:
      side by ann/p
          lem was: L.
          lem now: L2.
      thm by bob/r
          lem was: L.
          lem now: L2.
    Checkmarks withdrawn since last shown: side
    """
}

test "rechecks can't establish a circle, until a proof breaks into it" {
  var session = TestSession()
  _ = session.play("laptops ann; ann: assume ax: A.; ann: state a: Aa.; ann: state b: B.")
  _ = session.play("ann: state lem: L.; ann: state thm: T.; ann: prove a by p from b")
  _ = session.play("ann: prove b by p from a; ann: prove lem by p from thm")
  _ = session.play("ann: prove thm by p from lem")
  expect session.answer("explain ann thm") == """
    == thm on ann's laptop ==
    Not established:
      ? lem: L.
      ? thm: T.
    Circular arguments:
      1. lem by ann/p uses thm, which leads back to lem
         thm by ann/p uses lem, which leads back to thm
    Rechecks alone can't establish it.
    """

  _ = session.play("ann: state lem: L2.")
  expect session.answer("explain ann thm") == """
    == thm on ann's laptop ==
    Not established:
      ? lem: L2.
      ? thm: T.
    Proofs needing another look:
      lem by ann/p
          lem was: L.
          lem now: L2.
      thm by ann/p
          lem was: L.
          lem now: L2.
    Rechecks alone can't establish it.
    """

  _ = session.play("ann: prove lem by q from ax; ann: assume ax: A2.")
  expect session.answer("explain ann thm") == """
    == thm on ann's laptop ==
    Not established:
      ? lem: L2.
      ? thm: T.
    Proofs needing another look:
      lem by ann/p
          lem was: L.
          lem now: L2.
      lem by ann/q
          ax was: A.
          ax now: A2.
      thm by ann/p
          lem was: L.
          lem now: L2.
    These rechecks would establish it:
      ann: recheck lem by ann/q
      ann: recheck thm by ann/p
    """
}

test "a plan settles a disputed proof, unless it was kept with different premises" {
  var session = on_perfect_network()
  _ = session.play("ann: assume ax: A.")
  _ = session.play("ann: state gap: G.; ann: state lem: L.; ann: state thm: T.")
  _ = session.play("ann: state other: O.; ann: prove lem by p from ax")
  _ = session.play("ann: prove other by p from ax; ann: prove thm by q from lem; tick 20")
  session.apart(
    "ann: retract lem by p; bob: recheck lem by ann/p; "
      + "ann: prove other by p from ax, gap; bob: recheck other by ann/p"
  )
  expect session.answer("explain bob thm") == """
    == thm on bob's laptop ==
    Not established:
      ? lem: L.
      ? thm: T.
    Disputed proofs:
      lem by ann/p
          ann retracted it
          bob kept it, from ax
    Proofs waiting for support:
      thm by ann/q waits for lem
    These rechecks would establish it:
      bob: recheck lem by ann/p
    """

  expect session.answer("explain ann other") == """
    == other on ann's laptop ==
    Not established:
      ? gap: G.
      ? other: O.
    Disputed proofs:
      other by ann/p
          ann kept it, from ax, gap
          bob kept it, from ax
    No proof yet: gap
    Rechecks alone can't establish it.
    """
}

test "there's no plan through a disputed statement" {
  var session = on_perfect_network()
  _ = session.play("ann: assume ax: A.")
  _ = session.play("ann: state thm: T.; ann: prove thm by p from ax; tick 20")
  session.apart("ann: assume ax: A1.; bob: assume ax: A2.")
  expect session.answer("explain ann thm") == """
    == thm on ann's laptop ==
    Not established:
      ? ax is disputed, until someone states it again
          ann wrote: A1.
          bob wrote: A2.
      ? thm: T.
    Proofs needing another look:
      thm by ann/p
          ax was: A.
          ax is now disputed
    Rechecks alone can't establish it.
    """

  expect session.answer("explain bob ax") == """
    == ax on bob's laptop ==
    Not established:
      ? ax is disputed, until someone states it again
          ann wrote: A1.
          bob wrote: A2.
    Rechecks alone can't establish it.
    """

  _ = session.play("ann: assume ax: A2.")
  expect session.answer("explain ann thm") == """
    == thm on ann's laptop ==
    Not established:
      ? thm: T.
    Proofs needing another look:
      thm by ann/p
          ax was: A.
          ax now: A2.
    These rechecks would establish it:
      ann: recheck thm by ann/p
    """
}

test "a laptop can only explain a result that has reached it" {
  var session = TestSession()
  _ = session.play("laptops ann bob; ann: state thm: T.")
  expect session.answer("explain ann thm") == """
    == thm on ann's laptop ==
    Not established:
      ? thm: T.
    No proof yet: thm
    Rechecks alone can't establish it.
    """

  expect session.play("explain bob thm") fails Mistake {
    message: "this laptop has no statement of thm",
  }
}

// Ann has proved csb from the axiom of choice, and Bob without it.
fn with_two_routes() -> TestSession {
  var session = on_perfect_network()
  _ = session.play("ann: assume choice: The axiom of choice.; ann: assume zf: The axioms of ZF.")
  _ = session.play("ann: state fix: A monotone map on a power set has a fixed point.")
  _ = session.play("ann: state csb: Sets that inject into each other are in bijection.")
  _ = session.play("ann: state cor: The line and the plane are in bijection.")
  _ = session.play("ann: prove csb by order from choice, zf; ann: prove fix by union from zf")
  _ = session.play("ann: prove cor by digits from csb; tick 20")
  _ = session.play("bob: prove csb by tarski from fix; tick 20")
  session
}

test "a named proof gives the route that does without the axiom of choice" {
  var session = with_two_routes()
  (laptop, source) = each(("ann", "bob/tarski"), ("bob", "tarski"))
  expect session.answer("explain {laptop} csb by {source}") == """
    == csb by bob/tarski on {laptop}'s laptop ==
    Established, in reading order:
      ✓ zf: The axioms of ZF.
          assumed
      ✓ fix: A monotone map on a power set has a fixed point.
          by ann/union from zf
      ✓ csb: Sets that inject into each other are in bijection.
          by bob/tarski from fix
    Can't do without: zf
    Rewording it would unsettle: cor
    """
}

test "naming the proof that's given anyway changes only the heading" {
  var session = with_two_routes()
  answer = """
    Established, in reading order:
      ✓ choice: The axiom of choice.
          assumed
      ✓ zf: The axioms of ZF.
          assumed
      ✓ csb: Sets that inject into each other are in bijection.
          by ann/order from choice, zf
      ✓ cor: The line and the plane are in bijection.
          by ann/digits from csb
    Can't do without: csb, zf
    """
  expect session.answer("explain ann cor") == "== cor on ann's laptop ==\n{answer}"
  expect session.answer("explain ann cor by digits")
    == "== cor by ann/digits on ann's laptop ==\n{answer}"
}

test "a named proof can be of an assumption, or use nothing" {
  var session = TestSession()
  _ = session.play("laptops ann; ann: assume ax: A.; ann: assume extra: B.; ann: state thm: T.")
  _ = session.play("ann: prove extra by p from ax; ann: prove thm by p from ax")
  _ = session.play("ann: prove thm by direct")
  expect session.answer("explain ann extra by p") == """
    == extra by ann/p on ann's laptop ==
    Established, in reading order:
      ✓ ax: A.
          assumed
      ✓ extra: B.
          by ann/p from ax
    """

  expect session.answer("explain ann thm by direct") == """
    == thm by ann/direct on ann's laptop ==
    Established, in reading order:
      ✓ thm: T.
          by ann/direct
    """

  expect session.answer("explain ann thm by ann/p") == """
    == thm by ann/p on ann's laptop ==
    Established, in reading order:
      ✓ ax: A.
          assumed
      ✓ thm: T.
          by ann/p from ax
    """
}

test "a stale, disputed, waiting or circular proof can't be followed" {
  var session = with_two_routes()
  _ = session.play(
    each(
      "ann: state fix: A monotone map on a complete lattice has a fixed point.",
      "split ann | bob; ann: retract csb by bob/tarski; bob: recheck csb by tarski; heal; tick 20",
      "ann: retract fix by union",
      "ann: retract fix by union; ann: retract csb by order",
      "ann: prove fix by union from cor",
    )
  )
  expect session.play("explain ann csb by bob/tarski") fails Mistake {
    message: "csb by bob/tarski doesn't count on this laptop",
  }

  expect session.play("tick 20; explain bob csb by tarski") fails Mistake {
    message: "csb by bob/tarski doesn't count on this laptop",
  }
}

test "the laptop is checked first, then the result, and then that there's such a proof" {
  var session = with_two_routes()
  expect session.play("explain cat zorn by p") fails Mistake {
    message: "no `laptops` line has named cat",
  }

  expect session.play("crash bob; explain bob zorn by p") fails Mistake {
    message: "bob's laptop has crashed, and hasn't been restarted",
  }

  expect session.play("explain ann zorn by bob/tarski") fails Mistake {
    message: "this laptop has no statement of zorn",
  }

  expect session.play("explain ann csb by tarski") fails Mistake {
    message: "this laptop has no proof of csb by ann/tarski",
  }

  expect session.play("ann: retract cor by digits; explain ann cor by digits") fails Mistake {
    message: "this laptop has no proof of cor by ann/digits",
  }
}

test "of a proof's two forms, the one that show lists first is followed" {
  var session = on_perfect_network()
  (one, other) = each(("a", "b"), ("x", "y"), ("y", "x"))
  _ = session.play("ann: state {one}: O.; ann: state {other}: P.")
  _ = session.play("ann: {each("state", "assume")} thm: T.")
  _ = session.play("ann: prove {one} by p; ann: prove {other} by p")
  _ = session.play("ann: prove thm by q from {one}, {other}; tick 20")
  session.apart("ann: prove thm by q from {other}, {one}; bob: recheck thm by ann/q")
  forms = session.report("ann").lines().filter_map(line => copy try line.cut_text("by ann/q").1)
  expect forms.size == 2 and forms[0] != forms[1]
  expect session.answer("explain ann thm by q").contains("      by ann/q{forms[0]}")
}

test "a proof's valid form is followed, though another is suspended" {
  var session = with_two_proofs()
  (first, second) = each(("ann", "bob"), ("bob", "ann"))
  session.apart(
    "{first}: state thm: T2.; {first}: recheck thm by ann/q; {second}: recheck thm by ann/q"
  )
  _ = session.play("ann: assume thm: T2.")
  expect session.report("ann").contains("Proofs needing another look:\n  thm by ann/q")
  expect session.answer("explain ann thm by q").ends_with("✓ thm: T2.\n      by ann/q from lem")
}

test "results that are each proved from the other aren't explained in a circle" {
  var session = with_two_proofs()
  _ = session.play("ann: prove thm by r from ax; ann: prove lem by s from thm")
  expect session.report("ann").ends_with("by ann/q from lem\n      also by ann/r from ax")
  expect session.answer("explain ann lem by s") == """
    == lem by ann/s on ann's laptop ==
    Established, in reading order:
      ✓ ax: A.
          assumed
      ✓ thm: T.
          by ann/r from ax
      ✓ lem: L.
          by ann/s from thm
    Can't do without: ax
    """
}

test "a lemma that's first proved from the result is explained by its other proof" {
  var session = TestSession()
  _ = session.play("laptops ann; ann: assume choice: C.; ann: state tukey: T.; ann: state zorn: Z.")
  _ = session.play("ann: prove tukey by direct from choice; ann: prove tukey by maximal from zorn")
  _ = session.play("ann: prove zorn by chains from tukey; ann: prove zorn by recursion from choice")
  expect session.answer("show ann") == """
    == ann's laptop ==
    Established, in reading order:
      ✓ choice: C.
          assumed
      ✓ tukey: T.
          by ann/direct from choice
          also by ann/maximal from zorn
      ✓ zorn: Z.
          by ann/chains from tukey
          also by ann/recursion from choice
    """

  expect session.answer("explain ann tukey by maximal") == """
    == tukey by ann/maximal on ann's laptop ==
    Established, in reading order:
      ✓ choice: C.
          assumed
      ✓ zorn: Z.
          by ann/recursion from choice
      ✓ tukey: T.
          by ann/maximal from zorn
    Can't do without: choice
    """
}
