// What `explain` says when it's given a proof to follow.
import /src/session { Mistake }
import ./helpers { TestSession, on_perfect_network, with_two_proofs }

// Ann has proved csb from the axiom of choice, and Bob without it.
fn with_two_routes() -> TestSession {
  var session = on_perfect_network()
  _ = session.play("ann: assume choice: The axiom of choice.; ann: assume zf: The axioms of ZF.")
  _ = session.play("ann: state fix: A monotone map on a power set has a fixed point.")
  _ = session.play("ann: state csb: Sets that inject into each other are in bijection.")
  _ = session.play("ann: state cor: The line and the plane are in bijection.")
  _ = session.play("ann: prove csb by order from choice, zf; ann: prove fix by union from zf")
  _ = session.play("ann: prove cor by digits from csb; tick 20")
  _ = session.play("bob: prove csb by tarski from fix; tick 20")
  session
}

test "a named proof gives the route that does without the axiom of choice" {
  var session = with_two_routes()
  (laptop, source) = each(("ann", "bob/tarski"), ("bob", "tarski"))
  expect session.answer("explain {laptop} csb by {source}") == """
    == csb by bob/tarski on {laptop}'s laptop ==
    Established, in reading order:
      ✓ zf: The axioms of ZF.
          assumed
      ✓ fix: A monotone map on a power set has a fixed point.
          by ann/union from zf
      ✓ csb: Sets that inject into each other are in bijection.
          by bob/tarski from fix
    Can't do without: zf
    Rewording it would unsettle: cor
    """
}

test "naming the proof that's given anyway changes only the heading" {
  var session = with_two_routes()
  answer = """
    Established, in reading order:
      ✓ choice: The axiom of choice.
          assumed
      ✓ zf: The axioms of ZF.
          assumed
      ✓ csb: Sets that inject into each other are in bijection.
          by ann/order from choice, zf
      ✓ cor: The line and the plane are in bijection.
          by ann/digits from csb
    Can't do without: csb, zf
    """
  expect session.answer("explain ann cor") == "== cor on ann's laptop ==\n{answer}"
  expect session.answer("explain ann cor by digits")
    == "== cor by ann/digits on ann's laptop ==\n{answer}"
}

test "a named proof can be of an assumption, or use nothing" {
  var session = TestSession()
  _ = session.play("laptops ann; ann: assume ax: A.; ann: assume extra: B.; ann: state thm: T.")
  _ = session.play("ann: prove extra by p from ax; ann: prove thm by p from ax")
  _ = session.play("ann: prove thm by direct")
  expect session.answer("explain ann extra by p") == """
    == extra by ann/p on ann's laptop ==
    Established, in reading order:
      ✓ ax: A.
          assumed
      ✓ extra: B.
          by ann/p from ax
    """

  expect session.answer("explain ann thm by direct") == """
    == thm by ann/direct on ann's laptop ==
    Established, in reading order:
      ✓ thm: T.
          by ann/direct
    """

  expect session.answer("explain ann thm by ann/p") == """
    == thm by ann/p on ann's laptop ==
    Established, in reading order:
      ✓ ax: A.
          assumed
      ✓ thm: T.
          by ann/p from ax
    """
}

test "of a proof's two forms, the one that show lists first is followed" {
  var session = on_perfect_network()
  (one, other) = each(("a", "b"), ("x", "y"), ("y", "x"))
  _ = session.play("ann: state {one}: O.; ann: state {other}: P.")
  _ = session.play("ann: {each("state", "assume")} thm: T.")
  _ = session.play("ann: prove {one} by p; ann: prove {other} by p")
  _ = session.play("ann: prove thm by q from {one}, {other}; tick 20")
  session.apart("ann: prove thm by q from {other}, {one}; bob: recheck thm by ann/q")
  forms = session.report("ann").lines().filter_map(line => copy try line.cut_text("by ann/q").1)
  expect forms.size == 2 and forms[0] != forms[1]
  expect session.answer("explain ann thm by q").contains("      by ann/q{forms[0]}")
}

test "a proof's valid form is followed, though another is suspended" {
  var session = with_two_proofs()
  (first, second) = each(("ann", "bob"), ("bob", "ann"))
  session.apart(
    "{first}: state thm: T2.; {first}: recheck thm by ann/q; {second}: recheck thm by ann/q"
  )
  _ = session.play("ann: assume thm: T2.")
  expect session.report("ann").contains("Proofs needing another look:\n  thm by ann/q")
  expect session.answer("explain ann thm by q").ends_with("✓ thm: T2.\n      by ann/q from lem")
}

test "results that are each proved from the other aren't explained in a circle" {
  var session = with_two_proofs()
  _ = session.play("ann: prove thm by r from ax; ann: prove lem by s from thm")
  expect session.report("ann").ends_with("by ann/q from lem\n      also by ann/r from ax")
  expect session.answer("explain ann lem by s") == """
    == lem by ann/s on ann's laptop ==
    Established, in reading order:
      ✓ ax: A.
          assumed
      ✓ thm: T.
          by ann/r from ax
      ✓ lem: L.
          by ann/s from thm
    Can't do without: ax
    """
}

test "a lemma that's first proved from the result is explained by its other proof" {
  var session = TestSession()
  _ = session.play("laptops ann; ann: assume choice: C.; ann: state tukey: T.; ann: state zorn: Z.")
  _ = session.play("ann: prove tukey by direct from choice; ann: prove tukey by maximal from zorn")
  _ = session.play("ann: prove zorn by chains from tukey; ann: prove zorn by recursion from choice")
  expect session.answer("show ann") == """
    == ann's laptop ==
    Established, in reading order:
      ✓ choice: C.
          assumed
      ✓ tukey: T.
          by ann/direct from choice
          also by ann/maximal from zorn
      ✓ zorn: Z.
          by ann/chains from tukey
          also by ann/recursion from choice
    """

  expect session.answer("explain ann tukey by maximal") == """
    == tukey by ann/maximal on ann's laptop ==
    Established, in reading order:
      ✓ choice: C.
          assumed
      ✓ zorn: Z.
          by ann/recursion from choice
      ✓ tukey: T.
          by ann/maximal from zorn
    Can't do without: choice
    """
}

test "a stale, disputed, waiting or circular proof can't be followed" {
  var session = with_two_routes()
  _ = session.play(
    each(
      "ann: state fix: A monotone map on a complete lattice has a fixed point.",
      "split ann | bob; ann: retract csb by bob/tarski; bob: recheck csb by tarski; heal; tick 20",
      "ann: retract fix by union",
      "ann: retract fix by union; ann: retract csb by order",
      "ann: prove fix by union from cor",
    )
  )
  expect session.play("explain ann csb by bob/tarski") fails Mistake {
    message: "csb by bob/tarski doesn't count on this laptop",
  }

  expect session.play("tick 20; explain bob csb by tarski") fails Mistake {
    message: "csb by bob/tarski doesn't count on this laptop",
  }
}

test "the laptop is checked first, then the result, and then that there's such a proof" {
  var session = with_two_routes()
  expect session.play("explain cat zorn by p") fails Mistake {
    message: "no `laptops` line has named cat",
  }

  expect session.play("crash bob; explain bob zorn by p") fails Mistake {
    message: "bob's laptop has crashed, and hasn't been restarted",
  }

  expect session.play("explain ann zorn by bob/tarski") fails Mistake {
    message: "this laptop has no statement of zorn",
  }

  expect session.play("explain ann csb by tarski") fails Mistake {
    message: "this laptop has no proof of csb by ann/tarski",
  }

  expect session.play("ann: retract cor by digits; explain ann cor by digits") fails Mistake {
    message: "this laptop has no proof of cor by ann/digits",
  }
}
