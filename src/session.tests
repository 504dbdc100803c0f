import ./stories/helpers { TestSession, on_bad_network, on_perfect_network, with_two_proofs }

test "a circle made apart is suspended, until a proof breaks into it" (seed: u16) {
  var session = on_bad_network(seed)
  _ = session.play("split ann | bob; ann: prove lemma by p from theorem; tick 9")
  _ = session.play("bob: prove theorem by p from lemma; crash bob; heal; tick 9; restart bob; sync")
  for laptop in ["ann", "bob"] {
    expect session.checkmarks(laptop) == "axiom"
    expect session.play("show {laptop}").contains("""
      Circular arguments:
        1. lemma by ann/p uses theorem, which leads back to lemma
           theorem by bob/p uses lemma, which leads back to theorem
      """)
  }

  _ = session.play("ann: prove lemma by q from axiom; sync")
  expect session.checkmarks("bob") == "axiom lemma theorem"
}

test "a proof written for words that changed meanwhile loses its checkmark" (seed: u16) {
  var session = on_bad_network(seed)
  _ = session.play("ann: prove lemma by p from axiom; ann: prove theorem by p from lemma")
  _ = session.play("bob: assume axiom: weaker")
  expect session.checkmarks("ann") == "axiom lemma theorem"

  _ = session.play("sync")
  expect session.checkmarks("ann") == "axiom"

  // However the lemma comes back, the theorem's proof returns without being touched.
  _ = session.play(
    each(
      "bob: recheck lemma by ann/p",
      "bob: assume axiom: A",
      "bob: prove lemma by q",
      "bob: assume lemma: L",
    )
  )
  _ = session.play("sync")
  expect session.checkmarks("ann") == "axiom lemma theorem"
}

test "a dispute withdraws checkmarks until someone settles it" (seed: u16) {
  var session = on_bad_network(seed)
  _ = session.play(
    "ann: assume axiom: A1; ann: prove lemma by p from axiom; bob: assume axiom: A2; sync"
  )
  expect session.checkmarks("ann") == ""
  expect session.play("bob: prove theorem by p from axiom") fails Mistake {
    message: "axiom is disputed, so state it again first",
  }

  _ = session.play("bob: assume axiom: A1; sync")
  expect session.checkmarks("ann") == "axiom lemma"
}

test "a proof that was kept apart with different premises can't be rechecked" {
  var session = on_bad_network(0)
  _ = session.play("ann: prove theorem by p from axiom; sync")
  _ = session.play("ann: prove theorem by p from lemma; bob: recheck theorem by ann/p; sync")
  expect session.play("{each("ann", "bob")}: recheck theorem by ann/p") fails Mistake {
    message: "theorem by ann/p is disputed, so its author must prove it again first",
  }

  expect not session.play("ann: prove theorem by p from lemma; show ann").contains("from axiom")
}

test "each author is told once of the checkmarks that were withdrawn" {
  var session = on_bad_network(0)
  _ = session.play("ann: prove lemma by p from axiom; ann: prove theorem by p from lemma; sync")
  _ = session.play("show ann; show bob; bob: state lemma: stronger; sync")
  for laptop in ["ann", "bob"] {
    expect session.play("show {laptop}").ends_with("withdrawn since last shown: lemma, theorem\n\n")
    expect not session.play("show {laptop}").contains("withdrawn")
  }
}

test "a checkmark is withdrawn by a dispute, or by a crash that loses its statement" {
  var session = on_perfect_network()
  _ = session.play("ann: assume axiom: A; tick 2; show bob")
  _ = session.play(
    each("ann: assume axiom: B; bob: assume axiom: C; sync", "crash bob; restart bob")
  )
  expect session.play("show bob").ends_with("withdrawn since last shown: axiom\n\n")
}

type Side = left | right | unnamed

test "a split keeps each side's edits from the others, until it heals" {
  sides = Map.of(["ann", "bob", "cat", "dan"], laptop => (copy laptop, each(Side.all)))
  everyone = sides.keys().join(" ")
  groups = [Side.left, Side.right]
    .map(side => sides.filter((_, other) => other == side).keys().join(" "))
    .filter(group => not group.is_empty())

  // Each author assumes a result with their own name.
  var session = TestSession()
  _ = session.play("laptops {everyone}; split ann")
  _ = session.play(if groups.is_empty() { "heal" } else { "split {groups.join(" | ")}" })
  for laptop, _ in sides { _ = session.play("{laptop}: assume {laptop}: A") }
  _ = session.play("tick 20; sync")
  for laptop, side in sides {
    expect session.checkmarks(laptop) == sides.filter((_, other) => other == side).keys().join(" ")
  }

  _ = session.play("heal; sync")
  for laptop, _ in sides { expect session.checkmarks(laptop) == everyone }
}

test "news arrives on the second tick, and is saved on the fifth" {
  ticks = each(0..=6)
  var session = on_perfect_network()
  _ = session.play("ann: assume axiom: A; tick {ticks}")
  expect (session.checkmarks("bob") == "axiom") == (ticks >= 2)

  _ = session.play("crash bob; restart bob")
  expect (session.checkmarks("bob") == "axiom") == (ticks >= 5)
}

// What `sync` prints after two laptops have swapped summaries for 500 ticks.
fn traffic(setup: Str) -> Text {
  var session = TestSession()
  session.play("{setup}; laptops ann bob; tick 500; sync")
}

test "the script chooses the network's faults and its luck" {
  expect traffic("network loss 0 repeat 100 delay 0")
    == "Synced at tick 500. Messages so far: 1000 sent, 0 lost, 1000 repeated.\n\n"
  lost = traffic("network loss 90 repeat 0 delay 0").cut_text(" sent, ").1?.cut(' ').0
  expect lost?.to_int() is some(count) and 850 < count < 950

  expect traffic("seed 1") == traffic("seed 1; network loss 20 repeat 10 delay 3")
  expect traffic("seed 1") != traffic("seed 2")
}

test "a retraction and a recheck made apart suspend the proof, until it's rechecked" {
  var session = with_two_proofs()
  established = """
    Established, in reading order:
      ✓ ax: A.
          assumed
      ✓ lem: L.
          by ann/p from ax
      ✓ thm: T.
          by ann/q from lem
    """
  expect session.report("bob") == established

  session.apart("ann: retract lem by p; bob: recheck lem by ann/p")
  expect session.report("bob") == """
    Established, in reading order:
      ✓ ax: A.
          assumed
    Not established:
      ? lem: L.
      ? thm: T.
    Disputed proofs:
      lem by ann/p
          ann retracted it
          bob kept it, from ax
    Proofs waiting for support:
      thm by ann/q waits for lem
    Checkmarks withdrawn since last shown: lem, thm
    """

  _ = session.play("bob: recheck lem by ann/p; tick 20")
  expect session.report("ann") == established
}

test "a correction and a recheck made apart suspend the proof, until it's proved again" {
  var session = with_two_proofs()
  session.apart("ann: state gap: G.; ann: prove lem by p from gap, ax; bob: recheck lem by ann/p")
  expect session.report("ann") == """
    Established, in reading order:
      ✓ ax: A.
          assumed
    Not established:
      ? gap: G.
      ? lem: L.
      ? thm: T.
    Disputed proofs:
      lem by ann/p
          ann kept it, from ax, gap
          bob kept it, from ax
    Proofs waiting for support:
      thm by ann/q waits for lem
    """

  expect session.play("bob: recheck lem by ann/p") fails Mistake {
    message: "lem by ann/p is disputed, so its author must prove it again first",
  }

  _ = session.play("ann: prove lem by p from ax, gap; tick 20")
  expect session.report("bob") == """
    Established, in reading order:
      ✓ ax: A.
          assumed
    Not established:
      ? gap: G.
      ? lem: L.
      ? thm: T.
    Proofs waiting for support:
      lem by ann/p waits for gap
      thm by ann/q waits for lem
    """
}

test "two rechecks are no dispute, and nor are two retractions" {
  var session = with_two_proofs()
  _ = session.play("ann: state lem: L, mended.; tick 20")
  session.apart(
    "ann: recheck lem by p; bob: recheck lem by ann/p; "
      + "ann: retract thm by q; bob: retract thm by ann/q"
  )
  expect session.report("ann") == """
    Established, in reading order:
      ✓ ax: A.
          assumed
      ✓ lem: L, mended.
          by ann/p from ax
    Not established:
      ? thm: T.
    """
}

test "a disputed proof is in no circle, and is disputed again if it's settled in two ways" {
  var session = on_perfect_network("cat bob ann")
  _ = session.play("ann: state lem: L.; ann: state thm: T.; ann: state cor: C.")
  _ = session.play("ann: prove lem by p from thm; ann: prove thm by q from lem")
  _ = session.play("ann: prove cor by r; tick 20; bob: prove cor by s")
  session.apart(
    "cat: recheck lem by ann/p; bob: retract lem by ann/p; ann: prove lem by p; "
      + "ann: recheck cor by r; cat: retract cor by ann/r"
  )
  expect session.report("cat") == """
    Established, in reading order:
      ✓ cor: C.
          by bob/s
    Not established:
      ? lem: L.
      ? thm: T.
    Disputed proofs:
      cor by ann/r
          ann kept it, with no premises
          cat retracted it
      lem by ann/p
          ann kept it, with no premises
          bob retracted it
          cat kept it, from thm
    Proofs waiting for support:
      thm by ann/q waits for lem
    """

  _ = session.play("cat: retract lem by ann/p; split ann | bob cat")
  _ = session.play("ann: recheck cor by r; bob: retract cor by ann/r; heal; tick 20")
  expect session.report("ann") == """
    Established, in reading order:
      ✓ cor: C.
          by bob/s
    Not established:
      ? lem: L.
      ? thm: T.
    Disputed proofs:
      cor by ann/r
          ann kept it, with no premises
          bob retracted it
    Proofs waiting for support:
      thm by ann/q waits for lem
    """
}

test "the same premises are no dispute, in another order or for other wordings" {
  var session = with_two_proofs()
  _ = session.play("ann: prove thm by q from lem, ax; tick 20")
  session.apart("ann: state thm: T2.; ann: prove thm by q from ax, lem; bob: recheck thm by ann/q")
  expect session.report("bob").ends_with("""
      ✓ thm: T2.
          by ann/q from ax, lem
    Proofs needing another look:
      thm by ann/q
          thm was: T.
          thm now: T2.
    """)

  // A side that kept both forms still has one line.
  session.apart("ann: retract thm by q; bob: recheck thm by ann/q")
  expect session.report("bob").contains("""
      thm by ann/q
          ann retracted it
          bob kept it, from ax, lem
    Checkmarks withdrawn
    """)
}

test "a disputed proof isn't listed as stale, or rechecked against a disputed statement" {
  var session = with_two_proofs()
  session.apart(
    "ann: retract lem by p; bob: recheck lem by ann/p; ann: assume ax: B.; bob: assume ax: C."
  )
  output = session.report("bob")
  expect output.contains("Disputed proofs:\n  lem by ann/p\n") and output.count("ann/p") == 1
  expect session.play("bob: recheck lem by ann/p") fails Mistake {
    message: "ax is disputed, so state it again first",
  }

  _ = session.play("bob: assume ax: D.; bob: recheck lem by ann/p")
  expect session.checkmarks("bob") == "ax lem thm"
}

test "an edit that had seen only one side doesn't settle a dispute" {
  var session = with_two_proofs()
  _ = session.play("laptops cat; sync; split ann; ann: retract lem by p")
  _ = session.play("bob: recheck lem by ann/p; sync; cat: recheck lem by ann/p; heal; sync")
  expect session.report("bob")
    .contains("      ann retracted it\n      cat kept it, from ax\nProofs")
}

fn mistake_in(commands: Str) -> Text? {
  var session = on_bad_network(0)
  _ = session.play(commands) catch e { return e.message }
  none
}

expect mistake_in("laptops cat ann") == "ann already has a laptop"
expect mistake_in("split ann | cat") == "no `laptops` line has named cat"
expect mistake_in("restart ann") == "ann's laptop is already running"

expect mistake_in("crash ann; ann: state a: b")
  == "ann's laptop has crashed, and hasn't been restarted"

expect mistake_in("ann: state new: N; bob: prove new by p") == "this laptop has no statement of new"
expect mistake_in("bob: retract lemma by p") == "this laptop has no proof of lemma by bob/p"
expect mistake_in("tick soon") == "expected a whole number from 0 to 2^56"

expect mistake_in("network loss 20 repeat 10 delay 100; network loss 20 repeat 10 delay 101")
  == "expected `network loss 0-99 repeat 0-100 delay 0-100`"

test "there can be 50 laptops over all of the lines, counting those that have crashed" {
  others = List.filled_by(47, index => "a{index}").join(" ")
  full = "laptops {others}; crash ann; laptops fiftieth"
  expect mistake_in("{full}; restart ann") is none
  expect mistake_in("{full}; laptops extra") == "there can be at most 50 laptops"
  expect mistake_in("laptops {others} fiftieth extra") == "there can be at most 50 laptops"
  expect mistake_in("{full}; laptops bob") == "bob already has a laptop"
}

test "a laptop explains a result after a restart, but not while it's crashed" {
  var session = TestSession()
  _ = session.play("laptops ann; ann: assume ax: A.; crash ann; restart ann")
  expect session.answer("explain ann ax") == """
    == ax on ann's laptop ==
    Established, in reading order:
      ✓ ax: A.
          assumed
    """

  _ = session.play("crash ann")
  expect session.play("explain ann ax") fails Mistake {
    message: "ann's laptop has crashed, and hasn't been restarted",
  }
}

expect mistake_in("explain cat nothing") == "no `laptops` line has named cat"
expect mistake_in("explain ann nothing") == "this laptop has no statement of nothing"
expect mistake_in("explain ann") is some(message) and message.contains("`explain LAPTOP NAME`")

test "a second proof lets a theorem do without the axiom of choice" {
  var session = TestSession()
  _ = session.play("laptops ann; ann: assume zf: Z.; ann: assume choice: C.; ann: assume spare: S.")
  _ = session.play("ann: state key: K.; ann: state left: L.; ann: state right: R.")
  _ = session.play("ann: state thm: T.; ann: state cor: Co.; ann: prove key by p from zf")
  _ = session.play("ann: prove left by p from key, choice; ann: prove right by p from key")
  _ = session.play("ann: prove thm by p from left; ann: prove cor by p from thm")
  expect session.answer("explain ann thm") == """
    == thm on ann's laptop ==
    Established, in reading order:
      ✓ choice: C.
          assumed
      ✓ zf: Z.
          assumed
      ✓ key: K.
          by ann/p from zf
      ✓ left: L.
          by ann/p from key, choice
      ✓ thm: T.
          by ann/p from left
    Can't do without: choice, key, left, zf
    Rewording it would unsettle: cor
    """

  _ = session.play("ann: prove thm by q from right")
  expect session.answer("explain ann thm") == """
    == thm on ann's laptop ==
    Established, in reading order:
      ✓ choice: C.
          assumed
      ✓ zf: Z.
          assumed
      ✓ key: K.
          by ann/p from zf
      ✓ left: L.
          by ann/p from key, choice
      ✓ thm: T.
          by ann/p from left
    Can't do without: key, zf
    Rewording it would unsettle: cor
    """

  expect session.answer("explain ann choice") == """
    == choice on ann's laptop ==
    Established, in reading order:
      ✓ choice: C.
          assumed
    Rewording it would unsettle: left
    """

  expect session.answer("explain ann spare") == """
    == spare on ann's laptop ==
    Established, in reading order:
      ✓ spare: S.
          assumed
    """
}

test "a circular proof spares a result nothing, and assuming a lemma spares it the axiom" {
  var session = TestSession()
  _ = session.play("laptops ann; ann: assume ax: A.; ann: state lem: L.; ann: state thm: T.")
  _ = session.play("ann: state easy: E.; ann: prove easy by p; ann: prove lem by p from ax")
  _ = session.play("ann: prove thm by p from lem, easy; ann: prove lem by back from thm")
  expect session.answer("explain ann lem") == """
    == lem on ann's laptop ==
    Established, in reading order:
      ✓ ax: A.
          assumed
      ✓ lem: L.
          by ann/p from ax
    Can't do without: ax
    Rewording it would unsettle: thm
    """

  expect session.answer("explain ann thm") == """
    == thm on ann's laptop ==
    Established, in reading order:
      ✓ ax: A.
          assumed
      ✓ easy: E.
          by ann/p
      ✓ lem: L.
          by ann/p from ax
      ✓ thm: T.
          by ann/p from lem, easy
    Can't do without: ax, easy, lem
    """

  _ = session.play("ann: assume lem: L.")
  expect session.answer("explain ann thm") == """
    == thm on ann's laptop ==
    Established, in reading order:
      ✓ lem: L.
          assumed
      ✓ easy: E.
          by ann/p
      ✓ thm: T.
          by ann/p from lem, easy
    Can't do without: easy, lem
    """
}

test "a plan brings a checkmark back, and explaining doesn't count as showing" {
  var session = on_perfect_network()
  _ = session.play("ann: assume ax: A.")
  _ = session.play("ann: state lem: L.; ann: state mid: M.; ann: state side: S.")
  _ = session.play("ann: state thm: T.; ann: state gap: G.; ann: prove lem by p from ax")
  _ = session.play("ann: prove side by p from lem; ann: prove thm by p from mid; tick 20")
  _ = session.play("bob: prove mid by q from lem; bob: prove thm by r from lem, gap")
  expect session.answer("show bob") == """
    == bob's laptop ==
    Established, in reading order:
      ✓ ax: A.
          assumed
      ✓ lem: L.
          by ann/p from ax
      ✓ mid: M.
          by bob/q from lem
      ✓ side: S.
          by ann/p from lem
      ✓ thm: T.
          by ann/p from mid
    Not established:
      ? gap: G.
    Proofs waiting for support:
      thm by bob/r waits for gap
    """

  _ = session.play("bob: state lem: L2.")
  expect session.answer("explain bob thm") == """
    == thm on bob's laptop ==
    Not established:
      ? gap: G.
      ? lem: L2.
      ? mid: M.
      ? thm: T.
    Proofs needing another look:
      lem by ann/p
          lem was: L.
          lem now: L2.
      mid by bob/q
          lem was: L.
          lem now: L2.
      thm by bob/r
          lem was: L.
          lem now: L2.
    Proofs waiting for support:
      thm by ann/p waits for mid
    No proof yet: gap
    These rechecks would establish it:
      bob: recheck lem by ann/p
      bob: recheck mid by bob/q
    """

  expect session.answer("explain ann lem") == """
    == lem on ann's laptop ==
    Established, in reading order:
      ✓ ax: A.
          assumed
      ✓ lem: L.
          by ann/p from ax
    Can't do without: ax
    Rewording it would unsettle: side
    """

  _ = session.play("bob: recheck lem by ann/p; bob: recheck mid by bob/q")
  expect session.answer("explain bob thm") == """
    == thm on bob's laptop ==
    Established, in reading order:
      ✓ ax: A.
          assumed
      ✓ lem: L2.
          by ann/p from ax
      ✓ mid: M.
          by bob/q from lem
      ✓ thm: T.
          by ann/p from mid
    Can't do without: ax, lem, mid
    """

  expect session.answer("show bob") == """
    == bob's laptop ==
    Established, in reading order:
      ✓ ax: A.
          assumed
      ✓ lem: L2.
          by ann/p from ax
      ✓ mid: M.
          by bob/q from lem
      ✓ thm: T.
          by ann/p from mid
    Not established:
      ? gap: G.
      ? side: S.
    Proofs needing another look:
      side by ann/p
          lem was: L.
          lem now: L2.
      thm by bob/r
          lem was: L.
          lem now: L2.
    Checkmarks withdrawn since last shown: side
    """
}

test "rechecks can't establish a circle, until a proof breaks into it" {
  var session = TestSession()
  _ = session.play("laptops ann; ann: assume ax: A.; ann: state a: Aa.; ann: state b: B.")
  _ = session.play("ann: state lem: L.; ann: state thm: T.; ann: prove a by p from b")
  _ = session.play("ann: prove b by p from a; ann: prove lem by p from thm")
  _ = session.play("ann: prove thm by p from lem")
  expect session.answer("explain ann thm") == """
    == thm on ann's laptop ==
    Not established:
      ? lem: L.
      ? thm: T.
    Circular arguments:
      1. lem by ann/p uses thm, which leads back to lem
         thm by ann/p uses lem, which leads back to thm
    Rechecks alone can't establish it.
    """

  _ = session.play("ann: state lem: L2.")
  expect session.answer("explain ann thm") == """
    == thm on ann's laptop ==
    Not established:
      ? lem: L2.
      ? thm: T.
    Proofs needing another look:
      lem by ann/p
          lem was: L.
          lem now: L2.
      thm by ann/p
          lem was: L.
          lem now: L2.
    Rechecks alone can't establish it.
    """

  _ = session.play("ann: prove lem by q from ax; ann: assume ax: A2.")
  expect session.answer("explain ann thm") == """
    == thm on ann's laptop ==
    Not established:
      ? lem: L2.
      ? thm: T.
    Proofs needing another look:
      lem by ann/p
          lem was: L.
          lem now: L2.
      lem by ann/q
          ax was: A.
          ax now: A2.
      thm by ann/p
          lem was: L.
          lem now: L2.
    These rechecks would establish it:
      ann: recheck lem by ann/q
      ann: recheck thm by ann/p
    """
}

test "a plan settles a disputed proof, unless it was kept with different premises" {
  var session = on_perfect_network()
  _ = session.play("ann: assume ax: A.")
  _ = session.play("ann: state gap: G.; ann: state lem: L.; ann: state thm: T.")
  _ = session.play("ann: state other: O.; ann: prove lem by p from ax")
  _ = session.play("ann: prove other by p from ax; ann: prove thm by q from lem; tick 20")
  session.apart(
    "ann: retract lem by p; bob: recheck lem by ann/p; "
      + "ann: prove other by p from ax, gap; bob: recheck other by ann/p"
  )
  expect session.answer("explain bob thm") == """
    == thm on bob's laptop ==
    Not established:
      ? lem: L.
      ? thm: T.
    Disputed proofs:
      lem by ann/p
          ann retracted it
          bob kept it, from ax
    Proofs waiting for support:
      thm by ann/q waits for lem
    These rechecks would establish it:
      bob: recheck lem by ann/p
    """

  expect session.answer("explain ann other") == """
    == other on ann's laptop ==
    Not established:
      ? gap: G.
      ? other: O.
    Disputed proofs:
      other by ann/p
          ann kept it, from ax, gap
          bob kept it, from ax
    No proof yet: gap
    Rechecks alone can't establish it.
    """
}

test "there's no plan through a disputed statement" {
  var session = on_perfect_network()
  _ = session.play("ann: assume ax: A.")
  _ = session.play("ann: state thm: T.; ann: prove thm by p from ax; tick 20")
  session.apart("ann: assume ax: A1.; bob: assume ax: A2.")
  expect session.answer("explain ann thm") == """
    == thm on ann's laptop ==
    Not established:
      ? ax is disputed, until someone states it again
          ann wrote: A1.
          bob wrote: A2.
      ? thm: T.
    Proofs needing another look:
      thm by ann/p
          ax was: A.
          ax is now disputed
    Rechecks alone can't establish it.
    """

  expect session.answer("explain bob ax") == """
    == ax on bob's laptop ==
    Not established:
      ? ax is disputed, until someone states it again
          ann wrote: A1.
          bob wrote: A2.
    Rechecks alone can't establish it.
    """

  _ = session.play("ann: assume ax: A2.")
  expect session.answer("explain ann thm") == """
    == thm on ann's laptop ==
    Not established:
      ? thm: T.
    Proofs needing another look:
      thm by ann/p
          ax was: A.
          ax now: A2.
    These rechecks would establish it:
      ann: recheck thm by ann/p
    """
}

test "a laptop can only explain a result that has reached it" {
  var session = TestSession()
  _ = session.play("laptops ann bob; ann: state thm: T.")
  expect session.answer("explain ann thm") == """
    == thm on ann's laptop ==
    Not established:
      ? thm: T.
    No proof yet: thm
    Rechecks alone can't establish it.
    """

  expect session.play("explain bob thm") fails Mistake {
    message: "this laptop has no statement of thm",
  }
}

// Ann has proved csb from the axiom of choice, and Bob without it.
fn with_two_routes() -> TestSession {
  var session = on_perfect_network()
  _ = session.play("ann: assume choice: The axiom of choice.; ann: assume zf: The axioms of ZF.")
  _ = session.play("ann: state fix: A monotone map on a power set has a fixed point.")
  _ = session.play("ann: state csb: Sets that inject into each other are in bijection.")
  _ = session.play("ann: state cor: The line and the plane are in bijection.")
  _ = session.play("ann: prove csb by order from choice, zf; ann: prove fix by union from zf")
  _ = session.play("ann: prove cor by digits from csb; tick 20")
  _ = session.play("bob: prove csb by tarski from fix; tick 20")
  session
}

test "a named proof gives the route that does without the axiom of choice" {
  var session = with_two_routes()
  (laptop, source) = each(("ann", "bob/tarski"), ("bob", "tarski"))
  expect session.answer("explain {laptop} csb by {source}") == """
    == csb by bob/tarski on {laptop}'s laptop ==
    Established, in reading order:
      ✓ zf: The axioms of ZF.
          assumed
      ✓ fix: A monotone map on a power set has a fixed point.
          by ann/union from zf
      ✓ csb: Sets that inject into each other are in bijection.
          by bob/tarski from fix
    Can't do without: zf
    Rewording it would unsettle: cor
    """
}

test "naming the proof that's given anyway changes only the heading" {
  var session = with_two_routes()
  answer = """
    Established, in reading order:
      ✓ choice: The axiom of choice.
          assumed
      ✓ zf: The axioms of ZF.
          assumed
      ✓ csb: Sets that inject into each other are in bijection.
          by ann/order from choice, zf
      ✓ cor: The line and the plane are in bijection.
          by ann/digits from csb
    Can't do without: csb, zf
    """
  expect session.answer("explain ann cor") == "== cor on ann's laptop ==\n{answer}"
  expect session.answer("explain ann cor by digits")
    == "== cor by ann/digits on ann's laptop ==\n{answer}"
}

test "a named proof can be of an assumption, or use nothing" {
  var session = TestSession()
  _ = session.play("laptops ann; ann: assume ax: A.; ann: assume extra: B.; ann: state thm: T.")
  _ = session.play("ann: prove extra by p from ax; ann: prove thm by p from ax")
  _ = session.play("ann: prove thm by direct")
  expect session.answer("explain ann extra by p") == """
    == extra by ann/p on ann's laptop ==
    Established, in reading order:
      ✓ ax: A.
          assumed
      ✓ extra: B.
          by ann/p from ax
    """

  expect session.answer("explain ann thm by direct") == """
    == thm by ann/direct on ann's laptop ==
    Established, in reading order:
      ✓ thm: T.
          by ann/direct
    """

  expect session.answer("explain ann thm by ann/p") == """
    == thm by ann/p on ann's laptop ==
    Established, in reading order:
      ✓ ax: A.
          assumed
      ✓ thm: T.
          by ann/p from ax
    """
}

test "a stale, disputed, waiting or circular proof can't be followed" {
  var session = with_two_routes()
  _ = session.play(
    each(
      "ann: state fix: A monotone map on a complete lattice has a fixed point.",
      "split ann | bob; ann: retract csb by bob/tarski; bob: recheck csb by tarski; heal; tick 20",
      "ann: retract fix by union",
      "ann: retract fix by union; ann: retract csb by order",
      "ann: prove fix by union from cor",
    )
  )
  expect session.play("explain ann csb by bob/tarski") fails Mistake {
    message: "csb by bob/tarski doesn't count on this laptop",
  }

  expect session.play("tick 20; explain bob csb by tarski") fails Mistake {
    message: "csb by bob/tarski doesn't count on this laptop",
  }
}

test "the laptop is checked first, then the result, and then that there's such a proof" {
  var session = with_two_routes()
  expect session.play("explain cat zorn by p") fails Mistake {
    message: "no `laptops` line has named cat",
  }

  expect session.play("crash bob; explain bob zorn by p") fails Mistake {
    message: "bob's laptop has crashed, and hasn't been restarted",
  }

  expect session.play("explain ann zorn by bob/tarski") fails Mistake {
    message: "this laptop has no statement of zorn",
  }

  expect session.play("explain ann csb by tarski") fails Mistake {
    message: "this laptop has no proof of csb by ann/tarski",
  }

  expect session.play("ann: retract cor by digits; explain ann cor by digits") fails Mistake {
    message: "this laptop has no proof of cor by ann/digits",
  }
}

test "of a proof's two forms, the one that show lists first is followed" {
  var session = on_perfect_network()
  (one, other) = each(("a", "b"), ("x", "y"), ("y", "x"))
  _ = session.play("ann: state {one}: O.; ann: state {other}: P.")
  _ = session.play("ann: {each("state", "assume")} thm: T.")
  _ = session.play("ann: prove {one} by p; ann: prove {other} by p")
  _ = session.play("ann: prove thm by q from {one}, {other}; tick 20")
  session.apart("ann: prove thm by q from {other}, {one}; bob: recheck thm by ann/q")
  forms = session.report("ann").lines().filter_map(line => copy try line.cut_text("by ann/q").1)
  expect forms.size == 2 and forms[0] != forms[1]
  expect session.answer("explain ann thm by q").contains("      by ann/q{forms[0]}")
}

test "a proof's valid form is followed, though another is suspended" {
  var session = with_two_proofs()
  (first, second) = each(("ann", "bob"), ("bob", "ann"))
  session.apart(
    "{first}: state thm: T2.; {first}: recheck thm by ann/q; {second}: recheck thm by ann/q"
  )
  _ = session.play("ann: assume thm: T2.")
  expect session.report("ann").contains("Proofs needing another look:\n  thm by ann/q")
  expect session.answer("explain ann thm by q").ends_with("✓ thm: T2.\n      by ann/q from lem")
}

test "results that are each proved from the other aren't explained in a circle" {
  var session = with_two_proofs()
  _ = session.play("ann: prove thm by r from ax; ann: prove lem by s from thm")
  expect session.report("ann").ends_with("by ann/q from lem\n      also by ann/r from ax")
  expect session.answer("explain ann lem by s") == """
    == lem by ann/s on ann's laptop ==
    Established, in reading order:
      ✓ ax: A.
          assumed
      ✓ thm: T.
          by ann/r from ax
      ✓ lem: L.
          by ann/s from thm
    Can't do without: ax
    """
}

test "a circular proof is listed even beside a sound one, with each of its ways back" {
  var session = TestSession()
  _ = session.play("laptops ann; ann: assume ax: A.; ann: state a: Aa.; ann: state b: B.")
  _ = session.play("ann: state c: C.; ann: state lem: L.; ann: state thm: T.")
  _ = session.play("ann: prove a by p from a, b, c; ann: prove b by p from a")
  _ = session.play("ann: prove c by p from a; ann: prove lem by back from thm")
  _ = session.play("ann: prove lem by p from ax; ann: prove thm by p from lem")
  _ = session.play("ann: prove thm by q from lem, ax")
  expect session.answer("show ann") == """
    == ann's laptop ==
    Established, in reading order:
      ✓ ax: A.
          assumed
      ✓ lem: L.
          by ann/p from ax
      ✓ thm: T.
          by ann/p from lem
          also by ann/q from lem, ax
    Not established:
      ? a: Aa.
      ? b: B.
      ? c: C.
    Circular arguments:
      1. a by ann/p uses a itself, and b, c, which lead back to a
         b by ann/p uses a, which leads back to b
         c by ann/p uses a, which leads back to c
      2. lem by ann/back uses thm, which leads back to lem
    """
}

test "a reworded assumption keeps its checkmark, and its old words bring back the others" {
  var session = TestSession()
  _ = session.play("laptops ann; ann: assume choice: C.; ann: state zorn: Z.; ann: state basis: B.")
  _ = session.play("ann: prove zorn by p from choice; ann: prove basis by p from zorn")
  established = """
    == ann's laptop ==
    Established, in reading order:
      ✓ choice: C.
          assumed
      ✓ zorn: Z.
          by ann/p from choice
      ✓ basis: B.
          by ann/p from zorn
    """
  expect session.answer("show ann") == established

  _ = session.play("ann: assume choice: Countable C.")
  expect session.answer("show ann") == """
    == ann's laptop ==
    Established, in reading order:
      ✓ choice: Countable C.
          assumed
    Not established:
      ? basis: B.
      ? zorn: Z.
    Proofs needing another look:
      zorn by ann/p
          choice was: C.
          choice now: Countable C.
    Proofs waiting for support:
      basis by ann/p waits for zorn
    Checkmarks withdrawn since last shown: zorn, basis
    """

  _ = session.play("ann: assume choice: C.")
  expect session.answer("show ann") == established
}

test "a crash loses news that was only shown, but not news that was synced" {
  var session = on_perfect_network()
  _ = session.play("ann: assume ax: A.; tick 2")
  established = """
    == bob's laptop ==
    Established, in reading order:
      ✓ ax: A.
          assumed
    """
  expect session.answer("show bob") == established

  _ = session.play("crash bob; restart bob")
  expect session.answer("show bob") == """
    == bob's laptop ==
    The paper is empty.
    Checkmarks withdrawn since last shown: ax
    """

  expect session.answer("sync") == "Synced at tick 5. Messages so far: 13 sent, 0 lost, 0 repeated."
  _ = session.play("crash bob; restart bob")
  expect session.answer("show bob") == established
}

test "of statements made apart, the same words need proof, and different words are disputed" {
  var session = on_perfect_network()
  session.apart(
    "ann: assume lem: L.; bob: state lem: L.; ann: state thm: T.; bob: state thm: T, stronger."
  )
  expect session.answer("show ann") == """
    == ann's laptop ==
    Not established:
      ? lem: L.
      ? thm is disputed, until someone states it again
          ann wrote: T.
          bob wrote: T, stronger.
    """

  expect session.play("ann: prove thm by p from lem") fails Mistake {
    message: "thm is disputed, so state it again first",
  }
}

test "a lemma that's first proved from the result is explained by its other proof" {
  var session = TestSession()
  _ = session.play("laptops ann; ann: assume choice: C.; ann: state tukey: T.; ann: state zorn: Z.")
  _ = session.play("ann: prove tukey by direct from choice; ann: prove tukey by maximal from zorn")
  _ = session.play("ann: prove zorn by chains from tukey; ann: prove zorn by recursion from choice")
  expect session.answer("show ann") == """
    == ann's laptop ==
    Established, in reading order:
      ✓ choice: C.
          assumed
      ✓ tukey: T.
          by ann/direct from choice
          also by ann/maximal from zorn
      ✓ zorn: Z.
          by ann/chains from tukey
          also by ann/recursion from choice
    """

  expect session.answer("explain ann tukey by maximal") == """
    == tukey by ann/maximal on ann's laptop ==
    Established, in reading order:
      ✓ choice: C.
          assumed
      ✓ zorn: Z.
          by ann/recursion from choice
      ✓ tukey: T.
          by ann/maximal from zorn
    Can't do without: choice
    """
}
