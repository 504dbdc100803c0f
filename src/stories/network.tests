// How edits travel between laptops, through faults, splits and crashes.
import ./helpers { TestSession, on_perfect_network }

type Side = left | right | unnamed

// What `sync` prints after two laptops have swapped summaries for 500 ticks.
fn traffic(setup: Str) -> Text {
  var session = TestSession()
  session.play("{setup}; laptops ann bob; tick 500; sync")
}

test "news arrives on the second tick, and is saved on the fifth" {
  ticks = each(0..=6)
  var session = on_perfect_network()
  _ = session.play("ann: assume axiom: A; tick {ticks}")
  expect (session.checkmarks("bob") == "axiom") == (ticks >= 2)

  _ = session.play("crash bob; restart bob")
  expect (session.checkmarks("bob") == "axiom") == (ticks >= 5)
}

test "a crash loses news that was only shown, but not news that was synced" {
  var session = on_perfect_network()
  _ = session.play("ann: assume ax: A.; tick 2")
  established = """
    == bob's laptop ==
    Established, in reading order:
      ✓ ax: A.
          assumed
    """
  expect session.answer("show bob") == established

  _ = session.play("crash bob; restart bob")
  expect session.answer("show bob") == """
    == bob's laptop ==
    The paper is empty.
    Checkmarks withdrawn since last shown: ax
    """

  expect session.answer("sync") == "Synced at tick 5. Messages so far: 13 sent, 0 lost, 0 repeated."
  _ = session.play("crash bob; restart bob")
  expect session.answer("show bob") == established
}

test "a split keeps each side's edits from the others, until it heals" {
  sides = Map.of(["ann", "bob", "cat", "dan"], laptop => (copy laptop, each(Side.all)))
  everyone = sides.keys().join(" ")
  groups = [Side.left, Side.right]
    .map(side => sides.filter((_, other) => other == side).keys().join(" "))
    .filter(group => not group.is_empty())

  // Each author assumes a result with their own name.
  var session = TestSession()
  _ = session.play("laptops {everyone}; split ann")
  _ = session.play(if groups.is_empty() { "heal" } else { "split {groups.join(" | ")}" })
  for laptop, _ in sides { _ = session.play("{laptop}: assume {laptop}: A") }
  _ = session.play("tick 20; sync")
  for laptop, side in sides {
    expect session.checkmarks(laptop) == sides.filter((_, other) => other == side).keys().join(" ")
  }

  _ = session.play("heal; sync")
  for laptop, _ in sides { expect session.checkmarks(laptop) == everyone }
}

test "the script chooses the network's faults and its luck" {
  expect traffic("network loss 0 repeat 100 delay 0")
    == "Synced at tick 500. Messages so far: 1000 sent, 0 lost, 1000 repeated.\n\n"
  lost = traffic("network loss 90 repeat 0 delay 0").cut_text(" sent, ").1?.cut(' ').0
  expect lost?.to_int() is some(count) and 850 < count < 950

  expect traffic("seed 1") == traffic("seed 1; network loss 20 repeat 10 delay 3")
  expect traffic("seed 1") != traffic("seed 2")
}
