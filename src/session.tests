// Runs commands that have semicolons between them, and returns what the last one prints.
fn Session.play(edit self, commands: Str) -> Text {
  var output = ""
  for line in commands.split(';') { output = @run_line(line) }
  output
}

fn Session.checkmarks(edit self, laptop: Str) -> Text {
  output = @run_line("show {laptop}")
  output.lines()
    .filter_map(line => line.strip_prefix("  ✓ "))
    .map(line => line.cut(':').0)
    .join(" ")
}

// Both laptops have an axiom, and a lemma and a theorem with no proofs.
fn start(seed: u16) -> Session {
  var session = Session()
  _ = session.play("seed {seed}; network loss 50 repeat 30 delay 8; laptops ann bob")
  _ = session.play("ann: assume axiom: A; ann: state lemma: L; bob: state theorem: T; sync")
  session
}

test "a circle made apart is suspended, until a proof breaks into it" (seed: u16) {
  var session = start(seed)
  _ = session.play("split ann | bob; ann: prove lemma by p from theorem; tick 9")
  _ = session.play("bob: prove theorem by p from lemma; crash bob; heal; tick 9; restart bob; sync")
  for laptop in ["ann", "bob"] {
    expect session.checkmarks(laptop) == "axiom"
    expect session.play("show {laptop}").contains("""
      Circular arguments:
        1. lemma by ann/p uses theorem, which leads back to lemma
           theorem by bob/p uses lemma, which leads back to theorem
      """)
  }

  _ = session.play("ann: prove lemma by q from axiom; sync")
  expect session.checkmarks("bob") == "axiom lemma theorem"
}

test "a proof written for words that changed meanwhile loses its checkmark" (seed: u16) {
  var session = start(seed)
  _ = session.play("ann: prove lemma by p from axiom; ann: prove theorem by p from lemma")
  _ = session.play("bob: assume axiom: weaker")
  expect session.checkmarks("ann") == "axiom lemma theorem"

  _ = session.play("sync")
  expect session.checkmarks("ann") == "axiom"

  // However the lemma comes back, the theorem's proof returns without being touched.
  _ = session.play(
    each(
      "bob: recheck lemma by ann/p",
      "bob: assume axiom: A",
      "bob: prove lemma by q",
      "bob: assume lemma: L",
    )
  )
  _ = session.play("sync")
  expect session.checkmarks("ann") == "axiom lemma theorem"
}

test "a dispute withdraws checkmarks until someone settles it" (seed: u16) {
  var session = start(seed)
  _ = session.play(
    "ann: assume axiom: A1; ann: prove lemma by p from axiom; bob: assume axiom: A2; sync"
  )
  expect session.checkmarks("ann") == ""
  expect session.play("bob: prove theorem by p from axiom") fails Mistake {
    message: "axiom is disputed, so state it again first",
  }

  _ = session.play("bob: assume axiom: A1; sync")
  expect session.checkmarks("ann") == "axiom lemma"
}

test "a proof revised in two ways while apart keeps both forms" {
  var session = start(0)
  _ = session.play("ann: prove theorem by p from axiom; sync")
  _ = session.play("ann: prove theorem by p from lemma; bob: recheck theorem by ann/p; sync")
  output = session.play("bob: recheck theorem by ann/p; show bob")
  expect output.contains("by ann/p from axiom") and output.contains("by ann/p waits for lemma")
  expect not session.play("ann: prove theorem by p from lemma; show ann").contains("from axiom")
}

test "each author is told once of the checkmarks that were withdrawn" {
  var session = start(0)
  _ = session.play("ann: prove lemma by p from axiom; ann: prove theorem by p from lemma; sync")
  _ = session.play("show ann; show bob; bob: state lemma: stronger; sync")
  for laptop in ["ann", "bob"] {
    expect session.play("show {laptop}").ends_with("withdrawn since last shown: lemma, theorem\n\n")
    expect not session.play("show {laptop}").contains("withdrawn")
  }
}

fn mistake_in(commands: Str) -> Text? {
  var session = start(0)
  _ = session.play(commands) catch e { return e.message }
  none
}

expect mistake_in("laptops cat ann") == "ann already has a laptop"
expect mistake_in("split ann | cat") == "no `laptops` line has named cat"
expect mistake_in("restart ann") == "ann's laptop is already running"

expect mistake_in("crash ann; ann: state a: b")
  == "ann's laptop has crashed, and hasn't been restarted"

expect mistake_in("ann: state new: N; bob: prove new by p") == "this laptop has no statement of new"
expect mistake_in("bob: retract lemma by p") == "this laptop has no proof of lemma by bob/p"
expect mistake_in("tick soon") == "expected a whole number from 0 to 2^56"
