// The tests in this folder tell stories through a script's commands, with a file for each subject.
// These are the steps and the starting points that they share.
import /src/printout { names_marked }
import /src/session { Session }

pub type TestSession { session: Session }

pub fn TestSession.new() -> TestSession { TestSession { session: Session() } }

// Runs commands that have semicolons between them, and returns what the last one prints.
pub fn TestSession.play(edit self, commands: Str) -> Text {
  var output = ""
  for line in commands.split(';') { output = @session.run_line(line) }
  output
}

// Makes the edits while no laptop can reach another, and then lets them all hear.
pub fn TestSession.apart(edit self, edits: Str) {
  _ = @play("split ann | bob; {edits}; heal; tick 20")
}

// What a command prints, without the blank line that it has to end with.
pub fn TestSession.answer(edit self, command: Str) -> Text {
  output = @session.run_line(command)
  output.strip_suffix("\n\n") else panic("no blank line ends {output}")
}

// What `show` prints below the laptop's name.
pub fn TestSession.report(edit self, laptop: Str) -> Text {
  @session.run_line("show {laptop}").trim_prefix("== {laptop}'s laptop ==\n").trim_end()
}

pub fn TestSession.checkmarks(edit self, laptop: Str) -> Text {
  names_marked("✓", @session.run_line("show {laptop}")).join(" ")
}

// An edit takes two ticks to arrive: one for the peer's summary, and one for the reply.
pub fn on_perfect_network(laptops: Str = "ann bob") -> TestSession {
  var session = TestSession()
  _ = session.play("network loss 0 repeat 0 delay 0; laptops {laptops}")
  session
}

// Both laptops have an axiom, and a lemma and a theorem with no proofs.
pub fn on_bad_network(seed: u16) -> TestSession {
  var session = TestSession()
  _ = session.play("seed {seed}; network loss 50 repeat 30 delay 8; laptops ann bob")
  _ = session.play("ann: assume axiom: A; ann: state lemma: L; bob: state theorem: T; sync")
  session
}

// Both laptops have a lemma that's proved from an axiom, and a theorem that's proved from the
// lemma.
pub fn with_two_proofs() -> TestSession {
  var session = on_perfect_network()
  _ = session.play("ann: assume ax: A.; ann: state lem: L.; ann: state thm: T.")
  _ = session.play("ann: prove lem by p from ax; ann: prove thm by q from lem; tick 20")
  session
}
