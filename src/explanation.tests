// These tests take `explain` at its word: they read what it prints about an improvised paper, make
// the edits on a copy of the session, and look at what `show` then says.
import ./improvise { Options }
import ./ledger { id_of }
import ./paper { Proof }
import ./session { Session }

fn Session.printed(self, line: Str) -> Text {
  var trial = copy self
  trial.run_line(line)
}

fn names_after(mark: Str, output: Str) -> List<Text> {
  output.lines()
    .filter_map(line => line.strip_prefix("  {mark} "))
    .map(line => copy line.cut(' ').0.trim_suffix(":"))
}

fn list_after(heading: Str, output: Str) -> List<Text> {
  line = output.lines().first_where(other => other.starts_with(heading)) else return []
  line.trim_prefix(heading).replace(",", " ").words().map(word => copy word)
}

fn Session.checkmarks_after(self, laptop: Str, lines: [Text]) -> List<Text> {
  var trial = copy self
  for line in lines { _ = trial.run_line(line) }
  names_after("✓", trial.run_line("show {laptop}"))
}

fn every_form(paper: Paper) -> List<Proof> {
  var forms = copy paper.proofs
  for dispute in paper.disputes {
    for side in dispute.sides { forms.extend(side.forms) }
  }

  forms
}

fn check_established(session: Session, laptop: Str, goal: Str, answer: Str) {
  others = session.checkmarks_after(laptop, []).filter(name => name != goal).sorted()
  left = session.checkmarks_after(laptop, ["{laptop}: assume {goal}: Fresh words."])
  expect list_after("Rewording it would unsettle:", answer)
    == others.filter(name => not left.has(name))
  expect list_after("Can't do without:", answer) == others.filter(name => {
    not session.checkmarks_after(laptop, ["{laptop}: state {name}: Fresh words."]).has(goal)
  })
}

fn check_open(paper: Paper, established: [Text], goal: Text, answer: Str) {
  forms = every_form(paper)
  var open = Set.of([goal])
  for _ in 0..paper.statements.size {
    for form in forms.filter(other => open.has(other.proves.name)) {
      open.extend(form.premise_names().filter(name => not established.has(name)))
    }
  }

  names = open.keys().sorted()
  expect names_after("?", answer) == names
  expect list_after("No proof yet:", answer) == names.filter(name => {
    paper.statements[name] is not :disputed(_) and forms.all(form => form.proves.name != name)
  })
}

// Returns the kind of plan that it met.
fn check_plan(session: Session, laptop: Str, goal: Str, answer: Str) -> Text {
  paper = session.world.paper(laptop)
  if answer.ends_with("\nRechecks alone can't establish it.\n\n") {
    var trial = copy session
    for id in every_form(paper).map(id_of) {
      _ = trial.run_line(recheck_line(laptop, id)) catch _ { "" }  // Some are refused.
    }

    expect not trial.checkmarks_after(laptop, []).has(goal)
    return "no plan"
  }

  plan = answer.cut_text("These rechecks would establish it:\n").1 else panic("no verdict")
  lines = plan.trim_end().lines().map(line => copy line)
  expect session.checkmarks_after(laptop, lines).has(goal)
  for at in 0..lines.size {
    expect not session.checkmarks_after(laptop, lines[..at] + lines[at + 1..]).has(goal)
  }

  if paper.disputes.any(dispute => lines.has(recheck_line(laptop, dispute.id))) {
    return "settles a dispute"
  }

  if lines.size == 1 { "one recheck" } else { "several rechecks" }
}

fn recheck_line(laptop: Str, id: ProofId) -> Text {
  "  {laptop}: recheck {id.name} by {id.author}/{id.label}"
}

// Explains every result once the laptops agree. Returns the kinds of answer that came up.
fn check_session(options: Options) -> Set<Text> {
  var session = Session(), met = Set<Text>()
  lines = improvise.script(options)
  for line in lines { _ = session.run_line(line) }
  laptops = lines.filter_map(line => line.strip_prefix("show "))
  laptop = laptops[0]
  paper = session.world.paper(laptop)
  established = session.checkmarks_after(laptop, [])
  for goal in paper.statements.keys() {
    answer = session.printed("explain {laptop} {goal}")
    if established.has(goal) {
      check_established(session, laptop, goal, answer)
      if answer.contains("Can't do without") { met.add("needs another") }
    } else {
      check_open(paper, established, goal, answer)
      met.add(check_plan(session, laptop, goal, answer))
    }

    for other in laptops {
      expect session.printed("explain {other} {goal}")
        == answer
          .replace("{laptop}'s", "{other}'s")
          .replace("{laptop}: recheck", "{other}: recheck")
    }
  }

  met
}

test "what an explanation says will happen does, on every laptop" (seed: Size, steps: u8) {
  _ = check_session(Options { seed, steps })
}

test "the improvised papers reach every kind of answer" {
  set_time_limit(120s)
  var met = Set<Text>()
  for seed in 0..60 { met.add_all(check_session(Options { seed })) }
  expect met.keys().sorted()
    == ["needs another", "no plan", "one recheck", "settles a dispute", "several rechecks"]
}

test "explaining after every edit changes nothing that the script prints" (seed: Size) {
  var plain = Session(), curious = Session()
  for line in improvise.script(Options { seed, steps: 30 }) {
    expect curious.run_line(line) == plain.run_line(line)
    author = line.cut(' ').0.strip_suffix(":") else continue
    for goal in curious.world.paper(author).statements.keys() {
      _ = curious.run_line("explain {author} {goal}")
    }
  }
}
