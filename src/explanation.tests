// These tests take `explain` at its word: they read what it prints about an improvised paper, make
// the edits on a copy of the session, and look at what `show` then says.
import ./improvise { Options }
import ./ledger { id_of }
import ./paper { Proof }
import ./printout { names_marked }
import ./session { Mistake, Session }

fn Session.printed(self, line: Str) -> Text {
  var trial = copy self
  trial.run_line(line)
}

fn list_after(heading: Str, output: Str) -> List<Text> {
  line = output.lines().first_where(other => other.starts_with(heading)) else return []
  line.trim_prefix(heading).replace(",", " ").words().map(word => copy word)
}

fn Session.checkmarks_after(self, laptop: Str, lines: [Text]) -> List<Text> {
  var trial = copy self
  for line in lines { _ = trial.run_line(line) }
  names_marked("✓", trial.run_line("show {laptop}"))
}

fn every_form(paper: Paper) -> List<Proof> {
  var forms = copy paper.proofs
  for dispute in paper.disputes {
    for party in dispute.parties { forms.extend(party.forms) }
  }

  forms
}

fn check_established(session: Session, laptop: Str, goal: Str, answer: Str) {
  others = session.checkmarks_after(laptop, []).filter(name => name != goal).sorted()
  left = session.checkmarks_after(laptop, ["{laptop}: assume {goal}: Fresh words."])
  expect list_after("Rewording it would unsettle:", answer)
    == others.filter(name => not left.has(name))
  expect list_after("Can't do without:", answer) == others.filter(name => {
    not session.checkmarks_after(laptop, ["{laptop}: state {name}: Fresh words."]).has(goal)
  })
}

fn check_open(paper: Paper, established: [Text], goal: Text, answer: Str) {
  forms = every_form(paper)
  var open = Set.of([goal])
  for _ in 0..paper.statements.size {
    for form in forms.filter(other => open.has(other.proves.name)) {
      open.extend(form.premise_names().filter(name => not established.has(name)))
    }
  }

  names = open.keys().sorted()
  expect names_marked("?", answer) == names
  expect list_after("No proof yet:", answer) == names.filter(name => {
    paper.statements[name] is not :disputed(_) and forms.all(form => form.proves.name != name)
  })
}

// Returns the kind of plan that it met.
fn check_plan(session: Session, laptop: Str, goal: Str, answer: Str) -> Text {
  paper = session.world.paper(laptop)
  if answer.ends_with("\nRechecks alone can't establish it.\n\n") {
    var trial = copy session
    for id in every_form(paper).map(id_of) {
      _ = trial.run_line(recheck_line(laptop, id)) catch _ { "" }  // Some are refused.
    }

    expect not trial.checkmarks_after(laptop, []).has(goal)
    return "no plan"
  }

  plan = answer.cut_text("These rechecks would establish it:\n").1 else panic("no verdict")
  lines = plan.trim_end().lines().map(line => copy line)
  expect session.checkmarks_after(laptop, lines).has(goal)
  for at in 0..lines.size {
    expect not session.checkmarks_after(laptop, lines[..at] + lines[at + 1..]).has(goal)
  }

  if paper.disputes.any(dispute => lines.has(recheck_line(laptop, dispute.id))) {
    return "settles a dispute"
  }

  if lines.size == 1 { "one recheck" } else { "several rechecks" }
}

fn recheck_line(laptop: Str, id: ProofId) -> Text {
  "  {laptop}: recheck {id.name} by {id.author}/{id.label}"
}

// Explains every result once the laptops agree. Returns the kinds of answer that came up.
fn check_session(options: Options) -> Set<Text> {
  var session = Session(), met = Set<Text>()
  lines = improvise.script(options)
  for line in lines { _ = session.run_line(line) }
  laptops = lines.filter_map(line => line.strip_prefix("show "))
  laptop = laptops[0]
  paper = session.world.paper(laptop)
  established = session.checkmarks_after(laptop, [])
  for goal in paper.statements.keys() {
    answer = session.printed("explain {laptop} {goal}")
    if established.has(goal) {
      check_established(session, laptop, goal, answer)
      if answer.contains("Can't do without") { met.add("needs another") }
    } else {
      check_open(paper, established, goal, answer)
      met.add(check_plan(session, laptop, goal, answer))
    }

    for other in laptops {
      expect session.printed("explain {other} {goal}")
        == answer
          .replace("{laptop}'s", "{other}'s")
          .replace("{laptop}: recheck", "{other}: recheck")
    }
  }

  met
}

test "what an explanation says will happen does, on every laptop" (seed: Size, steps: u8) {
  _ = check_session(Options { seed, steps })
}

test "the improvised papers reach every kind of answer" {
  set_time_limit(120s)
  var met = Set<Text>()
  for seed in 0..60 { met.add_all(check_session(Options { seed })) }
  expect met.keys().sorted()
    == ["needs another", "no plan", "one recheck", "settles a dispute", "several rechecks"]
}

test "explaining after every edit changes nothing that the script prints" (seed: Size) {
  var plain = Session(), curious = Session()
  for line in improvise.script(Options { seed, steps: 30 }) {
    expect curious.run_line(line) == plain.run_line(line)
    author = line.cut(' ').0.strip_suffix(":") else continue
    for goal in curious.world.paper(author).statements.keys() {
      _ = curious.run_line("explain {author} {goal}")
    }
  }
}

// One established result as it's printed, with the lines under it, less any "also".
data Entry { name: Text, checkmark: Text, lines: List<Text> }

fn entries(output: Str) -> List<Entry> {
  var found = List<Entry>()
  for line in output.lines()[2..] {
    if names_marked("✓", line) is [name] {
      found.push(Entry { name, checkmark: line, lines: [] })
    } else if line.starts_with("      ") and edit found.last() is some(entry) {
      entry.lines.push(line.trim().trim_prefix("also "))
    } else {
      break
    }
  }

  found
}

fn used_by(line: Str) -> List<Text> {
  premises = line.cut_text(" from ").1 else return []
  premises.split_text(", ").map(name => copy name)
}

// These results, what their first lines use, and so on, each with just its first line.
fn first_lines(shown: [Entry], names: [Text]) -> List<Entry> {
  var wanted = Set.of(names)
  for _ in shown {
    for entry in shown {
      if wanted.has(entry.name) { wanted.extend(used_by(entry.lines[0])) }
    }
  }

  shown
    .filter(entry => wanted.has(entry.name))
    .map(entry => Entry { ..entry, lines: entry.lines[..1] })
}

// `line` is the one that `show` has for the named proof. Returns the kind of answer that it met.
fn check_route(shown: [Entry], goal: Entry, line: Text, answer: Str) -> Text {
  var earlier = entries(answer)
  expect earlier.pop() == Entry { ..goal, lines: [line] }
  as_shown = first_lines(shown, used_by(line))
  if as_shown.all(entry => entry.name != goal.name) {
    expect earlier == as_shown
    return if line == goal.lines[0] { "the given proof" } else { "another proof" }
  }

  expect earlier == first_lines(earlier, used_by(line))
  var met = Set<Text>()
  for entry in earlier {
    expect shown.any(other => other.name == entry.name and other.lines.has(entry.lines[0]))
    expect used_by(entry.lines[0]).all(name => met.has(name))
    expect entry.name != goal.name and met.add(entry.name)
    behind = first_lines(shown, [entry.name])
    if behind.all(other => other.name != goal.name) {
      expect first_lines(earlier, [entry.name]) == behind
    }
  }

  expect used_by(line).all(name => met.has(name))
  "a way around"
}

// Names every proof that the first laptop has. Returns the kinds of answer that came up.
fn check_named_proofs(seed: Size) -> Set<Text> {
  var session = Session(), met = Set<Text>()
  for line in improvise.script(Options { seed, results: 4, steps: 100 }) {
    _ = session.run_line(line)
  }

  shown = entries(session.printed("show author1"))
  for id in every_form(session.world.paper("author1")).map(id_of) {
    source = "by {id.author}/{id.label}"
    command = "explain author1 {id.name} {source}"
    if shown.first_where(entry => entry.name == id.name) is some(goal)
        and goal.lines.first_where(other => other.cut_text(" from ").0 == source) is some(line) {
      answer = session.printed(command)
      met.add(check_route(shown, goal, line, answer))

      // Only the reading order may differ, and not even that for the proof that's given anyway.
      plain = session.printed("explain author1 {id.name}")
      is_given = line == goal.lines[0]
      expect answer.lines()[1..].filter(other => is_given or not other.starts_with(" "))
        == plain.lines()[1..].filter(other => is_given or not other.starts_with(" "))
    } else {
      expect session.printed(command) fails Mistake {
        message: "{id.name} {source} doesn't count on this laptop",
      }

      met.add("doesn't count")
    }
  }

  met
}

test "a named proof's answer is made of the lines that show prints" (seed: Size) {
  _ = check_named_proofs(seed)
}

test "the improvised papers reach every kind of answer for a named proof" {
  set_time_limit(120s)
  var met = Set<Text>()
  for seed in 0..100 { met.add_all(check_named_proofs(seed)) }
  expect met.keys().sorted()
    == ["a way around", "another proof", "doesn't count", "the given proof"]
}
