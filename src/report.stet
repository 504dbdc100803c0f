// Writes out a paper's review, or the explanation of one result, for its authors to read.
import ./chains { Step }
import ./circles { Circularity }
import ./explanation { Explanation }
import ./paper { Paper, Proof, ProofId, Side, Version }
import ./review { Review }

// Sections with nothing in them are left out.
pub fn render(paper: Paper, review: Review) -> Text {
  if paper.statements.is_empty() { return "The paper is empty.\n" }
  section("Established, in reading order", established(paper, review))
    + problems(paper, review, _ => true)
}

// A plan is written as script lines for `author`.
pub fn explain(paper: Paper, explanation: Explanation, author: Str) -> Text {
  match explanation {
    :established(support) => {
      steps = support.reading_order.flat_map(step => checkmark(paper, step))
      section("Established, in reading order", steps)
        + name_list("Can't do without", support.needed)
        + name_list("Rewording it would unsettle", support.dependents)
    }
    :unestablished(outlook) => problems(paper, outlook.review, name => outlook.open.has(name))
      + name_list("No proof yet", outlook.unproved)
      + rechecks(outlook.plan, author)
  }
}

// The results that aren't established and the proofs that don't count, for the wanted results.
fn problems(paper: Paper, review: Review, is_wanted: fn(Str) -> Bool) -> Text {
  section("Not established", unsettled(paper, review, is_wanted))
    + section("Disputed proofs", disputed_proofs(paper, is_wanted))
    + section("Circular arguments", circular_arguments(paper, review, is_wanted))
    + section("Proofs needing another look", stale_proofs(paper, review, is_wanted))
    + section("Proofs waiting for support", waiting_proofs(paper, review, is_wanted))
}

fn rechecks(plan: List<ProofId>?, author: Str) -> Text {
  ids = plan else return "Rechecks alone can't establish it.\n"
  lines = ids.map(id => "{author}: recheck {id}")
  section("These rechecks would establish it", lines)
}

fn name_list(heading: Str, names: Set<Text>) -> Text {
  if names.is_empty() { "" } else { "{heading}: {names.keys().sorted().join(", ")}\n" }
}

fn section(heading: Str, lines: [Text]) -> Text {
  if lines.is_empty() { "" } else { "{heading}:\n  {lines.join("\n  ")}\n" }
}

fn established(paper: Paper, review: Review) -> List<Text> {
  var valid_proofs = Map<Text, List<Size>>()
  for position, verdict in review.verdicts {
    if verdict is :valid {
      valid_proofs.get_or_insert(paper.proofs[position].proves.name, []).push(position)
    }
  }

  var lines = List<Text>()
  for step in review.reading_order {
    lines.append(checkmark(paper, step))
    positions = valid_proofs.get(step.name) else continue
    for position in positions {
      if step.basis != :proved_by(position) {
        lines.push("    also {citation(paper.proofs[position])}")
      }
    }
  }

  lines
}

fn checkmark(paper: Paper, step: Step) -> List<Text> {
  wording = paper.statements[step.name].wording() else panic("a disputed result is established")
  ["✓ {step.name}: {wording}", "    {basis(paper, step)}"]
}

fn basis(paper: Paper, step: Step) -> Text {
  match step.basis {
    :assumption => "assumed"
    :proved_by(position) => citation(paper.proofs[position])
  }
}

fn citation(argument: Proof) -> Text {
  source = "by {argument.id().source()}"
  if argument.premises.is_empty() {
    source
  } else {
    "{source} from {argument.premise_names().join(", ")}"
  }
}

fn unsettled(paper: Paper, review: Review, is_wanted: fn(Str) -> Bool) -> List<Text> {
  settled = chains.names(review.reading_order)
  var lines = List<Text>()
  for name, statement in paper.statements {
    if settled.has(name) or not is_wanted(name) { continue }
    match statement {
      :assumed(wording) | :stated(wording) => lines.push("? {name}: {wording}")
      :disputed(rivals) => {
        lines.push("? {name} is disputed, until someone states it again")
        for rival in rivals { lines.push("    {rival.author} wrote: {rival.wording}") }
      }
    }
  }

  lines
}

fn disputed_proofs(paper: Paper, is_wanted: fn(Str) -> Bool) -> List<Text> {
  var lines = List<Text>()
  for dispute in paper.disputes {
    if not is_wanted(dispute.id.name) { continue }
    lines.push("{dispute.id}")
    for side in dispute.sides { lines.push("    {side.author} {what_was_done(side)}") }
  }

  lines
}

fn what_was_done(side: Side) -> Text {
  form = side.forms.first() else return "retracted it"
  if form.premises.is_empty() {
    "kept it, with no premises"
  } else {
    "kept it, from {form.premise_names().sorted().join(", ")}"
  }
}

fn circular_arguments(paper: Paper, review: Review, is_wanted: fn(Str) -> Bool) -> List<Text> {
  var by_circle = Map<Text, List<Text>>()
  for position, verdict in review.verdicts {
    if verdict is :circular(found) and is_wanted(paper.proofs[position].proves.name) {
      by_circle.get_or_insert(found.circle, []).push(circular_proof(paper.proofs[position], found))
    }
  }

  var lines = List<Text>()
  for index, proofs in by_circle.values() {
    number = "{index + 1}. "
    for at, line in proofs {
      lines.push(if at == 0 { number + line } else { " ".repeat(number.size) + line })
    }
  }

  lines
}

fn circular_proof(argument: Proof, found: Circularity) -> Text {
  name = argument.proves.name
  var ways_back = List<Text>()
  if found.leading_back.has(name) { ways_back.push("{name} itself") }
  others = found.leading_back.filter(premise => premise != name)
  if not others.is_empty() {
    verb = if others.size == 1 { "leads" } else { "lead" }
    ways_back.push("{others.join(", ")}, which {verb} back to {name}")
  }

  "{argument.id()} uses {ways_back.join(", and ")}"
}

fn stale_proofs(paper: Paper, review: Review, is_wanted: fn(Str) -> Bool) -> List<Text> {
  var lines = List<Text>()
  for position, verdict in review.verdicts {
    :stale(outdated) = verdict else continue
    if not is_wanted(paper.proofs[position].proves.name) { continue }
    lines.push("{paper.proofs[position].id()}")
    for version in outdated { lines.append(what_changed(paper, version)) }
  }

  lines
}

fn what_changed(paper: Paper, version: Version) -> List<Text> {
  statement = paper.statements.get(version.name) else panic("a proof came before its statement")
  now = if statement.wording() is some(wording) { "now: {wording}" } else { "is now disputed" }
  ["    {version.name} was: {version.wording}", "    {version.name} {now}"]
}

fn waiting_proofs(paper: Paper, review: Review, is_wanted: fn(Str) -> Bool) -> List<Text> {
  var lines = List<Text>()
  for position, verdict in review.verdicts {
    :waiting(lacking) = verdict else continue
    if not is_wanted(paper.proofs[position].proves.name) { continue }
    lines.push("{paper.proofs[position].id()} waits for {lacking.join(", ")}")
  }

  lines
}
