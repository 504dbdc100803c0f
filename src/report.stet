// Words and lays out all that `show`, `explain` and `sync` print.
import ./chains { Step }
import ./circles { Circularity }
import ./explanation { Explanation, Question }
import ./network { Tally }
import ./paper { Dispute, Paper, Party, Proof, ProofId, Statement, Version }
import ./review { Review, Verdict }

// The parts of a paper that need attention: the results that aren't established, and the proofs
// that don't count.
data Problems {
  unestablished: List<(Str, read Statement)> = [],
  disputes: List<read Dispute> = [],
  suspended: List<(read Proof, read Verdict)> = [],
}

// `withdrawn` has the results that have lost their checkmarks since this laptop was last shown.
pub fn show(laptop: Str, paper: Paper, review: Review, withdrawn: [Text]) -> Text {
  body = whole_paper(paper, review) + name_list("Checkmarks withdrawn since last shown", withdrawn)
  titled("{laptop}'s laptop", body)
}

pub fn explain(laptop: Str, paper: Paper, question: Question, explanation: Explanation) -> Text {
  titled("{question} on {laptop}'s laptop", one_result(paper, explanation, author: laptop))
}

pub fn synced(now: Int, tally: Tally) -> Text {
  "Synced at tick {now}. "
    + "Messages so far: {tally.sent} sent, {tally.lost} lost, {tally.repeated} repeated.\n\n"
}

fn whole_paper(paper: Paper, review: Review) -> Text {
  if paper.statements.is_empty() { return "The paper is empty.\n" }
  section("Established, in reading order", established_results(paper, review))
    + problem_sections(paper, Problems.of(paper, review))
}

// A plan is written as script lines for `author`.
fn one_result(paper: Paper, explanation: Explanation, author: Str) -> Text {
  match explanation {
    :established(support) => {
      steps = support.reading_order.flat_map(step => checkmark(paper, step))
      section("Established, in reading order", steps)
        + name_list("Can't do without", support.needed.keys().sorted())
        + name_list("Rewording it would unsettle", support.dependents.keys().sorted())
    }
    :unestablished(outlook) => {
      var problems = Problems.of(paper, outlook.review)
      problems.narrow_to(outlook.open)
      problem_sections(paper, problems)
        + name_list("No proof yet", outlook.unproved.keys().sorted())
        + rechecks(outlook.plan, author)
    }
  }
}

fn Problems.of(paper: Paper, review: Review) -> Problems {
  established = chains.names(review.reading_order)
  var problems = Problems {}
  for name, statement in paper.statements {
    if not established.has(name) { problems.unestablished.push((name, statement)) }
  }

  for dispute in paper.disputes { problems.disputes.push(dispute) }
  for position, verdict in review.verdicts {
    if verdict is not :valid { problems.suspended.push((paper.proofs[position], verdict)) }
  }

  problems
}

// Keeps just these results and their proofs.
fn Problems.narrow_to(edit self, results: Set<Text>) {
  @unestablished.retain(((name, _)) => results.has(name))
  @disputes.retain(dispute => results.has(dispute.id.name))
  @suspended.retain(((argument, _)) => results.has(argument.proves.name))
}

fn problem_sections(paper: Paper, problems: Problems) -> Text {
  section("Not established", unestablished_results(problems))
    + section("Disputed proofs", disputed_proofs(problems))
    + section("Circular arguments", circular_arguments(problems))
    + section("Proofs needing another look", stale_proofs(paper, problems))
    + section("Proofs waiting for support", waiting_proofs(problems))
}

fn rechecks(plan: List<ProofId>?, author: Str) -> Text {
  ids = plan else return "Rechecks alone can't establish it.\n"
  lines = ids.map(id => "{author}: recheck {id}")
  section("These rechecks would establish it", lines)
}

fn titled(title: Str, body: Str) -> Text { "== {title} ==\n{body}\n" }

// A list with nothing in it is left out, and so is such a section.
fn name_list(heading: Str, names: [Text]) -> Text {
  if names.is_empty() { "" } else { "{heading}: {names.join(", ")}\n" }
}

fn section(heading: Str, lines: [Text]) -> Text {
  if lines.is_empty() { "" } else { "{heading}:\n  {lines.join("\n  ")}\n" }
}

fn established_results(paper: Paper, review: Review) -> List<Text> {
  var valid_proofs = Map<Text, List<Size>>()
  for position, verdict in review.verdicts {
    if verdict is :valid {
      valid_proofs.get_or_insert(paper.proofs[position].proves.name, []).push(position)
    }
  }

  var lines = List<Text>()
  for step in review.reading_order {
    lines.append(checkmark(paper, step))
    positions = valid_proofs.get(step.name) else continue
    for position in positions {
      if step.basis != :proved_by(position) {
        lines.push("    also {citation(paper.proofs[position])}")
      }
    }
  }

  lines
}

fn checkmark(paper: Paper, step: Step) -> List<Text> {
  wording = paper.statements[step.name].wording() else panic("a disputed result is established")
  ["✓ {step.name}: {wording}", "    {basis(paper, step)}"]
}

fn basis(paper: Paper, step: Step) -> Text {
  match step.basis {
    :assumption => "assumed"
    :proved_by(position) => citation(paper.proofs[position])
  }
}

fn citation(argument: Proof) -> Text {
  source = "by {argument.author}/{argument.label}"
  if argument.premises.is_empty() {
    source
  } else {
    "{source} from {argument.premise_names().join(", ")}"
  }
}

fn unestablished_results(problems: Problems) -> List<Text> {
  var lines = List<Text>()
  for (name, statement) in problems.unestablished {
    match statement {
      :assumed(wording) | :stated(wording) => lines.push("? {name}: {wording}")
      :disputed(rivals) => {
        lines.push("? {name} is disputed, until someone states it again")
        for rival in rivals { lines.push("    {rival.author} wrote: {rival.wording}") }
      }
    }
  }

  lines
}

fn disputed_proofs(problems: Problems) -> List<Text> {
  var lines = List<Text>()
  for dispute in problems.disputes {
    lines.push("{dispute.id}")
    for party in dispute.parties { lines.push("    {party.author} {what_was_done(party)}") }
  }

  lines
}

fn what_was_done(party: Party) -> Text {
  form = party.forms.first() else return "retracted it"
  if form.premises.is_empty() {
    "kept it, with no premises"
  } else {
    "kept it, from {form.premise_names().sorted().join(", ")}"
  }
}

fn circular_arguments(problems: Problems) -> List<Text> {
  var by_circle = Map<Text, List<Text>>()
  for (argument, verdict) in problems.suspended {
    :circular(found) = verdict else continue
    by_circle.get_or_insert(found.circle, []).push(circular_proof(argument, found))
  }

  var lines = List<Text>()
  for index, proofs in by_circle.values() {
    number = "{index + 1}. "
    for at, line in proofs {
      lines.push(if at == 0 { number + line } else { " ".repeat(number.size) + line })
    }
  }

  lines
}

fn circular_proof(argument: Proof, found: Circularity) -> Text {
  name = argument.proves.name
  var ways_back = List<Text>()
  if found.leading_back.has(name) { ways_back.push("{name} itself") }
  others = found.leading_back.filter(premise => premise != name)
  if not others.is_empty() {
    verb = if others.size == 1 { "leads" } else { "lead" }
    ways_back.push("{others.join(", ")}, which {verb} back to {name}")
  }

  "{argument.id()} uses {ways_back.join(", and ")}"
}

fn stale_proofs(paper: Paper, problems: Problems) -> List<Text> {
  var lines = List<Text>()
  for (argument, verdict) in problems.suspended {
    :stale(outdated) = verdict else continue
    lines.push("{argument.id()}")
    for version in outdated { lines.append(what_changed(paper, version)) }
  }

  lines
}

fn what_changed(paper: Paper, version: Version) -> List<Text> {
  statement = paper.statements.get(version.name) else panic("a proof came before its statement")
  now = if statement.wording() is some(wording) { "now: {wording}" } else { "is now disputed" }
  ["    {version.name} was: {version.wording}", "    {version.name} {now}"]
}

fn waiting_proofs(problems: Problems) -> List<Text> {
  var lines = List<Text>()
  for (argument, verdict) in problems.suspended {
    :waiting(lacking) = verdict else continue
    lines.push("{argument.id()} waits for {lacking.join(", ")}")
  }

  lines
}
