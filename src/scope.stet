// Finds the part of a paper that bears on one result.
import ./paper { Paper }

// The goal, what its proofs use, what theirs use, and so on, without going through the results that
// are left out. Suspended proofs are followed too, and each kept side of a disputed one.
pub fn results_behind(paper: Paper, goal: Str, leaving_out: Set<Text>) -> Set<Text> {
  used_by = premises_by_result(paper)
  var found = Set<Text>(), next = 0
  found.add(goal)
  while next < found.size {
    if used_by.get(found.key_at(next)) is some(premises) {
      found.extend(premises.filter(name => not leaving_out.has(name)))
    }

    next += 1
  }

  found
}

// Just the results that the goal's proofs lead to, with their proofs. Nothing else can affect its
// checkmark, so it's quicker to try out changes on this than on the whole paper.
pub fn excerpt(paper: Paper, goal: Str) -> Paper {
  names = results_behind(paper, goal, leaving_out: Set())
  Paper {
    statements: paper.statements.filter((name, _) => names.has(name)),
    proofs: paper.proofs.filter(argument => names.has(argument.proves.name)),
    disputes: paper.disputes.filter(dispute => names.has(dispute.id.name)),
  }
}

fn premises_by_result(paper: Paper) -> Map<Text, List<Text>> {
  var used_by = Map<Text, List<Text>>()
  for form in paper.forms() {
    used_by.get_or_insert(form.proves.name, []).append(form.premise_names())
  }

  used_by
}
