// Finds the part of a paper that bears on one result.
import ./chains { Chain, Step, follows_without, has_premise, is_chain, lists }
import ./paper { Paper, Proof, is_written }

part specs/scope, proofs/scope

// The goal, what its proofs use, what theirs use, and so on, without going through the results that
// are left out. Suspended proofs are followed too, and each kept form of a disputed one.
pub fn results_behind(paper: Paper, goal: Str, leaving_out: Set<Text>) -> Set<Text> {
  claim are_behind(paper, goal, leaving_out, result)

  used_by = premises_by_result(paper)
  var found = Set<Text>(), next = 0
  found.add(goal)
  while next < found.size {
    invariant 0 <= next <= found.size and found.has(goal)
    invariant every at in 0..next { has_all_used(paper, leaving_out, found, found.key_at(at)) }
    invariant every others: Set<Text> {
      if covers(paper, goal, leaving_out, others) {
        every name in found { others.has(name) }
      }
    }

    if used_by.get(found.key_at(next)) is some(premises) {
      found.extend(premises.filter(name => not leaving_out.has(name)))
    }

    next += 1
  }

  found
}

// Just the results that the goal's proofs lead to, with their proofs. Nothing else can affect its
// checkmark, so it's quicker to try out changes on this than on the whole paper.
pub fn excerpt_for(paper: Paper, goal: Str) -> Paper {
  claim is_excerpt(paper, goal, result)

  names = results_behind(paper, goal, leaving_out: Set())
  excerpt = Paper {
    statements: paper.statements.filter((name, _) => names.has(name)),
    proofs: paper.proofs.filter(argument => names.has(argument.proves.name)),
    disputes: paper.disputes.filter(dispute => {
      dispute.parties.any(party => party.forms.any(form => names.has(form.proves.name)))
    }),
  }

  prove is_excerpt_about(paper, names, excerpt)
  excerpt
}

fn premises_by_result(paper: Paper) -> Map<Text, List<Text>> {
  claim every name: Text {
    every used: Text {
      (result.get(name) is some(premises) and premises.has(used)) == cites(paper, name, used)
    }
  }

  var used_by = Map<Text, List<Text>>()
  forms = paper.forms()
  for at, form in forms {
    invariant every name: Text {
      every used: Text {
        (used_by.get(name) is some(premises) and premises.has(used))
          == any done in forms[..at] { done.proves.name == name and has_premise(done, used) }
      }
    }

    used_by.get_or_insert(form.proves.name, []).append(form.premise_names())
  }

  used_by
}
