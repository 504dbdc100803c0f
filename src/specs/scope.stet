// What the claims mean by the results behind a goal, and by an excerpt.
part of scope

// A proof of `name` uses `used`, whether or not that proof counts.
pub spec fn cites(paper: Paper, name: Str, used: Str) -> Bool {
  any form: Proof {
    is_written(paper, form) and form.proves.name == name and has_premise(form, used)
  }
}

pub spec fn has_all_used(
  paper: Paper,
  leaving_out: Set<Text>,
  names: Set<Text>,
  name: Str,
) -> Bool {
  every used: Text {
    if cites(paper, name, used) { names.has(used) or leaving_out.has(used) }
  }
}

pub spec fn covers(paper: Paper, goal: Str, leaving_out: Set<Text>, names: Set<Text>) -> Bool {
  names.has(goal) and every name in names { has_all_used(paper, leaving_out, names, name) }
}

// These are the fewest results that cover the goal.
pub spec fn are_behind(paper: Paper, goal: Str, leaving_out: Set<Text>, names: Set<Text>) -> Bool {
  covers(paper, goal, leaving_out, names) and every others: Set<Text> {
    if covers(paper, goal, leaving_out, others) {
      every name in names { others.has(name) }
    }
  }
}

// The proofs of these results use no others, and `to` has all that `from` has about them.
pub spec fn carries_over(from: Paper, to: Paper, names: Set<Text>) -> Bool {
  (every name in names { from.statements.get(name) == to.statements.get(name) })
    and every form: Proof {
      if is_written(from, form) and names.has(form.proves.name) {
        is_written(to, form)
          and to.proofs.has(form) == from.proofs.has(form)
          and every premise in form.premises { names.has(premise.name) }
      }
    }
}

pub spec fn is_excerpt(paper: Paper, goal: Str, excerpt: Paper) -> Bool {
  any names: Set<Text> { names.has(goal) and is_excerpt_about(paper, names, excerpt) }
}

pub spec fn is_excerpt_about(paper: Paper, names: Set<Text>, excerpt: Paper) -> Bool {
  carries_over(paper, excerpt, names)
    and carries_over(excerpt, paper, names)
    and every name, _ in excerpt.statements { names.has(name) }
}
