// What the claims mean by a command's names being visible.
part of script

spec fn are_visible(words: [Text]) -> Bool {
  every word in words { is_visible(word) }
}

spec fn is_visible_id(id: ProofId) -> Bool {
  is_visible(id.name) and is_visible(id.author) and is_visible(id.label)
}

spec fn has_visible_names(command: Command) -> Bool {
  match command {
    :laptops(laptops) => are_visible(laptops)
    :write(author, asked) => is_visible(author) and match asked {
      :declare(subject, _) => is_visible(subject)
      :write_proof(subject, label, premises) =>
        is_visible(subject) and is_visible(label) and are_visible(premises)
      :recheck(id) | :retract(id) => is_visible_id(id)
    }
    :show(laptop) | :crash(laptop) | :restart(laptop) => is_visible(laptop)
    :explain(laptop, :about(goal)) => is_visible(laptop) and is_visible(goal)
    :explain(laptop, :by_proof(id)) => is_visible(laptop) and is_visible_id(id)
    :split(sides) => every side in sides { are_visible(side) }
    :faults(_) | :seed(_) | :tick(_) | :sync => true
  }
}
