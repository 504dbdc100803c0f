// What it takes for a line to mean what its reader sees.
part of script

// The name has no white space of any kind, and none of the invisible characters in README.md.
spec fn is_visible(word: Str) -> Bool {
  every char in word.chars {
    not char.is_space() and Int(char) is not (0xad | 0x180e | 0x200b | 0x2060..=0x2064 | 0xfeff)
  }
}

spec fn are_visible(words: [Text]) -> Bool {
  every word in words { is_visible(word) }
}

spec fn is_visible_id(id: ProofId) -> Bool {
  is_visible(id.name) and is_visible(id.author) and is_visible(id.label)
}

spec fn has_visible_names(command: Command) -> Bool {
  match command {
    :laptops(laptops) => are_visible(laptops)
    :write(author, asked) => is_visible(author) and match asked {
      :declare(subject, _) => is_visible(subject)
      :write_proof(subject, label, premises) =>
        is_visible(subject) and is_visible(label) and are_visible(premises)
      :recheck(id) | :retract(id) => is_visible_id(id)
    }
    :show(laptop) | :crash(laptop) | :restart(laptop) => is_visible(laptop)
    :explain(laptop, :about(goal)) => is_visible(laptop) and is_visible(goal)
    :explain(laptop, :by_proof(id)) => is_visible(laptop) and is_visible_id(id)
    :split(sides) => every side in sides { are_visible(side) }
    :faults(_) | :seed(_) | :tick(_) | :sync => true
  }
}

// There's a line break other than LF, with something besides white space on each side of it.
spec fn looks_like_several_lines(chars: [Char]) -> Bool {
  any at, char in chars {
    Int(char) is 0xb | 0xc | 0xd | 0x85 | 0x2028 | 0x2029
      and (any before in 0..at { not chars[before].is_space() })
      and (any after in at + 1..chars.size { not chars[after].is_space() })
  }
}
