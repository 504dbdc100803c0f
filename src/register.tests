import ./progress { Progress }

fn stamp(author: Str, seen: List<(Text, Size)>) -> Stamp {
  Stamp { author, seen: Progress { counts: Map.of_pairs(seen) } }
}

fn values(register: Register<Text>) -> Text { register.entries.map(entry => entry.value).join(" ") }

test "writes made apart are both kept, in either order, until one write has seen both" {
  var register = Register<Text>()
  register.write(stamp("ann", []), "first")
  var authors: List<Text> = ["ann", "bob"]
  if each(false, true) { authors.reverse() }
  for author in authors { register.write(stamp(author, [("ann", 1)]), "{author}'s") }
  expect values(register) == "ann's bob's"

  register.write(stamp("cat", [("ann", 2)]), "cat's")
  expect values(register) == "bob's cat's"

  register.write(stamp("ann", [("ann", 2), ("bob", 1), ("cat", 1)]), "last")
  expect values(register) == "last"
}
