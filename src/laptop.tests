import ./samples { state }

fn offer(edit sender: Laptop, receiver: Laptop) -> Message {
  sender.receive(receiver.summary()) else panic("the sender has something new")
}

fn pull(edit receiver: Laptop, edit sender: Laptop) {
  message = offer(edit sender, receiver)
  expect receiver.receive(message) is none
}

test "a repeated or late message changes nothing" {
  var ann = Laptop.boot("ann"), bob = Laptop.boot("bob")
  ann.write(state("lemma", "first"))
  message = offer(edit ann, bob)
  _ = bob.receive(message)
  bob.write(state("lemma", "second"))
  _ = bob.receive(message)
  expect bob.paper().statements["lemma"] == :stated("second")
  expect ann.receive(bob.summary()) is none
}

test "a crash loses unsaved news, and a proof isn't taken until its statement is back" {
  var ann = Laptop.boot("ann"), bob = Laptop.boot("bob"), cat = Laptop.boot("cat")
  ann.write(state("lemma", "L"))
  pull(edit bob, edit ann)
  pull(edit cat, edit ann)
  bob.write(:write_proof("lemma", "direct", []))
  just_the_proof = offer(edit bob, cat)
  cat = Laptop.boot("cat", cat.disk)
  _ = cat.receive(just_the_proof)
  expect cat.paper() == Paper {}

  pull(edit cat, edit bob)
  expect cat.paper() == bob.paper()
}

test "an author's own edit outlives a crash, with all that it had seen" {
  var ann = Laptop.boot("ann"), bob = Laptop.boot("bob")
  ann.write(state("lemma", "L"))
  pull(edit bob, edit ann)
  bob.write(:write_proof("lemma", "direct", []))
  expect Laptop.boot("bob", bob.disk).paper() == bob.paper()
}

test "a long exchange between two authors reaches a third in pieces" {
  var ann = Laptop.boot("ann"), bob = Laptop.boot("bob"), cat = Laptop.boot("cat")
  for round in 0..edits_per_message {
    ann.write(state("lemma", "ann {round}"))
    pull(edit bob, edit ann)
    bob.write(state("lemma", "bob {round}"))
    pull(edit ann, edit bob)
  }

  pull(edit cat, edit ann)
  expect cat.history.edits.size == edits_per_message
  pull(edit cat, edit bob)
  expect cat.paper() == ann.paper()
}
