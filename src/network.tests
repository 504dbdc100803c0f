const perfect = Faults { loss: 0, repeat: 0, delay: 0 }

// Sends the numbers below 1,000, one on each tick, and returns them as they arrive.
fn carry(edit network: Network<Int>) -> List<Int> {
  var arrived = List<Int>()
  for number in 0..1000 + network.faults.delay {
    if number < 1000 {
      network.send(Packet { sender: "ann", receiver: "bob", message: number })
    }

    for packet in network.tick() { arrived.push(packet.message) }
  }

  arrived
}

test "messages are lost, repeated and reordered, as the tally says" {
  var network = Network<Int>()
  arrived = carry(edit network)
  expect 150 < network.tally.lost < 250 and 50 < network.tally.repeated < 110
  expect Set.of(arrived).size == 1000 - network.tally.lost
  expect arrived.size == 1000 - network.tally.lost + network.tally.repeated
  expect not arrived.is_sorted()
}

test "without faults, everything arrives once and in order" {
  var network = Network<Int>()
  network.faults = perfect
  expect carry(edit network) == List.filled_by(1000, number => number)
}

test "messages that arrive on one tick are shuffled" {
  var network = Network<Int>()
  network.faults = perfect
  for number in 0..20 {
    network.send(Packet { sender: "ann", receiver: "bob", message: number })
  }

  arrived = network.tick().map(packet => packet.message)
  expect arrived.sorted() == List.filled_by(20, number => number) and not arrived.is_sorted()
}

fn run_with_seed(seed: Int) -> List<Int> {
  var network = Network<Int>()
  network.seed(seed)
  carry(edit network)
}

expect run_with_seed(1) == run_with_seed(1)
expect run_with_seed(1) != run_with_seed(2)

test "a split stops messages between its sides, even those on their way" {
  var network = Network<Int>()
  network.faults = perfect
  network.send(Packet { sender: "ann", receiver: "bob", message: 1 })
  network.split([["ann"]])
  network.send(Packet { sender: "cat", receiver: "bob", message: 2 })
  expect network.tick().map(packet => packet.message) == [2]

  network.send(Packet { sender: "bob", receiver: "ann", message: 3 })
  network.split([])
  network.send(Packet { sender: "ann", receiver: "bob", message: 4 })
  expect network.tick().map(packet => packet.message) == [4]
}
