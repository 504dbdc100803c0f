// Laptops on a simulated network, which can crash and restart.
import ./draft { Edit, Request }
import ./history { has_counted, is_in }
import ./laptop { Laptop, Message, starts_with }
import ./network { Faults, Network, Packet, Side }
import ./paper { Paper }
import ./progress { Progress }

part specs/world, proofs/world

// Every pair of laptops talks on every tick, so many more could use up the memory.
pub const max_laptops = 50

const ticks_between_saves = 5

type Machine = running(Laptop) | crashed(disk: List<Edit>)

pub type LaptopError = unknown(Text) | name_taken(Text) | too_many | is_down(Text) | is_up(Text)

pub LaptopError is Shown {
  fn text(self) -> Text {
    match self {
      :unknown(name) => "no `laptops` line has named {name}"
      :name_taken(name) => "{name} already has a laptop"
      :too_many => "there can be at most {max_laptops} laptops"
      :is_down(name) => "{name}'s laptop has crashed, and hasn't been restarted"
      :is_up(name) => "{name}'s laptop is already running"
    }
  }
}

pub type World { machines: Map<Text, Machine>, pub readonly network: Network<Message> }
  claim @machines.size <= max_laptops
  claim every name, machine in @machines { is_sound(name, machine) }
  // Every edit, on any laptop or in any message, is on its author's disk.
  claim every _, machine in @machines {
    every made in edits_of(machine) { is_safe(@machines, made) }
  }
  claim every packet: Packet<Message> {
    if @network.holds(packet) { is_safe_message(@machines, packet.message) }
  }
  // Nothing, not even a crash, takes an edit off a disk.
  claim every method { keeps_disks(old @machines, @machines) }

pub fn World.new() -> World { World { machines: Map(), network: Network() } }

pub fn World.seed(edit self, seed: Int) { @network.seed(seed) }

pub fn World.set_faults(edit self, faults: Faults) { @network.faults = faults }

pub fn World.join(edit self, name: Str) {
  // A new name is refused only if there are 50 laptops already, whether or not they're running.
  claim succeeds == (not (old @machines).has(name) and (old @machines).size < 50)

  if @machines.has(name) { fail LaptopError.name_taken(name) }
  if @machines.size >= max_laptops { fail LaptopError.too_many }
  @machines[name] = :running(Laptop.boot(name))
}

pub fn World.write(edit self, author: Str, request: Request) {
  // The author's disk gains this edit, and all that the laptop had.
  claim if succeeds {
    (old @machines).get(author) is some(was)
      and @machines.get(author) is some(now)
      and starts_with(disk_of(now), edits_of(was))
      and disk_of(now).size == edits_of(was).size + 1
  }

  // A running laptop refuses only what its paper rules out, and otherwise saves what was asked.
  claim if (old @machines).get(author) is some(:running(laptop)) and laptop.paper() returns screen {
    succeeds == draft.is_allowed(screen, request)
      and if succeeds {
        @machines.get(author) is some(now)
          and disk_of(now).last() is some(made)
          and draft.carries_out(screen, author, request, made.change)
      }
  }

  edit machine = @machines.get(author) else fail LaptopError.unknown(author)
  if edit machine is :running(laptop) {
    laptop.write(request)
  } else {
    fail LaptopError.is_down(author)
  }
}

pub fn World.paper(self, name: Str) -> Paper {
  claim if succeeds {
    @machines.get(name) is some(machine) and draft.shows(result, edits_of(machine))
  }

  @laptop(name).paper()
}

pub fn World.crash(edit self, name: Str) { @machines[name] = :crashed(@laptop(name).disk) }

pub fn World.restart(edit self, name: Str) {
  machine = @machines.get(name) else fail LaptopError.unknown(name)
  :crashed(disk) = machine else fail LaptopError.is_up(name)
  @machines[name] = :running(Laptop.boot(name, copy disk))
}

pub fn World.split(edit self, groups: [List<Text>]) {
  for group in groups {
    for name in group {
      if not @machines.has(name) { fail LaptopError.unknown(name) }
    }
  }

  @network.split(groups)
}

pub fn World.tick(edit self) {
  for sender, machine in @machines {
    :running(laptop) = machine else continue
    summary = laptop.summary()
    for receiver, _ in @machines {
      if receiver != sender {
        @network.send(Packet { sender, receiver, message: copy summary })
      }
    }
  }

  arrivals = @network.tick()
  for packet in arrivals {
    invariant every other in arrivals { is_safe_message(@machines, other.message) }

    @deliver(packet)
  }

  if @network.now % ticks_between_saves == 0 {
    for _, edit machine in @machines {
      if edit machine is :running(laptop) { laptop.save() }
    }
  }
}

// Ticks until the running laptops have saved all that they can get from each other.
pub fn World.sync(edit self) {
  // If this ends, running laptops that can reach each other have the same edits.
  claim every name, machine in @machines {
    every peer_name, other in @machines {
      if machine is :running(laptop)
          and other is :running(peer)
          and @network.connects(name, peer_name) {
        draft.is_among(laptop.history.edits, peer.history.edits)
          and identical(laptop.disk, laptop.history.edits)
      }
    }
  }

  while not @is_synced() { @tick() }
  proof same_progress_same_edits(self)
}

// This runs on every tick of a sync, so it compares each laptop with just the first on its side.
fn World.is_synced(self) -> Bool {
  claim result == every name, machine in @machines { matches_peers(self, name, machine) }

  var firsts = Map<Side, read Progress>()
  for name, machine in @machines {
    invariant every done, earlier in @machines {
      if not _rest.has(done) and earlier is :running(peer) {
        peer.is_saved()
          and firsts.get(@network.side(done)) is some(first)
          and first == peer.history.progress
      }
    }

    invariant every known, first in firsts {
      any done, earlier in @machines {
        earlier is :running(peer)
          and @network.side(done) == known
          and first == peer.history.progress
      }
    }

    :running(laptop) = machine else continue
    if not laptop.is_saved() { return false }
    side = @network.side(name)
    if firsts.get(side) is some(progress) {
      if progress != laptop.history.progress { return false }
    } else {
      firsts[side] = laptop.history.progress
    }
  }

  true
}

fn World.deliver(edit self, packet: Packet<Message>) {
  proved require is_safe_message(@machines, packet.message)

  if edit @machines[packet.receiver] is :running(laptop) {
    reply = laptop.receive(packet.message) else return
    @network.send(Packet { sender: packet.receiver, receiver: packet.sender, message: reply })
  }
}

fn World.laptop(self, name: Str) -> read Laptop {
  machine = @machines.get(name) else fail LaptopError.unknown(name)
  :running(laptop) = machine else fail LaptopError.is_down(name)
  laptop
}
