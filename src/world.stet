// Laptops on a simulated network, which can crash and restart.
import ./draft { Edit, Request }
import ./laptop { Laptop, Message }
import ./network { Network, Packet }
import ./paper { Paper }

const ticks_between_saves = 5

type Machine = running(Laptop) | crashed(disk: List<Edit>)

pub type LaptopError = unknown(Text) | name_taken(Text) | is_down(Text) | is_up(Text)

pub type World { machines: Map<Text, Machine>, pub network: Network<Message> }

pub fn World.new() -> World { World { machines: Map(), network: Network() } }

pub fn World.join(edit self, name: Str) {
  if @machines.has(name) { fail LaptopError.name_taken(name) }
  @machines[name] = :running(Laptop.boot(name))
}

pub fn World.write(edit self, author: Str, request: Request) {
  edit machine = @machines.get(author) else fail LaptopError.unknown(author)
  if edit machine is :running(laptop) {
    laptop.write(request)
  } else {
    fail LaptopError.is_down(author)
  }
}

pub fn World.paper(self, name: Str) -> Paper { @laptop(name).paper() }

pub fn World.crash(edit self, name: Str) { @machines[name] = :crashed(@laptop(name).disk) }

pub fn World.restart(edit self, name: Str) {
  machine = @machines.get(name) else fail LaptopError.unknown(name)
  :crashed(disk) = machine else fail LaptopError.is_up(name)
  @machines[name] = :running(Laptop.boot(name, copy disk))
}

pub fn World.split(edit self, groups: [List<Text>]) {
  for group in groups {
    for name in group {
      if not @machines.has(name) { fail LaptopError.unknown(name) }
    }
  }

  @network.split(groups)
}

pub fn World.tick(edit self) {
  for sender, machine in @machines {
    :running(laptop) = machine else continue
    for receiver, _ in @machines {
      if receiver != sender {
        @network.send(Packet { sender, receiver, message: laptop.summary() })
      }
    }
  }

  for packet in @network.tick() { @deliver(packet) }
  if @network.now % ticks_between_saves == 0 {
    for _, edit machine in @machines {
      if edit machine is :running(laptop) { laptop.save() }
    }
  }
}

// Ticks until the running laptops have saved all that they can get from each other.
pub fn World.sync(edit self) {
  while not @is_synced() { @tick() }
}

fn World.is_synced(self) -> Bool {
  for name, machine in @machines {
    :running(laptop) = machine else continue
    if not laptop.is_saved() { return false }
    for peer_name, other in @machines {
      :running(peer) = other else continue
      if @network.connects(name, peer_name) and peer.history.progress != laptop.history.progress {
        return false
      }
    }
  }

  true
}

fn World.deliver(edit self, packet: Packet<Message>) {
  if edit @machines[packet.receiver] is :running(laptop) {
    reply = laptop.receive(packet.message) else return
    @network.send(Packet { sender: packet.receiver, receiver: packet.sender, message: reply })
  }
}

fn World.laptop(self, name: Str) -> read Laptop {
  machine = @machines.get(name) else fail LaptopError.unknown(name)
  :running(laptop) = machine else fail LaptopError.is_down(name)
  laptop
}
