// A simulated network that loses, repeats, delays and reorders messages. Its seed decides which.
import random

part specs/network

// Some messages have to get through, or waiting for laptops to agree would never end. To stop them
// all, split the network.
pub type LossPercent = Int where 0 <= it <= 99
pub type Percent = Int where 0 <= it <= 100

// Messages pile up while they wait, so a longer delay could use up the memory.
pub type Delay = Int where 0 <= it <= 100

// A message takes one tick, and up to `delay` more.
pub data Faults { loss: LossPercent = 20, repeat: Percent = 10, delay: Delay = 3 }

pub data Packet<T> { sender: Text, receiver: Text, message: T }

pub data Tally { sent: Int = 0, lost: Int = 0, repeated: Int = 0 }

// The number of a split's group. Laptops that are in none are on one side together.
pub type Side = Int?

// `in_flight` is by the tick of arrival.
pub type Network<T> {
  pub faults: Faults,
  pub readonly now: Int,
  pub readonly tally: Tally,
  rng: random.Rng,
  in_flight: Map<Int, List<Packet<T>>>,
  sides: Map<Text, Int>,
}

pub fn Network.new() -> Network<T> {
  Network {
    faults: Faults {},
    now: 0,
    tally: Tally {},
    rng: random.new(0),
    in_flight: Map(),
    sides: Map(),
  }
}

pub fn Network.seed(edit self, seed: Int) { @rng = random.new(seed) }

// Replaces any earlier split, so no groups means a whole network.
pub fn Network.split(edit self, groups: [List<Text>]) {
  @sides.clear()
  for side, group in groups {
    for name in group { @sides[name] = side }
  }
}

pub fn Network.side(self, name: Str) -> Side { @sides.get(name) }

pub fn Network.connects(self, one: Str, other: Str) -> Bool { @side(one) == @side(other) }

pub fn Network.send<T: Copy + Owned>(edit self, packet: Packet<T>) {
  claim every other: Packet<T> {
    if @holds(other) { (old self).holds(other) or identical(other, packet) }
  }

  if not @connects(packet.sender, packet.receiver) { return }
  @tally.sent += 1
  if @rng.below(100) < @faults.loss {
    @tally.lost += 1
    return
  }

  @schedule(packet)
  if @rng.below(100) < @faults.repeat {
    @tally.repeated += 1
    @schedule(packet)
  }
}

// Moves on one tick, and returns what arrives. A split also stops what was already on its way.
pub fn Network.tick(edit self) -> List<Packet<T>> {
  // Nothing arrives that wasn't sent.
  claim every packet in result { (old self).holds(packet) }
  claim every packet: Packet<T> {
    if @holds(packet) { (old self).holds(packet) }
  }

  @now += 1
  var arrivals = @in_flight.swap_remove(@now) else []
  arrivals.retain(packet => @connects(packet.sender, packet.receiver))
  @rng.shuffle(edit arrivals)
  arrivals
}

fn Network.schedule<T: Copy + Owned>(edit self, packet: Packet<T>) {
  claim every other: Packet<T> {
    if @holds(other) { (old self).holds(other) or identical(other, packet) }
  }

  arrival = @now + 1 + @rng.between(0, @faults.delay)
  @in_flight.get_or_insert(arrival, []).push(packet)
}
