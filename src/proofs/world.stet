// Why laptops whose summaries agree have the same edits.
part of world

spec fn matches_peer(
  world: World,
  name: Str,
  laptop: Laptop,
  peer_name: Str,
  other: Machine,
) -> Bool {
  if other is :running(peer) and world.network.connects(name, peer_name) {
    peer.history.progress == laptop.history.progress
  }
}

spec fn matches_peers(world: World, name: Str, machine: Machine) -> Bool {
  if machine is :running(laptop) {
    laptop.is_saved() and every peer_name, other in world.machines {
      matches_peer(world, name, laptop, peer_name, other)
    }
  }
}

// An id names one edit, since each is on its author's disk and a disk has no id twice.
proof fn same_id_same_edit(world: World, one: Edit, other: Edit) {
  require is_safe(world.machines, one),
    is_safe(world.machines, other),
    one.stamp.id() == other.stamp.id()

  claim identical(one, other)
}

proof fn has_peers_edits(world: World, laptop: Laptop, peer: Laptop) {
  require every made in laptop.history.edits { is_safe(world.machines, made) }
  require every made in peer.history.edits { is_safe(world.machines, made) }
  require laptop.history.progress == peer.history.progress

  claim draft.is_among(laptop.history.edits, peer.history.edits)

  prove every made in laptop.history.edits { is_in(peer.history.edits, made) } by {
    prove has_counted(peer.history.progress, made.stamp.id())
    if peer.history.edits.first_where(other => other.stamp.id() == made.stamp.id()) is some(twin) {
      same_id_same_edit(world, made, twin)
    }
  }
}

proof fn same_progress_same_edits(world: World) {
  claim every _, machine in world.machines {
    every _, other in world.machines {
      if machine is :running(laptop)
          and other is :running(peer)
          and laptop.history.progress == peer.history.progress {
        draft.is_among(laptop.history.edits, peer.history.edits)
      }
    }
  } by {
    if machine is :running(one)
        and other is :running(two)
        and one.history.progress == two.history.progress {
      has_peers_edits(world, one, two)
    }
  }
}
