// What the claims mean by an edit being safe from crashes.
part of world

spec fn disk_of(machine: Machine) -> [Edit] {
  match machine {
    :running(laptop) => laptop.disk
    :crashed(disk) => disk
  }
}

spec fn edits_of(machine: Machine) -> [Edit] {
  match machine {
    :running(laptop) => laptop.history.edits
    :crashed(disk) => disk
  }
}

// A laptop writes under its own name, and no two edits on a disk have one id.
spec fn is_sound(name: Str, machine: Machine) -> Bool {
  match machine {
    :running(laptop) => laptop.name == name
    :crashed(disk) => every later in 0..disk.size {
      every earlier in 0..later { disk[earlier].stamp.id() != disk[later].stamp.id() }
    }
  }
}

spec fn is_safe(machines: Map<Text, Machine>, made: Edit) -> Bool {
  machines.get(made.stamp.author) is some(home) and is_in(disk_of(home), made)
}

spec fn is_safe_message(machines: Map<Text, Machine>, message: Message) -> Bool {
  if message is :edits(edits) {
    every made in edits { is_safe(machines, made) }
  }
}

spec fn keeps_disks(before: Map<Text, Machine>, after: Map<Text, Machine>) -> Bool {
  every name, machine in before {
    after.get(name) is some(now) and starts_with(disk_of(now), disk_of(machine))
  }
}
