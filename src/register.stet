// A multi-value register: a value that coauthors can overwrite while they're apart. A write
// replaces only the values that its author had seen, so writes that didn't see each other are all
// kept.
import ./progress { EditId, Stamp }

pub data Entry<T> { id: EditId, value: T }

// The entries are in order of author, so that the order they came in leaves no trace. There's at
// most one for each, since authors have seen their own earlier writes.
pub type Register<T> { pub readonly entries: List<Entry<T>> }

pub fn Register.new() -> Register<T> { Register { entries: [] } }

// A write mustn't be applied before one that it has seen.
pub fn Register.write<T: Copy + Equal + Owned>(edit self, stamp: Stamp, value: T) {
  claim every entry: Entry<T> {
    @entries.has(entry)
      == (is_entry_of(entry, stamp, value)
        or ((old @entries).has(entry) and not has_seen(stamp, entry.id)))
  }

  @entries.retain(entry => not stamp.seen.covers(entry.id))
  @entries.push(Entry { id: stamp.id(), value })
  @entries.sort_by(entry => entry.id.author[..])
}

// The program doesn't call this. Its claim is that in whatever order the writes are applied, what's
// left is just those that no write has seen, so laptops that have the same writes agree.
pub fn after_writes<T: Copy + Equal + Owned>(writes: [(Stamp, T)]) -> Register<T> {
  proved require every later in 0..writes.size {
    every earlier in 0..later { not has_seen(writes[earlier].0, writes[later].0.id()) }
  }

  claim every entry: Entry<T> { result.entries.has(entry) == survives(entry, writes) }

  var register = Register<T>()
  for at, (stamp, value) in writes {
    // A new write survives at first, because no earlier write can have seen it.
    invariant every entry: Entry<T> { register.entries.has(entry) == survives(entry, writes[..at]) }

    register.write(stamp, value)
  }

  register
}

pub spec fn survives<T: Equal>(entry: Entry<T>, writes: [(Stamp, T)]) -> Bool {
  (any write in writes { is_entry_of(entry, write.0, write.1) })
    and every write in writes { not has_seen(write.0, entry.id) }
}

pub spec fn has_seen(stamp: Stamp, id: EditId) -> Bool {
  stamp.seen.counts.get(id.author) is some(count) and id.index < count
}

pub spec fn is_entry_of<T: Equal>(entry: Entry<T>, stamp: Stamp, value: T) -> Bool {
  entry.id == stamp.id() and entry.value == value
}
