// A multi-value register: a value that coauthors can overwrite while they're apart. A write
// replaces only the values that its author had seen, so writes that didn't see each other are all
// kept.
import ./progress { EditId, Stamp }

part specs/register

pub data Entry<T> { id: EditId, value: T }

// The entries are in order of author, so that the order they came in leaves no trace. There's at
// most one for each, since authors have seen their own earlier writes.
pub type Register<T> { pub readonly entries: List<Entry<T>> }
  claim every later in 0..@entries.size {
    every earlier in 0..later { @entries[earlier].id.author < @entries[later].id.author }
  }

pub fn Register.new() -> Register<T> { Register { entries: [] } }

// A write mustn't be applied before one that it has seen.
pub fn Register.write<T: Copy + Equal + Owned>(edit self, stamp: Stamp, value: T) {
  proved require every entry in @entries {
    if entry.id.author == stamp.author { has_seen(stamp, entry.id) }
  }

  claim every entry: Entry<T> {
    @entries.has(entry)
      == (is_entry_of(entry, stamp, value)
        or ((old @entries).has(entry) and not has_seen(stamp, entry.id)))
  }

  @entries.retain(entry => not stamp.seen.covers(entry.id))
  @entries.push(Entry { id: stamp.id(), value })
  @entries.sort_by(entry => entry.id.author[..])
}
