// What the claims mean by a write's entry, and by what the write had seen.
part of register

pub spec fn has_seen(stamp: Stamp, id: EditId) -> Bool {
  stamp.seen.counts.get(id.author) is some(count) and id.index < count
}

pub spec fn is_entry_of<T: Equal>(entry: Entry<T>, stamp: Stamp, value: T) -> Bool {
  entry.id == stamp.id() and entry.value == value
}
