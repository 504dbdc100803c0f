// What the claims mean by having an edit, and by being ready for one.
part of history

pub spec fn has_counted(progress: Progress, id: EditId) -> Bool {
  progress.counts.get(id.author) is some(count) and id.index < count
}

pub spec fn has_id(edits: [Edit], id: EditId) -> Bool {
  any made in edits { made.stamp.id() == id }
}

pub spec fn is_in(edits: [Edit], made: Edit) -> Bool {
  any other in edits { identical(other, made) }
}

// The peer lacks this edit, and has all that its author had seen.
pub spec fn is_ready_for(peer: Progress, made: Edit) -> Bool {
  not has_counted(peer, made.stamp.id()) and every id: EditId {
    if has_counted(made.stamp.seen, id) { has_counted(peer, id) }
  }
}
