// Why a history takes and offers the right edits.
part of history

proof fn first_gap_is_ready(history: History, peer: Progress, first: Int) {
  require 0 <= first < history.edits.size, not has_counted(peer, history.edits[first].stamp.id())
  require every at in 0..first { has_counted(peer, history.edits[at].stamp.id()) }

  claim is_ready_for(peer, history.edits[first])
}

proof fn includes_means(progress: Progress, other: Progress) {
  claim progress.includes(other) == every id: EditId {
    if has_counted(other, id) { has_counted(progress, id) }
  }

  prove every author, count in other.counts {
    if count > 0 { has_counted(other, EditId { author, index: count - 1 }) }
  }
}
