// The edits that one laptop has, in an order in which they can be applied.
import ./draft { Edit }
import ./progress { EditId, Progress }

part specs/history, proofs/history

// `positions` says where each author's edits are in `edits`.
pub type History {
  pub readonly edits: List<Edit>,
  pub readonly progress: Progress,
  positions: Map<Text, List<Size>>,
}
  // No edit is here twice, and none comes before one that it had seen, which is what a Register
  // needs.
  claim every later in 0..@edits.size {
    every earlier in 0..later {
      @edits[earlier].stamp.id() != @edits[later].stamp.id()
        and not @edits[earlier].stamp.seen.covers(@edits[later].stamp.id())
    }
  }
  claim every made in @edits {
    @progress.covers(made.stamp.id()) and @progress.includes(made.stamp.seen)
  }
  // The summary that goes to peers and into stamps names just the edits that are here.
  claim every id: EditId { has_counted(@progress, id) == has_id(@edits, id) }
  claim every author: Text {
    (@positions.get(author)?.size else 0) == @progress.count(author)
  }
  claim every author, positions in @positions {
    every index, position in positions {
      @edits.get(position) is some(made) and made.stamp.id() == EditId { author, index }
    }
  }

pub fn History.new() -> History {
  History { edits: [], progress: Progress {}, positions: Map() }
}

// Returns false for an edit that's here already, or that has come too early. There's no need to
// hold on to an early one, since peers keep offering whatever this laptop lacks.
pub fn History.add(edit self, made: Edit) -> Bool {
  claim result
    == ((old @progress).includes(made.stamp.seen) and not (old @progress).covers(made.stamp.id()))
  claim result == is_ready_for(old @progress, made)
  claim identical(@edits, if result { old @edits + [made] } else { old @edits })

  id = made.stamp.id()
  proof includes_means(@progress, made.stamp.seen)
  if @progress.covers(id) or not @progress.includes(made.stamp.seen) { return false }
  @positions.get_or_insert(id.author, []).push(@edits.size)
  @edits.push(made)
  @progress.counts[id.author] = id.index + 1
  true
}

// The first `limit` edits that a peer lacks, in an order in which it can add them all.
pub fn History.missing_from(self, peer: Progress, limit: Size) -> List<Edit> {
  claim every made in result {
    is_in(@edits, made) and not has_counted(peer, made.stamp.id())
  }

  // A peer that lacks anything is offered an edit that it can take at once.
  claim if limit > 0 and any made in @edits { not has_counted(peer, made.stamp.id()) } {
    result.size > 0 and is_ready_for(peer, result[0])
  }

  var missing = List<Size>()
  for author, positions in @positions {
    invariant every position in missing {
      position < @edits.size and not has_counted(peer, @edits[position].stamp.id())
    }

    invariant every other, places in @positions {
      if not _rest.has(other) and limit > 0 and peer.count(other) < places.size {
        missing.has(places[peer.count(other)])
      }
    }

    count = peer.count(author)
    if count < positions.size { missing.extend(positions[count..].first_items(limit)) }
  }

  missing.sort()
  prove every position in missing {
    position < @edits.size and not has_counted(peer, @edits[position].stamp.id())
  }

  prove if limit > 0 {
    every position, made in @edits {
      if not has_counted(peer, made.stamp.id()) { missing.size > 0 and missing[0] <= position }
    }
  }

  proof if limit > 0 and missing.size > 0 { first_gap_is_ready(self, peer, missing[0]) }
  missing.first_items(limit).map(position => copy @edits[position])
}
