// The edits that one laptop has, in an order in which they can be applied.
import ./draft { Edit }
import ./progress { Progress }

// `positions` says where each author's edits are in `edits`.
pub type History {
  pub readonly edits: List<Edit>,
  pub readonly progress: Progress,
  positions: Map<Text, List<Size>>,
}
  // No edit is here twice, and none comes before one that it had seen, which is what a Register
  // needs.
  claim every later in 0..@edits.size {
    every earlier in 0..later {
      @edits[earlier].stamp.id() != @edits[later].stamp.id()
        and not @edits[earlier].stamp.seen.covers(@edits[later].stamp.id())
    }
  }
  claim every made in @edits {
    @progress.covers(made.stamp.id()) and @progress.includes(made.stamp.seen)
  }

pub fn History.new() -> History {
  History { edits: [], progress: Progress {}, positions: Map() }
}

// Returns false for an edit that's here already, or that has come too early. There's no need to
// hold on to an early one, since peers keep offering whatever this laptop lacks.
pub fn History.add(edit self, made: Edit) -> Bool {
  claim result
    == ((old @progress).includes(made.stamp.seen) and not (old @progress).covers(made.stamp.id()))
  claim identical(@edits, if result { old @edits + [made] } else { old @edits })

  id = made.stamp.id()
  if @progress.covers(id) or not @progress.includes(made.stamp.seen) { return false }
  @positions.get_or_insert(id.author, []).push(@edits.size)
  @edits.push(made)
  @progress.counts[id.author] = id.index + 1
  true
}

// The first `limit` edits that a peer lacks, in an order in which it can add them all.
pub fn History.missing_from(self, peer: Progress, limit: Size) -> List<Edit> {
  var missing = List<Size>()
  for author, positions in @positions {
    count = peer.count(author)
    if count < positions.size { missing.extend(positions[count..].first_items(limit)) }
  }

  missing.sort()
  missing.first_items(limit).map(position => copy @edits[position])
}
