// Names for edits, and a summary of which ones a laptop has.

// Each author's edits are numbered from 0.
pub data EditId { author: Text, index: Size }

// A version vector. A laptop takes each author's edits in order, so counts say just which it has.
pub data Progress { counts: Map<Text, Size> = Map() }

pub fn Progress.count(self, author: Str) -> Size { @counts.get(author) else 0 }

pub fn Progress.covers(self, id: EditId) -> Bool { id.index < @count(id.author) }

pub fn Progress.includes(self, other: Progress) -> Bool {
  other.counts.all((author, count) => count <= @count(author))
}

// Who made an edit, and all that their laptop had at the time.
pub data Stamp { author: Text, seen: Progress }

pub fn Stamp.id(self) -> EditId { EditId { author: @author, index: @seen.count(@author) } }
