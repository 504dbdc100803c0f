// The rules that each laptop follows. They know nothing of how messages travel.
//
// A laptop keeps telling its peers what it has, and a peer that has more replies with some of it.
// Nobody remembers anything about a peer, so a lost, late or repeated message needs no handling,
// and nor does a peer that has forgotten edits in a crash.
import ./draft { Draft, Edit, Request }
import ./history { History, has_counted, has_id, is_in, is_ready_for }
import ./paper { Paper, Proof, ProofId }
import ./progress { EditId, Progress, Stamp }
import ./register { has_seen }

part specs/laptop

const edits_per_message = 32

// A summary is frozen so that all of the peers' copies share it while they're on their way.
pub type Message = summary(Frozen<Progress>) | edits(List<Edit>)

// Only `disk` outlives a crash.
pub type Laptop {
  pub readonly name: Text,
  pub readonly disk: List<Edit>,
  pub readonly history: History,
  draft: Draft,
}
  claim @disk.size <= @history.edits.size and identical(@disk, @history.edits[..@disk.size])
  claim identical(@draft.applied, @history.edits)

pub fn Laptop.boot(name: Str, take disk: List<Edit> = []) -> Laptop {
  claim identical(result.history.edits, old disk)

  var history = History(), draft = Draft()
  for at, made in disk {
    invariant identical(history.edits, disk[..at]) and identical(draft.applied, disk[..at])

    if not history.add(made) { panic("a disk holds its edits in the order they were added") }
    draft.apply(made)
  }

  Laptop { name, disk, history, draft }
}

// The edit is saved before anyone can hear of it. Otherwise a crash could make this laptop give its
// number to a different edit, and the peers would never agree again.
pub fn Laptop.write(edit self, request: Request) {
  claim if succeeds {
    identical(@disk, @history.edits) and @disk.size == old @history.edits.size + 1
  }

  // The edit does what was asked, with the wordings that this laptop showed.
  claim if (old self).paper() returns screen {
    succeeds == draft.is_allowed(screen, request)
      and if succeeds {
        draft.carries_out(screen, @name, request, @disk[@disk.size - 1].change)
      }
  }

  // It counts as having seen just what this laptop had, so it overwrites nothing else.
  claim if succeeds and @disk.last() is some(made) {
    made.stamp.author == @name
      and every id: EditId { has_seen(made.stamp, id) == has_id(old @history.edits, id) }
  }

  // An author's own declaration takes effect at once, and ends any dispute.
  claim if request is :declare(name, declaration) and @paper() returns after {
    draft.is_declared(after, name, declaration)
  }

  // So does an edit to a proof.
  claim if succeeds
      and @disk[@disk.size - 1].change is :set_proof(id, forms)
      and @paper() returns after {
    draft.is_settled(after, id, forms)
  }

  // A recheck does nothing more than that, which is what a plan counts on.
  claim if succeeds
      and request is :recheck(id)
      and (old self).paper() returns before
      and @paper() returns after {
    draft.is_after_recheck(before, after, id)
  }

  claim if fails { identical(self, old self) }
  claim starts_with(@history.edits, old @history.edits)

  change = @draft.change_for(@name, request)
  made = Edit(Stamp { author: @name, seen: @history.progress }, change)
  @accept(made)
  @save()
  proof if request is :declare(name, declaration) {
    draft.last_word_stands(@draft, name, declaration)
  }

  proof if made.change is :set_proof(id, forms) { draft.last_revision_stands(@draft, id, forms) }
  proof if request is :recheck(id)
      and made.change is :set_proof(_, forms)
      and (old self).paper() returns before {
    draft.settled_recheck_means(before, @draft, id, forms)
  }
}

pub fn Laptop.summary(self) -> Message {
  claim result is :summary(progress) and identical(progress, @history.progress)

  :summary(Frozen.of(@history.progress))
}

// Returns the reply, if there is one. Edits that arrive stay in memory until the next save, since
// their authors still have them.
pub fn Laptop.receive(edit self, message: Message) -> Message? {
  claim starts_with(@history.edits, old @history.edits) and identical(@disk, old @disk)

  // A peer that lacks anything is offered an edit that it can take, and such an edit is taken.
  claim if message is :summary(peer)
      and any made in @history.edits { not has_counted(peer, made.stamp.id()) } {
    result is some(:edits([first, ..])) and is_ready_for(peer, first)
  }

  claim if message is :edits([first, ..]) and is_ready_for(old @history.progress, first) {
    is_in(@history.edits, first)
  }

  // No edit is made up, here or in the reply.
  claim every made in @history.edits { is_in(old @history.edits, made) or carries(message, made) }
  claim @name == old @name
  claim if result is some(:edits(offered)) {
    every made in offered { is_in(@history.edits, made) }
  }

  match message {
    :summary(peer) => {
      missing = @history.missing_from(peer, edits_per_message)
      if missing.is_empty() { none } else { :edits(missing) }
    }
    :edits(edits) => {
      for at, made in edits {
        invariant at > 0 or identical(@history, old @history)

        @accept(made)
      }

      none
    }
  }
}

pub fn Laptop.save(edit self) {
  claim identical(@disk, @history.edits) and identical(@history, old @history)

  @disk.extend(@history.edits[@disk.size..])
}

pub fn Laptop.is_saved(self) -> Bool { @disk.size == @history.edits.size }

pub fn Laptop.paper(self) -> Paper {
  claim draft.shows(result, @history.edits)

  @draft.paper()
}

fn Laptop.accept(edit self, made: Edit) {
  if @history.add(made) { @draft.apply(made) }
}
