import ./progress { Progress }
import ./samples { assume, state }

const direct = ProofId { name: "lemma", author: "eve", label: "direct" }

fn after_eve(count: Size) -> Progress { Progress { counts: Map.of_pairs([("eve", count)]) } }

// Eve has proved a lemma from an axiom.
fn shared_start() -> Draft {
  var draft = Draft()
  requests = [
    assume("axiom", "A"),
    state("lemma", "L"),
    :write_proof("lemma", "direct", ["axiom", "axiom"]),
  ]
  for index, request in requests {
    stamp = Stamp { author: "eve", seen: after_eve(index) }
    draft.apply(Edit(stamp, draft.change_for("eve", request)))
  }

  draft
}

fn edit_of(author: Str, request: Request) -> Edit {
  Edit(Stamp { author, seen: after_eve(3) }, shared_start().change_for(author, request))
}

// Merges what Ann and Bob did while apart, and checks that the order doesn't matter.
fn apart(ann: Request, bob: Request) -> Draft {
  edits = [edit_of("ann", ann), edit_of("bob", bob)]
  var forward = shared_start(), backward = shared_start()
  for made in edits { forward.apply(made) }
  for made in reverse edits { backward.apply(made) }
  expect "{forward.paper()}" == "{backward.paper()}"
  forward
}

fn premises(draft: Draft) -> List<Text> {
  draft.paper().proofs.map(form => form.premises.map(premise => premise.wording).join(" "))
}

test "a proof keeps the versions that its author saw, and lists each once" {
  expect premises(apart(assume("axiom", "A2"), :write_proof("lemma", "other", ["axiom"])))
    == ["A", "A"]
}

test "new results are listed by name" {
  expect apart(state("z", "Z"), state("b", "B")).paper().statements.keys()
    == ["axiom", "b", "lemma", "z"]
}

test "different rewordings are disputed, and can't be used" {
  draft = apart(state("lemma", "L1"), state("lemma", "L2"))
  expect draft.paper().statements["lemma"]
    == :disputed([Rival { author: "ann", wording: "L1" }, Rival { author: "bob", wording: "L2" }])
  expect draft.change_for("ann", :recheck(direct)) fails :disputed_result("lemma")
}

test "the same rewording isn't disputed, and is assumed only if both assume it" {
  expect apart(assume("lemma", "L1"), assume("lemma", "L1")).paper().statements["lemma"]
    == :assumed("L1")
  expect apart(assume("lemma", "L1"), state("lemma", "L1")).paper().statements["lemma"]
    == :stated("L1")
}

test "coauthors may choose the same label" {
  draft = apart(:write_proof("lemma", "direct", []), :write_proof("lemma", "direct", []))
  expect draft.paper().proofs.map(form => form.author) == ["ann", "bob", "eve"]
}

test "a retraction removes the proof, and disputes a recheck that it hadn't seen" {
  retracted = apart(:retract(direct), :retract(direct))
  expect premises(retracted) == [] and retracted.paper().disputes == []
  expect retracted.change_for("ann", :retract(direct)) fails :unknown_proof(_)

  disputed = apart(:retract(direct), :recheck(direct))
  parties: List<Party> = [
    Party { author: "ann", forms: [] },
    Party { author: "bob", forms: shared_start().paper().proofs },
  ]
  expect premises(disputed) == [] and disputed.paper().disputes == [Dispute { id: direct, parties }]
}

test "two rechecks leave one proof" {
  expect premises(apart(:recheck(direct), :recheck(direct))) == ["A"]
}

test "a recheck moves a proof to the current versions" {
  expected = Proof {
    author: "eve",
    label: "direct",
    proves: Version { name: "lemma", wording: "L2" },
    premises: [Version { name: "axiom", wording: "A2" }],
  }

  draft = apart(assume("axiom", "A2"), state("lemma", "L2"))
  expect draft.change_for("ann", :recheck(direct)) == :set_proof(direct, [expected])
}

test "a request can only name what the draft has" {
  expect shared_start().change_for("ann", :write_proof("lemma", "p", ["x"])) fails :unknown_result(
    "x"
  )
  expect Draft().change_for("ann", :write_proof("lemma", "p", [])) fails :unknown_result("lemma")
  expect Draft().change_for("ann", :recheck(direct)) fails :unknown_proof(_)
}
