# Notes

## Open questions
- **Should a coauthor's recheck outlive my retraction or correction?** It does, if neither of us had seen the other's. I retract a proof, or add the unproved lemma that it needs, while Bob rechecks it as it was. The result keeps its checkmark by the old form, and nothing says that we disagreed. The other way is to suspend such a proof, like a disputed statement, until someone has seen both.
- **Does a proof that uses nothing establish its result?** It does, so forgetting `from` earns a checkmark, though that chain ends in no assumption. The other way is to require `from`, and have authors assume what needs nothing.
- **Should there be a most delay, or a most laptops?** The spec gives none, so there's none. A `sync` with `delay 1000000000000`, or `improvise --laptops 222222222`, goes on until memory runs out. The other way is to refuse them, at limits that you choose.
- **What is a statement's version?** Here it's the result's name with its exact wording. So putting the old words back brings back the proofs written for them, and mending a typo sends proofs for another look. A proof that was rechecked meanwhile is for the new words only, and needs rechecking again.
- **Who wins when coauthors reword one statement while apart?** Nobody. It's disputed, both wordings are shown, and neither is current until someone states it again.
- **Is a proof circular if its result has another, sound proof?** Yes, if it can't be read without that result. It's suspended, and the result keeps its checkmark.

## Rules that must always hold
1. A result has a checkmark only through a chain of current proofs that ends in assumptions and has no circle. Reading the list from the top, I never meet a result before what it uses.
2. Changing a statement unsettles exactly the results left without another valid proof.
3. A suspended proof is kept, and counts again as soon as its support is back.
4. Every proof that doesn't count is listed, with the true reason.
5. Laptops that have the same edits show the same paper, whatever order those came in. Laptops that can reach each other end up with the same edits.
6. Once my laptop has taken my edit, no crash or network fault loses it, and nobody overwrites it without having seen it.

## Other rules
- If one coauthor assumes a statement while another, apart, states the same words as needing proof, it needs proof.
- A reworded assumption keeps its own checkmark. The proofs that used it need another look.
- Restating an assumption in the same words as needing proof makes no proof stale. It and the results that need it keep their checkmarks only if it has a valid proof.
- A disputed statement can't be proved, used in a new proof or rechecked against. `assume` or `state` settles it, and decides afresh whether it needs proof.
- A retraction doesn't remove a recheck or a rewrite of that proof that it hadn't seen.
- A proof that was revised in different ways while apart keeps each form under its one name. So it can be listed both as valid and as suspended. A later recheck, retraction or rewrite covers them all.
- A proof listed as "also by" doesn't rest on its own result, but may use one that comes later in the reading order.
- Statements can't be deleted or renamed. Names and wordings are compared byte for byte.
- A tab, another control character or a direction mark in a report is printed as U+FFFD.
- A laptop saves its author's edits at once, and those from peers every five ticks. A crash loses the unsaved ones until a peer sends them again.
- `show` ends with the results that had a checkmark when that laptop was last shown, and have none now.
- The disks are simulated, so nothing is kept from one run to the next.
