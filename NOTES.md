# Notes

## Rules that must always hold
1. A result has a checkmark only through a chain of current proofs that ends in assumptions and has no circle. Reading the list from the top, I never meet a result before what it uses.
2. Changing a statement unsettles exactly the results left without another valid proof.
3. A suspended proof is kept, and counts again as soon as its support is back. A disputed one has to be settled first.
4. Every proof that doesn't count is listed, with the true reason.
5. Laptops that have the same edits show the same paper, with the same disputes, whatever order those came in. Laptops that can reach each other end up with the same edits.
6. Once my laptop has taken my edit, no crash or network fault loses it, and nobody overwrites it without having seen it.
7. A proof that I retracted, or whose premises I changed, never counts in its old form on a laptop that has my edit, unless someone who had seen my edit put it back.
8. Every disputed proof is listed with what each side did, and is kept until someone who has seen those edits settles it.
9. The reading order that `explain` prints stands alone: it ends in my result, uses only current proofs, and has each result after all that it uses.
10. What `explain` says a rewording would unsettle is exactly what that rewording then unsettles, in both lists. Rewording here means giving words that no proof was written for.
11. If I run a plan's lines next, none is refused and my result gets its checkmark. With any line left out, it doesn't. I'm told that rechecks can't establish it only when that's true.
12. If I name a proof for `explain` to follow, that's the one printed for my result.
13. Naming the proof that plain `explain` gives changes only the heading.
14. No name has white space in it, of any kind.
15. Text after a line break is never silently taken as part of the comment or command before it.

## Other rules
- A proof that uses nothing establishes its result.
- A statement's version is its name with its exact wording. So putting the old words back brings back the proofs written for them, and mending a typo sends proofs for another look. A proof that was rechecked meanwhile is for the new words only.
- A proof that can't be read without its own result is circular, and stays suspended beside a sound one. The result keeps its checkmark.
- A statement that coauthors reword differently while apart is disputed. Each wording is shown, and none is current.
- If one coauthor assumes a statement while another, apart, states the same words as needing proof, it needs proof.
- A reworded assumption keeps its own checkmark. The proofs that used it need another look.
- Restating an assumption in the same words as needing proof makes no proof stale. It and the results that need it keep their checkmarks only if it has a valid proof.
- A disputed statement can't be proved, used in a new proof or rechecked against. `assume` or `state` settles it, and decides afresh whether it needs proof.
- Take the edits to one proof that no other edit to it had seen. The proof is disputed if one retracts it and another keeps it, by `prove` or `recheck`, or if two keep it with different premises. Premises are compared by name, in any order.
- A disputed proof supports nothing, and is part of no circle. It's listed once, and only under "Disputed proofs:", which comes between "Not established:" and "Circular arguments:". Those proofs are in order of result, author and label. Each of the edits has a line, in order of author, with its premises in order of name.
- Someone whose laptop has all of those edits settles the dispute. Anyone's `retract` removes the proof, and its author's `prove` replaces it. Anyone's `recheck` keeps it for the current wordings, if all who kept it have the same premises. Otherwise the recheck is refused for that reason, even if it also meets a disputed statement.
- An edit doesn't replace a side that it hadn't seen. So two people who settle a proof in different ways, apart, dispute it again.
- A proof that was kept apart with the same premises, but for different wordings or in a different order, isn't disputed, and keeps each form under its one name. So it can be listed both as valid and as suspended. A later recheck, retraction or rewrite covers them all.
- A proof listed as "also by" doesn't rest on its own result, but may use one that comes later in the reading order.
- Statements can't be deleted or renamed. Names and wordings are compared byte for byte.
- A tab, another control character or a direction mark in a wording is printed as U+FFFD. In the name of a laptop, a result or a label, in any command, it's the mistake `a name can't have a control character or a direction mark`.
- A name that's wrong in several ways gets the first of these mistakes: `a name is one word ...`, a control character or a direction mark, and an unusual space or an invisible character.
- A side of a `split` that has only white space, U+200B to U+200D, U+2060 or U+FEFF is empty. It gets the mistake for a bad `split`, and not one about a name.
- A laptop saves its author's edits at once, and those from peers every five ticks. A crash loses the unsaved ones until a peer sends them again.
- `show` ends with the results that had a checkmark when that laptop was last shown, and have none now.
- `explain` changes nothing. It makes no edit, no time passes, and it doesn't count as showing the laptop.
- For a result that isn't established, `explain` lists the open results and their proofs. Those are the result itself, and each unestablished one that a proof of an open result uses, even a suspended proof or a kept side of a disputed one.
- "No proof yet" leaves out disputed statements, and results whose only proofs are suspended or disputed.
- A plan may settle a disputed proof, and needn't be the shortest. Its lines are in order of result, author and label. Laptops that have the same edits give the same rechecks.
- `explain ... by` follows any proof that `show` lists under the established result, even an assumed one. If it's listed twice, that's the form that `show` prints first. After the laptop and the result are checked, a missing or retracted proof is `this laptop has no proof of ...`, and a suspended or disputed one `... doesn't count on this laptop`.
- The results before mine are in the order of `show`, each with its first line there, unless those lines lead back to my result. In that case they still take turns in that order, and each gets the first of its lines that uses only results which already have a place. Any that has no such line gets another turn, after the rest.
- The disks are simulated, so nothing is kept from one run to the next.
