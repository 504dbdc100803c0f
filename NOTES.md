# Notes

## Rules that must always hold
1. A result has a checkmark only through a chain of current proofs that ends in assumptions and has no circle. Reading the list from the top, I never meet a result before what it uses.
2. Changing a statement unsettles exactly the results left without another valid proof.
3. A suspended proof is kept, and counts again as soon as its support is back. A disputed one is kept too, but first has to be settled by someone who has seen the edits in dispute.
4. Every proof that doesn't count is listed, with the true reason. For a disputed one, that's what each coauthor in the dispute did.
5. Laptops that have the same edits show the same paper, with the same disputes, whatever order those came in. Laptops that can reach each other end up with the same edits.
6. Once my laptop has taken my edit, no crash or network fault loses it, and nobody overwrites it without having seen it.
7. A proof that I retracted, or whose premises I changed, never counts in its old form on a laptop that has my edit, unless someone who had seen my edit put it back.
8. The reading order that `explain` prints stands alone: it ends in my result, uses only current proofs, and has each result after all that it uses. If I name a proof, that's the one printed for my result, and naming the one that I'd get anyway changes only the heading.
9. What `explain` says a rewording would unsettle is exactly what that rewording then unsettles, in both lists. Rewording here means giving words that no proof was written for.
10. If I run a plan's lines next, none is refused and my result gets its checkmark. With any line left out, it doesn't. I'm told that rechecks can't establish it only when that's true.
11. No name has white space in it, of any kind.
12. Text after a line break is never silently taken as part of the comment or command before it.

## Other rules

### Statements and proofs
- Statements can't be deleted or renamed.
- A proof that uses nothing establishes its result.
- A rechecked proof is for the new words only, so putting the old words back doesn't bring it back.
- The `assume` or `state` that settles a disputed statement decides afresh whether it needs proof.
- Two people who settle a disputed proof in different ways, apart, dispute it again.
- A laptop saves its coauthors' edits every five ticks.

### Reports
- A proof listed as "also by" may use a result that comes later in the reading order.
- A disputed proof is listed only under "Disputed proofs:", which comes between "Not established:" and "Circular arguments:". Each coauthor's premises are in order of name.
- `show` ends with the results that had a checkmark when that laptop was last shown, and have none now.
- A tab, another control character or a direction mark in a wording is printed as U+FFFD.
- If `show` lists a proof twice under its result, `explain ... by` follows the form that's printed first.
- When `explain ... by` has to avoid a circle, the results before mine take turns in the order of `show`. Each gets the first of its lines there that uses only results which already have a place. Any that has no such line gets another turn, after the rest.

### Which mistake a line gets
- A line has a break inside it if it has CR, U+000B, U+000C, U+0085, U+2028 or U+2029 with something other than white space both before and after it. The mistake is `a line break must be LF or CR LF`, and comes before any other on that line except invalid UTF-8.
- The unusual spaces and invisible characters that a name can't have are U+00A0, U+00AD, U+1680, U+180E, U+2000 to U+200B, U+202F, U+205F to U+2064, U+3000 and U+FEFF. The mistake gives the first one in the name.
- A name that's wrong in several ways gets the first of these: `a name is one word ...`, `a name can't have a control character or a direction mark`, and `a name can't have an unusual space or an invisible character ...`.
- A side of a `split` that has only white space, U+200B to U+200D, U+2060 or U+FEFF is empty. It gets the mistake for a bad `split`, and not one about a name.
- A recheck of a proof that was kept with different premises is refused for that reason, even if it also meets a disputed statement.
- `explain ... by` checks the laptop, then the result, and then the proof. A missing or retracted proof gets `this laptop has no proof of ...`, and a suspended or disputed one `... doesn't count on this laptop`.
