# Reviews

## 2027-01-08, at ee86df6
I found one bug, in reading scripts, and none in checkmarks, merging or `explain`.

### The bug: a no-break space can give a circular proof a checkmark
Here `\302\240` is a no-break space (U+00A0), on each side of the second `from`. On screen the line looks like any other.

```sh
printf 'laptops ann
ann: state lem: L
ann: state thm: T
ann: prove thm by p from lem
ann: prove lem by q\302\240from\302\240thm
show ann
' | tmp/main run
```

**The right answer** is a circular argument with no checkmarks, as with plain spaces, or else a mistake on line 5. SPEC.md rules out a circle, rule 1 in NOTES.md says that I never meet a result before what it uses, and the program's own message says that a name is one word.

**The program** exits with 0, gives no warning and prints this. `explain ann thm` prints the same circle.

```text
== ann's laptop ==
Established, in reading order:
  ✓ lem: L
      by ann/q from thm
  ✓ thm: T
      by ann/p from lem
```

U+2009, U+202F and U+3000 do the same. It takes such a space on both sides of `from`, so it will be rare.

A likelier case takes only one, before a colon, as French text has it. After `ann: assume ax: A`, `ann: state t: T` and `ann: prove t by p from ax`, the line `ann: assume ax\302\240: B` should reword `ax` and unsettle `t`, as `ax : B` does with a plain space, or else be a mistake. It silently adds a second assumption that looks like `ax`, and `t` keeps its checkmark.

### For the owner to decide
I saw each of these. They follow the tickets or the written rules, but could hurt a user.
1. **Naming a proof may still print the route through choice.** Prove `lem` by `a` from `choice` and by `b` from `zf`, and `thm` by `q` from `lem`. `explain ann thm by q` goes through `choice`, though `thm` can do without it, and no one command prints the other route. Should I be able to choose a lemma's proof too?
2. **A crash can bring back a checkmark by a retracted proof.** With no network faults, after a `sync`, Ann retracts the only proof of `t`. After `tick 3`, `show bob` has `? t`. After `crash bob` and `restart bob` it has `✓ t`, with no warning, until the edit comes again. Should a laptop save what it has shown?
3. **I can vouch for words that I never read.** Bob's last `show` has `t: Weak`. Ann's rewording to `Strong` arrives in a `tick`, and Bob's `prove t ...` gives `Strong` a checkmark, with no warning.
4. **A proof that I rewrote for weaker words can count for the old ones.** Ann weakens `t` and proves it again, with the same label and premises, while Bob, apart, rechecks the old proof. That's no dispute. If the old words are put back, `t` gets a checkmark "by ann/p".
5. **Text that looks the same may differ.** A name with a zero-width space (U+200B) is a second statement. Wordings that differ only by one, or only in characters that print as U+FFFD, get "was" and "now" lines that look alike.
6. **The open question in NOTES.md stands.** When the first lines of `show` lead back to my result, `explain ... by` departs from the ticket. All 8,799 such answers that I checked ended in the named proof, with no circle and nothing to spare.
7. **Some very large inputs are slow.** Explaining the end of a chain of 20,000 took 41 s, and showing a chain of 10,000 that's proved in both directions 44 s. `improvise --steps 40000` took the 10 s that README.md gives, but 70 s with `--results 1000`.

### What I tried
- **A separate model,** against the built program, in 6,000 random sessions with up to four laptops, splits, crashes, network faults, disputes and names like `by` and `from`. It agreed on 35,286 `show`s, 194,749 plain `explain`s (8,522 with a plan), 121,965 named proofs (256 listed twice) and 5,994 refused ones. It didn't check how circular proofs are numbered.
- **Odd text:** 22 control, direction and invisible characters in names and wordings, malformed commands, invalid UTF-8, a byte-order mark, and CR LF or CR line ends.
- **Files:** missing, a folder, a link, pipes, a last line cut short, the same script twice, a report fed back as a script, and output to a full disk.
- **Limits:** 100,000 results, a proof with 100,000 premises, a plan of 2,000 rechecks, 50 laptops on the worst networks, and the edges of `improvise`'s options. Nothing panicked.

## 2027-01-08, a second review, at 61a63e3
I looked where the first review didn't, and found no new bug. Its no-break space bug is still there.

### For the owner to decide
I saw each of these. None breaks a written rule, but each could hurt a user.
1. **Mending a typo can turn a lemma back into an assumption.** Ann assumes `lem`, and later restates it as needing proof. After a `sync`, Bob adds a full stop with `bob: assume lem: L.`. Ann's `? lem` becomes `✓ lem`, "assumed", with no warning. `show` names the checkmarks that were withdrawn. Should it name new assumptions too?
2. **A clash of names loses a coauthor's words.** Bob states `lem2`. After a `sync`, but no `show`, Ann states a different lemma as `lem2`. That counts as a rewording, so there's no dispute, and Bob's own `show` has no trace of his words if no proof used them.
3. **A missing space adds a statement in place of rewording one.** `ann: assume ax:f: X -> Y is onto`, meant for `ax`, assumes a new `ax:f`, and what used `ax` keeps its checkmark. README.md doesn't say that a name may have a colon in it.
4. **A plan can tell me to bring back a proof that I retracted.** Ann retracts `lem by p` while Bob, apart, rechecks it. `explain ann thm` lists the dispute, and then gives `ann: recheck lem by ann/p` like any other line to paste. Should such a line be marked?
5. **"Synced" doesn't say who was left out.** After `ann: retract lem by p` and `crash ann`, `sync` prints its usual line, and `show bob` has a checkmark by the retracted proof.
6. **A comment can swallow commands.** With a line separator (U+2028) between `# fix it` and `ann: retract lem by p`, the retraction is skipped. A script with CR line ends that starts with a comment does nothing at all. Both exit with 0.
7. **A script that's rewritten in place while it runs is read as a mix.** One run took 189 edits from the old file and 29,811 from the new, with no warning. Replacing it by a rename is safe, and emptying it is an error.
8. **`sync` can take minutes at two limits at once.** Laptops `a1` to `a50` each make an edit, and sync. After `split a49 a50`, `network loss 99 repeat 0 delay 3` and 1,000 edits by `a49`, `sync` took 207 s. With `a1` and `a2` in their place it took 20 s, for more ticks. I don't count it as a bug, since it takes 3 s with ten laptops, and 1 s with the usual loss.

### What I tried
- **How circular arguments are grouped and numbered,** and the list of withdrawn checkmarks. A separate model agreed on 34,867 reports from `show` and `explain`. Of those, 14,643 had several circles, 1,669 had ten or more, and 1,296 had withdrawn checkmarks.
- **The network,** in 3,000 random sessions with late joiners, crashes, and splits of up to four sides. In 121,673 `show`s, no edit crossed a split or came too soon, no author lost their own, and all survived a crash after the last `sync`.
- **`improvise`,** with 5,000 mixes of options, and seeds up to the limit. Every script ran, printed the same twice, and ended with the laptops agreeing.
- **Other large shapes:** 50,000 results in a ring, a star, pairs or proofs from themselves, 50,000 proofs of one result, 100,000 rewordings made apart, 50,000 `sync`s, a proof with 49 forms, and a plan for 2,000 results with up to 11 premises each. Each took under 2 s. Bringing 49 new laptops up to 50,000 results took 16 s. Nothing panicked.
- **Input:** a line at a time through an open pipe, a closed standard input, output appended to the script, LaTeX in wordings, colons in names, and comments after a command.
