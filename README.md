# Lemmas without circular proofs

Coauthors edit a paper's results and proofs on their own laptops, which exchange edits over a simulated network that loses, repeats and reorders messages, with splits and crashes. Each laptop works out what follows from the assumptions. It lists the established results in a reading order, along with disputed proofs, circular arguments and proofs that need another look.

    stet build
    tmp/main run examples/circle.lemmas          # a longer story
    tmp/main improvise --seed 7 | tmp/main run   # a random one

Here two authors each prove one result from the other:

```sh
tmp/main run <<'END'
laptops ann bob
ann: assume choice: Every family of nonempty sets has a choice function.
ann: state zorn: A poset whose chains have upper bounds has a maximal element.
ann: state zermelo: Every set can be well-ordered.
sync
split ann | bob
ann: prove zorn by recursion from zermelo
bob: prove zermelo by extension from zorn
heal
sync
show bob
END
```

After a line for each `sync`, that prints:

```text
== bob's laptop ==
Established, in reading order:
  ✓ choice: Every family of nonempty sets has a choice function.
      assumed
Not established:
  ? zermelo: Every set can be well-ordered.
  ? zorn: A poset whose chains have upper bounds has a maximal element.
Circular arguments:
  1. zermelo by bob/extension uses zorn, which leads back to zermelo
     zorn by ann/recursion uses zermelo, which leads back to zorn
```

## Scripts
A script has a command on each line. Blank lines, and those that start with `#`, are skipped. Time passes only in `tick` and `sync`, and the same script always prints the same.

| Command | What it does |
|-|-|
| `laptops ann bob` | Gives each of these authors an empty laptop. More can join later. |
| `ann: assume NAME: WORDING` | States or rewords an assumption. |
| `ann: state NAME: WORDING` | States or rewords a result that needs proof. |
| `ann: prove NAME by LABEL from NAME, ...` | Adds Ann's proof, or replaces hers with that label. It's tied to the wordings that her laptop has now. `from` is optional. |
| `bob: recheck NAME by ann/LABEL` | Says that the proof holds for the current wordings. For your own proof, leave out the author. |
| `bob: retract NAME by ann/LABEL` | Removes the proof. |
| `show ann` | Prints the paper as that laptop sees it. |
| `explain ann NAME` | Says what that result rests on, or what's left to do for it, on that laptop. |
| `explain ann NAME by bob/LABEL` | Says what that result rests on by way of that proof. For a proof by the laptop's own author, leave out the author. |
| `tick N` | Lets N ticks pass. |
| `sync` | Ticks until running laptops that can reach each other have saved the same edits. |
| `crash ann`, `restart ann` | Loses a laptop's memory, and starts it from its disk. |
| `split ann \| bob cat`, `heal` | Divides the network, and mends it. Laptops that aren't named make one more side. |
| `network loss 20 repeat 10 delay 3` | Sets the percent of messages lost (up to 99) and repeated, and the most ticks by which one is late (up to 100). These are the defaults. |
| `seed N` | Chooses the network's luck. |

The delay is at most 100 ticks. A script has at most 50 laptops, over all of its `laptops` lines and counting crashed ones, and `improvise --laptops` takes 1 to 50.

An ordinary file that's named on the command line is read whole before its first line runs, so saving it after that doesn't change the run. Standard input and pipes run a line at a time, even with `run < FILE`.

A mistake in the script stops it, with the line's number and exit code 1. The code is 2 for a bad option or a file that can't be read, 101 if the output can't be written, and 102 if the program is refused memory.

### Line breaks
A line ends at LF or CR LF. Any line, even a comment, is refused if it has CR, U+000B, U+000C, U+0085, U+2028 or U+2029 with something other than white space both before and after it, since an editor may show that as two lines. The mistake is `a line break must be LF or CR LF`, and comes before any other on that line except invalid UTF-8.

### Names
The name of a laptop, a result or a label can't have a control character or a direction mark. Nor can it have an unusual space or an invisible character: U+00A0, U+00AD, U+1680, U+180E, U+2000 to U+200B, U+202F, U+205F to U+2064, U+3000 or U+FEFF. That mistake gives the first one in the name. Wordings and comments may have them.

Other text that looks alike still differs, since names and wordings are compared byte for byte. `ax` with a Cyrillic `а`, or with a joiner (U+200C or U+200D), is another name, and `é` isn't `e` with a combining accent.

In `assume` and `state`, the name ends at the first colon that has a space after it. So a name can have a colon in it, as `lem:zorn` does. The limit is that a missed space can go unnoticed: `ann: assume ax:f: X -> Y is onto` adds `ax:f` and doesn't reword `ax`, so what used `ax` keeps its checkmark. To reword it, write `ann: assume ax: f: X -> Y is onto`.

## Disputed proofs
If Ann retracts a proof or changes its premises while Bob, apart, rechecks it as it was, the proof is disputed. It supports nothing, and `show` says what each of them did:

```text
Disputed proofs:
  lem by ann/p
      ann retracted it
      bob kept it, from ax
```

Someone whose laptop has all of those edits settles it. Anyone can `retract` it, and its author can `prove` it again. Anyone can `recheck` it, if all who kept it have the same premises.

## Explaining one result
```sh
tmp/main run <<'END'
laptops ann
ann: assume choice: Every family of nonempty sets has a choice function.
ann: state zorn: A poset whose chains have upper bounds has a maximal element.
ann: state basis: Every vector space has a basis.
ann: prove zorn by recursion from choice
ann: prove basis by extension from zorn
explain ann zorn
ann: state zorn: A nonempty poset whose chains are bounded has a maximal element.
explain ann basis
END
```

```text
== zorn on ann's laptop ==
Established, in reading order:
  ✓ choice: Every family of nonempty sets has a choice function.
      assumed
  ✓ zorn: A poset whose chains have upper bounds has a maximal element.
      by ann/recursion from choice
Can't do without: choice
Rewording it would unsettle: basis

== basis on ann's laptop ==
Not established:
  ? basis: Every vector space has a basis.
  ? zorn: A nonempty poset whose chains are bounded has a maximal element.
Proofs needing another look:
  basis by ann/extension
      zorn was: A poset whose chains have upper bounds has a maximal element.
      zorn now: A nonempty poset whose chains are bounded has a maximal element.
  zorn by ann/recursion
      zorn was: A poset whose chains have upper bounds has a maximal element.
      zorn now: A nonempty poset whose chains are bounded has a maximal element.
These rechecks would establish it:
  ann: recheck basis by ann/extension
  ann: recheck zorn by ann/recursion
```

**An established result** gets its own reading order. "Can't do without" names the other results whose rewording would take its checkmark, considering every proof and not only those printed. "Rewording it would unsettle" names those that would lose theirs. Rewording here means giving words that no proof was written for.

**Any other result** gets the sections of `show`, cut down to the open results and their proofs. The open results are this one, and each unestablished one that a proof of an open result uses, even a suspended or disputed proof. "No proof yet" names those that have no proof at all, apart from disputed statements. Last comes a plan, whose lines you can paste into the script, or `Rechecks alone can't establish it.` No line of a plan can be left out, though another plan may be shorter.

`explain` changes nothing, and doesn't count as showing the laptop.

### Choosing the proof
Name any proof that `show` lists under an established result, as "by" or "also by", and the reading order follows it:

```sh
tmp/main run <<'END'
laptops ann
ann: assume choice: The axiom of choice.
ann: assume zf: The axioms of ZF.
ann: state csb: Sets that inject into each other are in bijection.
ann: prove csb by order from choice, zf
ann: prove csb by tarski from zf
explain ann csb by tarski
END
```

```text
== csb by ann/tarski on ann's laptop ==
Established, in reading order:
  ✓ zf: The axioms of ZF.
      assumed
  ✓ csb: Sets that inject into each other are in bijection.
      by ann/tarski from zf
Can't do without: zf
```

Your result comes last, with that proof, even if it's also assumed. The two lists are the same as for plain `explain`. Naming a proof that's missing, retracted, suspended or disputed is a mistake.

The results before yours are in the order of `show`, each with the first line that it has there. The exception is when those lines lead back to your result, as they can when two results are each proved from the other. To avoid a circle, some then get one of their "also by" proofs, and may come later than in `show`.

## How it works
On each tick a laptop tells its peers which edits it has, and they reply with some that it lacks (src/laptop.stet). It takes an edit only after all that the edit's author had seen (src/history.stet), and an edit replaces only what its author had seen (src/register.stet). Checkmarks are never stored or sent. They're worked out afresh from the merged paper (src/chains.stet), and so is each proof's verdict (src/review.stet, src/circles.stet). `explain` tries out rewordings and rechecks on a copy of the part of the paper that the result's proofs lead to (src/scope.stet, src/grounds.stet, src/plans.stet).

A paper of 100,000 results on three laptops takes a second or two. These cost more:
- **Results that all lead to each other.** For each established one with a proof that uses a later one, or one that isn't established, `show` goes over all of the group's proofs and wordings. A chain of 3,000 that's proved in both directions takes four seconds, and 300 that are each proved from every other take eight.
- **Explaining the end of a long chain.** `explain` goes over its part of the paper once for each result in the reading order that it prints, or for each recheck in its first draft of a plan. So twice the chain takes at least four times as long: 2,000 results take half a second, 5,000 three seconds, 10,000 fifteen and 20,000 a minute, and 100,000 would take half an hour or more. If every proof needs a recheck, it's about two thirds of that. The rest of the paper costs about what it does for `show`, so the 2,000th result of 100,000 takes a second. Naming a proof costs about the same.
- **Restarts.** Each replays every edit on the disk, so `improvise --steps 40000` takes ten seconds.
- **Laptops.** Every pair talks on every tick, and messages pile up while they wait. With 50 authors, a delay of 100 and every message repeated, syncing 2,000 edits takes five seconds and 250 MB.
- **Heavy loss.** An edit arrives only if a summary and its reply both get through, and a reply has at most 32 edits. At 99% loss, that happens once in about 10,000 ticks between two laptops, so 1,000 edits take about 300,000 ticks if no others can pass them on. The rest keep talking meanwhile, so with 50 laptops that `sync` takes about 25 seconds, whichever two are apart.
- **Long wordings.** Each proof holds a copy of the wordings that it's tied to. 10,000 proofs from a statement of 10 KB take 500 MB on three laptops.

## What's proved
The rules are numbered as in NOTES.md. `stet prove --list-claims` has the claims themselves.

A proof is *current* if its result and its premises still have the words that it was written for. An edit has *seen* all the edits that its author's laptop had at the time, whether or not `show` had printed them. A proof usually has one *form*. It has several if coauthors, apart, kept it with the same premises, but for different wordings or in a different order.

**Checkmarks (rules 1 and 3),** in any paper:
- A result is established exactly when it has a chain of current proofs that ends in assumptions and has no circle. The reading order has it once, after everything that its proof there uses.
- A result is established exactly when it's assumed, or has a proof whose verdict is valid.

**Changing a statement (rules 2 and 3):**
- An `assume` or a `state`, yours or a coauthor's, leaves every proof and every other statement as it was. Yours takes effect on your laptop at once.
- Whatever the change, a result that had a chain without that statement keeps its checkmark.
- The changed statement has a checkmark exactly when it's now assumed, or has a current proof whose premises are all established without it.
- If it has no checkmark, or has words that no proof was written for, every other result that needed it loses its checkmark, and no other result gains one.
- If it gets back both its old words and its checkmark, the same results are established as before, provided that the rest of the paper is as it was.

**Verdicts (rule 4).** Each form of a proof that isn't disputed gets exactly one verdict, so a proof with two forms can be both valid and suspended:
- It needs another look if a wording that it was written for isn't current. The verdict names just those wordings.
- Otherwise it's valid if all that it uses is established without its own result.
- Otherwise it's circular if current proofs lead from one of its premises back to its own result, and nothing along the way is established without that result. The verdict names just those premises.
- Otherwise it's waiting, and the verdict names just its premises that aren't established.

**Requests:**
- A new or rechecked proof is tied to the wordings that the laptop has at that moment, for its result and for every premise. Those may be newer than its last `show`. No premise is dropped or added, and a recheck covers every form of the proof.
- A running laptop refuses a request exactly when it needs a proof that the laptop's paper lacks, or a result that's missing or disputed there, or when it rechecks a proof that was kept with different premises. A refusal leaves the laptop as it was.

**Merging (rules 3, 5 and 6):**
- A laptop's paper is made of just its *latest* edits: those that no other edit to the same statement or proof had seen. So a proof, suspended or not, stays until someone who has seen it retracts, rechecks or rewrites it.
- A statement is disputed exactly when its latest edits word it differently, and then has each author's words and no others. It's assumed exactly when they agree and all assume it.
- Laptops that have the same edits have the same paper and the same disputes, in the same order, however the edits arrived.

**Disputed proofs (rules 3, 4 and 7):**
- A proof is disputed exactly when one of its latest edits retracts it and another keeps it, or two keep it with different premises. It's then left out of the proofs that checkmarks, circles and verdicts are worked out from.
- The paper lists each such proof once, in order of result, author and label. It says what each of those edits did, in order of author, and has no other edit.
- Your own `prove`, `recheck` or `retract` takes effect on your laptop at once, and ends the dispute there.
- If you retracted a proof or changed its premises, it never counts with the old premises on a laptop that has your edit, unless a later edit put them back. Later means that it had seen yours, or had seen one that had, and so on.

**Explanations (rules 8 to 10),** in any paper:
- A result is explained as established exactly when it has a checkmark. Its reading order ends in it, uses only current proofs, and has each result once, after all that it uses.
- "Can't do without" names exactly the other results whose rewording would take this one's checkmark. "Rewording it would unsettle" names exactly the others that would lose theirs if this one were reworded. Rewording here means giving words that no proof was written for.
- The open results, and those with no proof yet, are exactly the ones described under "Explaining one result".
- If a plan's rechecks are made in turn, none is refused and the result gets its checkmark. With any of them left out, it doesn't. They're in order of result, author and label.
- There's a plan whenever rechecks that the laptop would accept can establish the result.
- An explanation is worked out from the paper alone, so laptops that have the same edits give the same one.

**Choosing the proof (rules 8 and 9),** in any paper:
- A named proof is followed exactly when one of its forms is valid. The command's earlier checks, that the result and the proof exist, are only tested.
- The reading order ends in your result, by that proof. It uses only current proofs, and has each result once, after all that it uses.
- The two lists are those of plain `explain`. If you name the proof that plain `explain` gives, the reading order is the same too.

**Crashes and the network (rules 5 and 6):**
- Your own edit is on your laptop's disk at once, with all that it had seen. Every edit that's on any laptop or in a message is on its author's disk. Nothing takes an edit off a disk. A crash can still cost your laptop a coauthor's edit that it hadn't saved, until that's sent again.
- When a laptop hears from a peer that lacks any of its edits, its reply starts with one that the peer can take. A laptop takes a reply's first edit whenever it can.
- If `sync` ends, running laptops that can reach each other have saved the same edits.

**Reading a line (rules 11 and 12):**
- No name in a command has white space of any kind, or one of the invisible characters that "Names" rules out.
- A line of valid UTF-8 is refused for a line break exactly when "Line breaks" says so.

**Limits.** There are never more than 50 laptops, and a valid, unused name is refused only when there are 50.

### Where the proofs stop
- They cover working out the answers, and the two rules under "Reading a line". The rest of reading a script's line, handing it to the proved code and printing the answer are only tested.
- Only working out the checkmarks, with the reading order of `show`, is proved to end. Nothing is proved not to panic.
- The network's own code says who can reach whom, and the program's own code numbers the edits. The claims take both as given.
- The disks are simulated, and a save never fails or is torn.

## What's checked as it runs
A restart panics unless it takes every edit from the disk, and the search for circles panics unless it has placed every result.

## What's only tested
- That `sync` ends, so that laptops do come to agree. Generated sessions try that with crashes, splits and network faults. They make every kind of request, and after each turn compare the laptop's whole paper with a slow model's (src/ledger.tests).
- Which reason a refusal gives, and the order of a proof's premises. The same model checks those.
- That an edit which puts a proof back had itself seen the retraction or correction, and not just a later edit that had. The same sessions check that.
- That the reading order of `explain` has nothing to spare and keeps the order of `show`, that its other sections are cut down to the open results, and that a plan's printed lines read back as its rechecks. Improvised sessions run those lines, and make the rewordings (src/explanation.tests).
- That a named proof's reading order has nothing to spare, and keeps the order and the first lines of `show` unless they lead back to your result. Improvised sessions compare it with what `show` prints. Examples check which form is followed if a proof is listed twice, and which mistake a proof gets.
- How circular proofs are grouped into numbered arguments.
- That `sync` costs about what its ticks do, whoever is apart (test/loss.sh).
- Reading scripts: dividing them into lines, which names are accepted, the other mistakes, and the limit on delay.
- That saving a script doesn't change its run. A test saves it before each of the run's file operations.
- Carrying out commands, printing reports, the list of withdrawn checkmarks, the delivery of messages, the network's faults and splits, and `improvise`.

The program takes an author's word that a proof is correct. It checks no mathematics.
