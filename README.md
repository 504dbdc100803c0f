# Lemmas without circular proofs

This program shows how coauthors can edit a mathematical paper apart, and still know which of its results stand. Suppose that Ann proves a lemma from a theorem, while Bob proves that theorem from the lemma. When their laptops merge those edits, the program points out the circle and gives neither result a checkmark. It also withdraws a checkmark when a statement changes underneath it.

The laptops, their disks and their unreliable network are all simulated. You write a script of what the authors do, and nothing is kept after it has run. The program checks no mathematics: it takes an author's word that a proof is correct, and tracks only what the proof uses.

Start with [an example](#run-an-example), or look up the [commands](#commands), the [limits](#limits), the [costs](#costs) or [what's proved](#whats-proved-and-whats-only-tested).

## Run an example
`stet build` builds the program as `tmp/main`. In this script, Ann and Bob lose touch, and each proves one result from the other. Each `sync` waits for their laptops to exchange edits.

```sh
stet build
tmp/main run <<'END'
laptops ann bob
ann: assume choice: Every family of nonempty sets has a choice function.
ann: state zorn: A poset whose chains have upper bounds has a maximal element.
ann: state zermelo: Every set can be well-ordered.
sync
split ann | bob
ann: prove zorn by recursion from zermelo
bob: prove zermelo by extension from zorn
heal
sync
show bob
END
```

This is all that the script prints:

```text
Synced at tick 5. Messages so far: 15 sent, 3 lost, 1 repeated.

Synced at tick 10. Messages so far: 34 sent, 3 lost, 6 repeated.

== bob's laptop ==
Established, in reading order:
  ✓ choice: Every family of nonempty sets has a choice function.
      assumed
Not established:
  ? zermelo: Every set can be well-ordered.
  ? zorn: A poset whose chains have upper bounds has a maximal element.
Circular arguments:
  1. zermelo by bob/extension uses zorn, which leads back to zermelo
     zorn by ann/recursion uses zermelo, which leads back to zorn

```

`tmp/main run examples/circle.lemmas` tells a longer story, in which they mend the circle. `tmp/main improvise --seed 7 | tmp/main run` makes up a random one and runs it.

## How to read a report
A **result** has a name, such as `zorn`, and a statement, whose text is its **wording**. It's either **assumed** or needs proof, and it can have several proofs. A proof is named by its result, its author and a label, as in `zorn by ann/recursion`. The results that it uses are its **premises**.

A proof is **current** while its result and its premises have the exact wordings that it was written for. Even mending a typo ends that. The proof is current again if the old words come back, or if someone **rechecks** it, which says that it holds for the new ones. Switching between `assume` and `state` in the same words leaves proofs current.

A result is **established**, and gets a checkmark, if it's assumed or has a chain of current proofs that ends in assumptions and has no circle. A **reading order** lists each such result after all that its proof uses. To **unsettle** a result is to take its checkmark away.

A proof is **valid** if it's current and all of its premises are established without its own result. A report lists the valid proofs under their results, as "by" or "also by". A proof can fall short in three ways:
- It **needs another look** if it isn't current.
- Otherwise it's **circular** if current proofs lead from one of its premises back to its own result, and nothing along the way is established without that result.
- Otherwise it's **waiting** for its premises that aren't established.

Such a proof is **suspended**. It supports nothing, but it's kept, and counts again as soon as its support is back. Its result keeps its checkmark if it's assumed or has another valid proof.

### When coauthors disagree
An edit has **seen** all the edits that its author's laptop had at the time, whether or not the author had read them. It replaces only what it has seen, so edits that were made apart can clash.

A **statement is disputed** if coauthors, apart, word it differently. The report shows each wording, and none is current. Until someone assumes or states it again, it can't be proved, used in a new proof or rechecked against. If they chose the same words, it's assumed only if they all assumed it.

A **proof is disputed** if one coauthor retracts it while another keeps it, by `prove` or `recheck`, or if they keep it with different premises. It then supports nothing and is part of no circle, and the report says what each of them did:

```text
Disputed proofs:
  lem by ann/p
      ann retracted it
      bob kept it, from ax
```

Someone whose laptop has all of those edits can **settle** the dispute. Anyone can `retract` the proof, and its author can `prove` it again. Anyone can `recheck` it, if all who kept it have the same premises.

Keeping a proof with the same premises, but for different wordings or in a different order, is no dispute. The proof then has several **forms** under its one name, and one can be valid while another is suspended. The next edit to it covers them all.

## Commands
`tmp/main run FILE` runs a script, or standard input if there's no FILE. `tmp/main improvise` prints a random script, and takes `--seed`, `--laptops`, `--results` and `--steps`.

A script has a command on each line. Blank lines, and those that start with `#`, are skipped. Time passes only in `tick` and `sync`, and the same script always prints the same.

| Command | What it does |
|-|-|
| `laptops ann bob` | Gives each of these authors an empty laptop. More can join later. |
| `ann: assume NAME: WORDING` | States or rewords an assumption. |
| `ann: state NAME: WORDING` | States or rewords a result that needs proof. |
| `ann: prove NAME by LABEL from NAME, ...` | Adds Ann's proof, or replaces hers with that label. It's tied to the wordings that her laptop has now, which may be newer than its last `show`. `from` is optional. |
| `bob: recheck NAME by ann/LABEL` | Says that the proof holds for the wordings that Bob's laptop has now. |
| `bob: retract NAME by ann/LABEL` | Removes the proof. |
| `show ann` | Prints the paper as that laptop sees it. |
| `explain ann NAME` | Says what that result rests on, or what's left to do for it, on that laptop. |
| `explain ann NAME by bob/LABEL` | Says what that result rests on by way of that proof. |
| `tick N` | Lets N ticks of simulated time pass. |
| `sync` | Ticks until running laptops that can reach each other have saved the same edits. |
| `crash ann`, `restart ann` | Loses a laptop's memory, and starts it from its disk. |
| `split ann \| bob cat`, `heal` | Divides the network into sides, and mends it. Laptops that aren't named make one more side. |
| `network loss 20 repeat 10 delay 3` | Sets the percent of messages that are lost and repeated, and the most ticks by which one is late. These are the defaults. |
| `seed N` | Chooses the network's luck. |

To name a proof by the laptop's own author, you can leave the author out, as in `ann: recheck zorn by recursion`.

A mistake in the script stops it, with the line's number and exit code 1. The code is 2 for a bad option or a file that can't be read, 101 if the output can't be written, and 102 if the program is refused memory.

### Explaining one result
`explain` changes nothing, and doesn't count as showing the laptop. Here it's asked about a lemma, and then about a theorem whose lemma has been reworded:

```sh
tmp/main run <<'END'
laptops ann
ann: assume choice: Every family of nonempty sets has a choice function.
ann: state zorn: A poset whose chains have upper bounds has a maximal element.
ann: state basis: Every vector space has a basis.
ann: prove zorn by recursion from choice
ann: prove basis by extension from zorn
explain ann zorn
ann: state zorn: A nonempty poset whose chains are bounded has a maximal element.
explain ann basis
END
```

```text
== zorn on ann's laptop ==
Established, in reading order:
  ✓ choice: Every family of nonempty sets has a choice function.
      assumed
  ✓ zorn: A poset whose chains have upper bounds has a maximal element.
      by ann/recursion from choice
Can't do without: choice
Rewording it would unsettle: basis

== basis on ann's laptop ==
Not established:
  ? basis: Every vector space has a basis.
  ? zorn: A nonempty poset whose chains are bounded has a maximal element.
Proofs needing another look:
  basis by ann/extension
      zorn was: A poset whose chains have upper bounds has a maximal element.
      zorn now: A nonempty poset whose chains are bounded has a maximal element.
  zorn by ann/recursion
      zorn was: A poset whose chains have upper bounds has a maximal element.
      zorn now: A nonempty poset whose chains are bounded has a maximal element.
These rechecks would establish it:
  ann: recheck basis by ann/extension
  ann: recheck zorn by ann/recursion

```

**An established result** gets its own reading order. "Can't do without" names the other results whose rewording would take its checkmark, considering every proof and not only those printed. "Rewording it would unsettle" names those that would lose theirs. Rewording here means giving words that no proof was written for.

**Any other result** gets the sections of `show`, cut down to the **open** results and their proofs. Those are this result, and each unestablished one that a proof of an open result uses, even a suspended or disputed proof. "No proof yet" names those that have no proof at all, apart from disputed statements. Last comes a **plan** of rechecks that you can paste into the script, or `Rechecks alone can't establish it.` A plan may settle a disputed proof. None of its lines can be left out, though another plan may be shorter.

**To choose the proof,** name any that `show` lists under an established result, as in `explain ann zorn by recursion`. Your result comes last, with that proof, even if it's also assumed, and the two lists stay the same. The results before it are in the order of `show`, each with the first line that it has there. If those lines would lead back to your result, some get one of their "also by" proofs instead, and may come later. Naming a proof that's missing, retracted, suspended or disputed is a mistake.

## Limits
- **Laptops.** A script has at most 50, counting crashed ones, and `improvise --laptops` takes 1 to 50.
- **The network.** It loses at most 99% of messages, and delays one by at most 100 ticks.
- **Files.** An ordinary file that's named on the command line is read whole before it runs, so saving it after that doesn't change the run. Standard input and pipes run a line at a time, even with `run < FILE`.
- **Line breaks.** A line ends at LF or CR LF. Any line, even a comment, is refused if it has another kind of break inside it, since an editor may show that as two lines.
- **Names.** The name of a laptop, a result or a label is one word, with no `/`, `|`, comma, leading `#` or final colon. It can't have a control character, a direction mark, or one of the unusual spaces and invisible characters that NOTES.md lists. Wordings and comments may have them.
- **Look-alikes.** Names and wordings are compared byte for byte. So `ax` with a Cyrillic `а`, or with a joiner (U+200C or U+200D), is another name, and `é` isn't `e` with a combining accent.
- **Colons.** In `assume` and `state`, the name ends at the first colon that has a space after it, so `lem:zorn` can be a name. A missed space can go unnoticed: `ann: assume ax:f: X -> Y is onto` adds `ax:f` and doesn't reword `ax`, so what used `ax` keeps its checkmark. To reword it, write `ann: assume ax: f: X -> Y is onto`.

## Costs
A paper of 100,000 results on three laptops takes a second or two. These cost more:

| What | Why | How much |
|-|-|-|
| Results that all lead to each other | `show` may go over the whole group for each established result in it. | A chain of 3,000 that's proved in both directions takes 4 s, and 300 that are each proved from every other take 8 s. |
| Explaining the end of a long chain, with or without `by` | `explain` goes over the chain once for each result in its reading order, or for each recheck that it considers. | A chain of 2,000 takes 0.5 s, or 1 s in a paper of 100,000. One of 5,000 takes 3 s, 10,000 take 15 s, 20,000 take a minute, and 100,000 would take half an hour or more. A plan to recheck every proof takes about two thirds as long. |
| Restarts | Each replays every edit on the disk. | `improvise --steps 40000` takes 10 s. |
| Many laptops | Every pair talks on every tick, and messages pile up while they wait. | With 50 authors, a delay of 100 and every message repeated, syncing 2,000 edits takes 5 s and 250 MB. |
| Heavy loss | An edit arrives only if a message and its reply both get through, and a reply has at most 32 edits. | At 99% loss, 1,000 edits take about 300,000 ticks between two laptops. With 50 laptops, that `sync` takes about 25 s, whichever two are apart. |
| Long wordings | Each proof holds a copy of the wordings that it's tied to. | 10,000 proofs from a statement of 10 KB take 500 MB on three laptops. |

## What's proved and what's only tested
The program is written in Stet, whose compiler proves claims about the code for every input.

**It's proved** that a result is established exactly when it should be, that a proof is suspended or disputed only for a true reason, and that what `explain` predicts of a rewording or a plan comes true. It's also proved that laptops with the same edits have the same paper, and that no crash loses an edit from its author's laptop.

**It's only tested** that a script's lines reach the proved code as the right commands, that the answers are printed correctly, and that `sync` ends, so that the laptops do come to agree.

To check it all, run `stet prove --thorough` and then `stet test --thorough --scripts`. `stet prove --list-claims` prints the claims themselves.

### The proofs in detail
The rules are numbered as in NOTES.md.

**Checkmarks (rules 1, 3 and 4)**
- A result is established exactly as defined above, which is exactly when it's assumed or has a valid proof. The reading order has it once, after everything that its proof there uses.
- Each form of an undisputed proof is found valid, in need of another look, circular or waiting exactly as defined above. The reason names just the wordings that changed, the premises that lead back, or the premises that aren't established.

**Changing a statement (rules 2 and 3)**
- An `assume` or a `state` leaves every proof and every other statement as it was. Yours takes effect on your laptop at once.
- A result that had a chain without the changed statement keeps its checkmark.
- If that statement has no checkmark, or has words that no proof was written for, every other result that needed it loses its checkmark, and no other gains one.
- If it gets back both its old words and its checkmark, and the rest of the paper is as it was, the same results are established as before.

**Making and merging edits (rules 3 to 7)**
- A running laptop refuses an edit exactly when it needs a proof that the laptop lacks, or a result that's missing or disputed there, or when it rechecks a proof that was kept with different premises. A refusal changes nothing.
- A new or rechecked proof is tied to the laptop's present wordings, with no premise dropped or added, and a recheck covers every form. Your own `prove`, `recheck` or `retract` takes effect on your laptop at once, and ends any dispute about that proof there.
- A paper is made of just its **latest** edits, which are those that no other edit to the same statement or proof had seen. So a proof stays until someone who has seen it retracts, rechecks or rewrites it.
- A statement or a proof is disputed exactly when its latest edits disagree as described above, and a statement is assumed exactly when they agree and all assume it. A dispute has what each of those edits did, and no others.
- A disputed proof is left out when checkmarks and circles are worked out. The paper has each once, in order of result, author and label, with its edits in order of author.
- If you retracted a proof or changed its premises, it never counts with the old premises on a laptop that has your edit, unless a later edit put them back. Later means that it had seen yours, or had seen one that had, and so on.
- Laptops that have the same edits have the same paper and the same disputes, in the same order, however the edits arrived.

**Crashes and the network (rules 5 and 6)**
- Your own edit is on your laptop's disk at once, with all that it had seen. Every edit on any laptop or in a message is on its author's disk, and nothing takes an edit off a disk. A crash can still cost your laptop a coauthor's edit that it hadn't saved, until that's sent again.
- When a laptop hears from a peer that lacks any of its edits, its reply starts with one that the peer can take. A laptop takes a reply's first edit whenever it can.
- If `sync` ends, running laptops that can reach each other have saved the same edits.
- There are never more than 50 laptops, and a valid, unused name is refused only when there are 50.

**Explanations (rules 8 to 10)**
- A result is explained as established exactly when it has a checkmark. Its reading order ends in it, uses only current proofs, and has each result once, after all that it uses.
- "Can't do without", "Rewording it would unsettle", the open results and "No proof yet" have exactly the results described above.
- There's a plan whenever rechecks that the laptop would accept can establish the result. If they're made in turn, none is refused and the result gets its checkmark. With any left out, it doesn't. They're in order of result, author and label.
- A named proof is followed exactly when one of its forms is valid. The reading order then ends by that proof, with the same guarantees and the same two lists. If it's the proof that plain `explain` gives, the reading order is the same too. The command's earlier checks, that the result and the proof exist, are only tested.
- An explanation is worked out from the paper alone, so laptops that have the same edits give the same one.

**Reading a line (rules 11 and 12)**
- No name in a command has white space of any kind, or one of the invisible characters that NOTES.md lists.
- A line of valid UTF-8 is refused for a line break exactly when NOTES.md says so.

### Where the proofs stop
- Only working out the checkmarks, with the reading order of `show`, is proved to end. Nothing is proved not to panic.
- The network's own code says who can reach whom, and the program's own code numbers the edits. The claims take both as given.
- A save to a simulated disk never fails or is torn.
- Two things are checked as the program runs. A restart panics unless it takes every edit from the disk, and the search for circles panics unless it has placed every result.

### The tests in detail
- Generated sessions, with crashes, splits and network faults, check that `sync` ends, and compare a laptop's whole paper with a slow model's after each turn (src/world.tests). They also check which reason a refusal gives, the order of a proof's premises, and that an edit which puts a proof back had itself seen the retraction or correction.
- Generated papers and examples check what `explain` prints (src/explanation.tests). Its reading order has nothing to spare and follows `show` as described above, its other sections are cut down to the open results, and a plan's lines read back as its rechecks.
- Examples check which form of a named proof is followed if it's listed twice, and which mistake a missing or suspended one gets.
- Other tests cover the rest of reading a script and carrying it out: its lines, names, mistakes and limits, the printed reports, how circular arguments are grouped, the withdrawn checkmarks, the network's faults and splits, and `improvise`.
- One test saves a script before each of a run's file operations, to see that the run isn't a mix. Another checks that `sync` costs about what its ticks do, whoever is apart (test/loss.sh).

## How the code works
Each line of a script is parsed (src/script.stet), carried out (src/session.stet) on the simulated laptops (src/world.stet), and answered (src/report.stet).

On each tick a laptop tells its peers which edits it has, and they reply with some that it lacks (src/laptop.stet). It takes an edit only after all that the edit had seen (src/history.stet), and merges it into its paper (src/draft.stet). Checkmarks are never stored or sent. They're worked out afresh from that paper (src/chains.stet), and so is whether each proof counts (src/review.stet). `explain` tries out rewordings and rechecks on a copy (src/grounds.stet, src/plans.stet).

A module's own file has the code that runs. The definitions and theorems that say what it promises are in src/specs/, and the lemmas that show why are in src/proofs/. Its tests are beside it, and src/stories/ tests whole scripts, by subject.
