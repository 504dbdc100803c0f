# Lemmas without circular proofs

Coauthors edit a paper's results and proofs on their own laptops, which exchange edits over a simulated network that loses, repeats and reorders messages, with splits and crashes. Each laptop works out what follows from the assumptions. It lists the established results in a reading order, along with circular arguments and proofs that need another look.

    stet build
    tmp/main run examples/circle.lemmas          # a longer story
    tmp/main improvise --seed 7 | tmp/main run   # a random one

Here two authors each prove one result from the other:

```sh
tmp/main run <<'END'
laptops ann bob
ann: assume choice: Every family of nonempty sets has a choice function.
ann: state zorn: A poset whose chains have upper bounds has a maximal element.
ann: state zermelo: Every set can be well-ordered.
sync
split ann | bob
ann: prove zorn by recursion from zermelo
bob: prove zermelo by extension from zorn
heal
sync
show bob
END
```

After a line for each `sync`, that prints:

```text
== bob's laptop ==
Established, in reading order:
  ✓ choice: Every family of nonempty sets has a choice function.
      assumed
Not established:
  ? zermelo: Every set can be well-ordered.
  ? zorn: A poset whose chains have upper bounds has a maximal element.
Circular arguments:
  1. zermelo by bob/extension uses zorn, which leads back to zermelo
     zorn by ann/recursion uses zermelo, which leads back to zorn
```

## Scripts
A script has a command on each line. Blank lines, and those that start with `#`, are skipped. Time passes only in `tick` and `sync`, and the same script always prints the same.

| Command | What it does |
|-|-|
| `laptops ann bob` | Gives each of these authors an empty laptop. More can join later. |
| `ann: assume NAME: WORDING` | States or rewords an assumption. |
| `ann: state NAME: WORDING` | States or rewords a result that needs proof. |
| `ann: prove NAME by LABEL from NAME, ...` | Adds Ann's proof, or replaces hers with that label. It's tied to the wordings that her laptop has now. `from` is optional. |
| `bob: recheck NAME by ann/LABEL` | Says that the proof holds for the current wordings. For your own proof, leave out the author. |
| `bob: retract NAME by ann/LABEL` | Removes the proof. |
| `show ann` | Prints the paper as that laptop sees it. |
| `tick N` | Lets N ticks pass. |
| `sync` | Ticks until running laptops that can reach each other have saved the same edits. |
| `crash ann`, `restart ann` | Loses a laptop's memory, and starts it from its disk. |
| `split ann \| bob cat`, `heal` | Divides the network, and mends it. Laptops that aren't named make one more side. |
| `network loss 20 repeat 10 delay 3` | Sets the percent of messages lost (up to 99) and repeated, and the most ticks by which one is late. These are the defaults. |
| `seed N` | Chooses the network's luck. |

A mistake in the script stops it, with the line's number and exit code 1. The code is 2 for a bad option or a file that can't be read.

## How it works
On each tick a laptop tells its peers which edits it has, and they reply with some that it lacks (src/laptop.stet). It takes an edit only after all that the edit's author had seen (src/history.stet), and an edit replaces only what its author had seen (src/register.stet). Checkmarks are never stored or sent. They're worked out afresh from the merged paper (src/chains.stet), and so is each proof's verdict (src/review.stet).

A paper of 100,000 results on three laptops takes a second or two. The time is quadratic in the largest group of established results that all lead to each other: 3,000 of those take about four seconds. A restart replays every edit on the disk.

## What's proved
Of any paper, as a laptop has merged it:
- A result is established exactly when it has a chain of current proofs that ends in assumptions and has no circle. The reading order puts it after all that its first listed proof uses. Working that out always ends.
- Giving a statement words that no proof was written for, or disputing it, leaves established exactly the other results that had a chain without it.
- Whenever a proof is current and all that it uses is established, so is its result.
- Each proof gets one verdict. It needs another look exactly when a wording that it was written for isn't current. It's called valid only if all that it uses is established, and waiting only if something isn't.

Of the parts that merge edits:
- The values left for one statement or proof are just those that no write to it has seen, in whatever order the writes come, so long as none comes before one that it has seen. A laptop's history keeps such an order, and has no edit twice.
- A statement has a current wording only if all of those values agree on it, and is assumed only if they all assume it. A dispute has every one of their wordings.
- When a laptop has taken its author's edit, its whole history is on its disk. No message removes an edit, and a refused edit changes nothing.

That a restart takes every edit from the disk is checked on each restart.

## What's only tested
- Which proofs are circular, and which results a verdict names. These are compared with a slow model on generated papers.
- That the merging parts fit together: laptops end up showing the same paper, and nothing is lost that its remover hadn't seen, suspended proofs included. This is tried in generated sessions with crashes, splits and network faults. So is that `sync` ends.
- Tying a proof to its author's wordings, reading scripts and printing reports.

The program takes an author's word that a proof is correct. It checks no mathematics.
