# Reviews
Each review is of the commit that it names. Both bugs below have since been fixed, and so has the
cost of a trial with a kept change. README.md has new figures for memory, and warns that a hunch may
leave more.

## 2027-01-06, of 767b3e2
One small bug. Nothing was found wrong with hunches.

### Bug: a repeated need can change the proposals and the result
There are three changes, at positions 0, 1 and 2, and 0 needs both of the others. Nothing is kept,
and there's no hunch. The second call only adds a copy of `(0, 2)`, at the front:

```stet
items: List<Int> = [0, 1, 2]
a = minimise_with_needs(items, judge, needs: [(0, 1), (0, 2)])
b = minimise_with_needs(items, judge, needs: [(0, 2), (0, 1), (0, 2)])
```

**The right answer** is the same proposals, and so the same result, from both. NOTES.md says "A
repeated need, or a change that needs itself, makes no difference to what's proposed", and README.md
says that it "makes no difference".

**What it did:**

| `judge` fails a subset that has | Proposals for `a` | `a` | Proposals for `b` | `b` |
|-|-|-|-|-|
| 1 or 2 | `[1]`, `[]` | `[1]` | `[2]`, `[]` | `[2]` |
| 1 | `[1]`, `[]` | `[1]` | `[2]`, `[1, 2]`, `[1]`, `[]` | `[1]` |

A `Minimiser` does it too. In the random searches below, one copy of a need at a random place changed
the proposals 1,047 times, and the result 136 times. A copy at the end never did, nor did a change
that needs itself. The same needs in another order, `[(0, 2), (0, 1)]`, also give `[2]` in the first
row, which no page mentions. Each result still fails and is minimal, so the harm is that a tool which
merges needs from several sources can blame different changes for the same failure.

### What I tried
All of it ran in a new project that adds the package.
- 400,000 random searches of up to 40 changes, with needs, circles, kept changes and hunches, checked
  against rules 1 to 10 by brute force. The judges had one culprit, several, alternatives, or random
  but repeatable verdicts. Each search was also run whole, and with no hunch.
- Lists of no items and of one, a hunch of only kept changes, the smallest and largest Int as
  suspects, a hunch taken from an earlier search, a copied `Minimiser`, a search inside a judge, and a
  caller that says `must only panic explicitly`.
- Up to 1,000 culprits among 100,000 changes, 30,000 changes that all have to stay, stars and random
  needs, and a chain and a circle of 5 million. The slowest took 11 s, for 30,104 trials.

### Known gaps, for the owner to decide
Each is as README.md or NOTES.md describes it, but could hurt a user.
- **A hunch that fails can give a larger result than no hunch.** Of six changes, say that 0 fails by
  itself, and so do 1, 2 and 3 together. A hunch of 1, 2, 3 ends with those three, where no hunch ends
  with 0. The ticket asks for this, but README.md's section on hunches doesn't warn of it.
- **A wrong hunch's verdict stands** if the search comes to the same subset, which is NOTES.md's open
  question. With four changes and a hunch of 0, 1, that subset was proposed only once.
- **Reporting twice gives a wrong answer with no warning.** With eight changes and culprit 3, a first
  `:failed` that was reported twice left an empty result. Reporting after the end panics.
- **A list that never fails comes back whole,** and so does one that can never be judged. A whole
  search gives no sign of either.
- **Keeping a change can leave more.** Take 64 changes that only build in neighbouring pairs, with
  culprit 7 and no needs given. The search leaves 2, but with 0 and 1 kept it leaves 6, where 4 would do.
- **Equal items repeat trials.** Eight equal items, of which five are needed, took 10 trials, and only
  3 of those looked different.

## 2027-01-06, a second review, of 603f6ba
One more bug, which costs trials and doesn't give a wrong result. The bug above is still open.

### Bug: with needs, a search can spend one trial on each change of a chain
There are n changes. The second half is a chain, where each needs the one before, and those are all
the needs. The culprit is the chain's first change. Change 0 is a workaround that hides the failure,
and the last change turns that workaround off. Nothing is kept, and there's no hunch.

```stet
fn judge(subset: [Int], n: Int) -> Verdict {
  in_chain = subset.count(change => change >= n / 2)
  if in_chain > 0 and subset.last() != n / 2 + in_chain - 1 { return :unresolved }
  is_hidden = subset.has(0) and not subset.has(n - 1)
  if subset.has(n / 2) and not is_hidden { :failed } else { :passed }
}

items = List<Int>.filled_by(n, i => i)
chain = List<Need>.filled_by(n / 2 - 1, i => (n / 2 + i + 1, n / 2 + i))
left = minimise_with_needs(items, subset => judge(subset, n), needs: chain)
```

**The right answer** is `[n / 2]` after a few dozen trials, as it is when the needs are left out.
SPEC.md says that a lone culprit "typically takes logarithmically many trials", and NOTES.md that one
culprit among 100,000 changes takes under ten seconds, "however long the chains". README.md tells
users to give all the needs that they know.

**What it did.** The result was right, but nearly every trial dropped just one change, and failed:

| n | With no needs given | With the chain's needs |
|-|-|-|
| 1,000 | 11 trials | 512 trials |
| 100,000 | 18 trials, 2 ms | 50,019 trials, 26 s |
| 200,000 | 19 trials, 4 ms | 100,020 trials, 89 s |

One need that the user doesn't know of does the same. Say that there's no workaround, but a subset
with 0 and without the last change is `:unresolved`. The counts of trials are then just those above,
and adding `(0, n - 1)` to the needs brings 512 down to 10. That isn't rare. I split 1,000 changes into
four chains, picked a culprit at random, and left out one random need between two chains. Of 1,000
such searches, 187 took over 100 trials, and 74 of those took more than with no needs at all. With
that need given, none took more than 13.

No proved limit is broken. These counts are under n², and rule 7 doesn't cover a judge that can miss
the failure in a subset that has the culprit. But at a minute for each build, the first row is over
eight hours in place of 11 minutes. The owner has accepted that giving only some needs may *leave*
more, and no page says that giving needs may *cost* more.

### What I tried
I used new projects that add the package, and looked where the first review didn't.
- The ticket's promise that nothing changes with no hunch, against be4d590. On 50,000 random lists,
  both versions gave the same proposals, progress and results. Time and peak memory were about the
  same on five large searches, of up to a million changes.
- Items that are optional, NaN, empty records, bytes, Chars, Bools, lists, trees, `Frozen`, borrowed
  or unique. Judges that wait in three tasks at once, that fail at each trial in turn, or that fail
  with `NoSuchPosition` themselves. `stet release` passed for that caller, and for the package.
- README.md's counts of trials for edits that alternate between two files, which are right.
- The same searches with no needs, some and all, and with and without a kept change.

### Known gaps, for the owner to decide
- **One kept change makes every trial cost as much as the full list,** however little is left.
  README.md only says "Each trial goes through the changes and the needs". With a quick judge, 1,000
  culprits among 100,000 changes took 0.6 s, and 9.6 s with 0 kept. A failed hunch of 1,000 among a
  million, which all had to stay, took 11 ms, and 4.2 s with 0 kept. A list of 100,000 that never
  fails took 13 s, and 110 s with 0 kept.
- **README.md's 60 bytes for each change is a little low.** With a million changes and the culprit
  last, keeping 0 raised the peak from 23 MB to 104 MB, which is over 80 bytes each.
