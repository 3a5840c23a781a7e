# Reviews

## 2027-01-06, of 767b3e2
One small bug. Nothing was found wrong with hunches.

### Bug: a repeated need can change the proposals and the result
There are three changes, at positions 0, 1 and 2, and 0 needs both of the others. Nothing is kept,
and there's no hunch. The second call only adds a copy of `(0, 2)`, at the front:

```stet
items: List<Int> = [0, 1, 2]
a = minimise_with_needs(items, judge, needs: [(0, 1), (0, 2)])
b = minimise_with_needs(items, judge, needs: [(0, 2), (0, 1), (0, 2)])
```

**The right answer** is the same proposals, and so the same result, from both. NOTES.md says "A
repeated need, or a change that needs itself, makes no difference to what's proposed", and README.md
says that it "makes no difference".

**What it did:**

| `judge` fails a subset that has | Proposals for `a` | `a` | Proposals for `b` | `b` |
|-|-|-|-|-|
| 1 or 2 | `[1]`, `[]` | `[1]` | `[2]`, `[]` | `[2]` |
| 1 | `[1]`, `[]` | `[1]` | `[2]`, `[1, 2]`, `[1]`, `[]` | `[1]` |

A `Minimiser` does it too. In the random searches below, one copy of a need at a random place changed
the proposals 1,047 times, and the result 136 times. A copy at the end never did, nor did a change
that needs itself. The same needs in another order, `[(0, 2), (0, 1)]`, also give `[2]` in the first
row, which no page mentions. Each result still fails and is minimal, so the harm is that a tool which
merges needs from several sources can blame different changes for the same failure.

### What I tried
All of it ran in a new project that adds the package.
- 400,000 random searches of up to 40 changes, with needs, circles, kept changes and hunches, checked
  against rules 1 to 10 by brute force. The judges had one culprit, several, alternatives, or random
  but repeatable verdicts. Each search was also run whole, and with no hunch.
- Lists of no items and of one, a hunch of only kept changes, the smallest and largest Int as
  suspects, a hunch taken from an earlier search, a copied `Minimiser`, a search inside a judge, and a
  caller that says `must only panic explicitly`.
- Up to 1,000 culprits among 100,000 changes, 30,000 changes that all have to stay, stars and random
  needs, and a chain and a circle of 5 million. The slowest took 11 s, for 30,104 trials.

### Known gaps, for the owner to decide
Each is as README.md or NOTES.md describes it, but could hurt a user.
- **A hunch that fails can give a larger result than no hunch.** Of six changes, say that 0 fails by
  itself, and so do 1, 2 and 3 together. A hunch of 1, 2, 3 ends with those three, where no hunch ends
  with 0. The ticket asks for this, but README.md's section on hunches doesn't warn of it.
- **A wrong hunch's verdict stands** if the search comes to the same subset, which is NOTES.md's open
  question. With four changes and a hunch of 0, 1, that subset was proposed only once.
- **Reporting twice gives a wrong answer with no warning.** With eight changes and culprit 3, a first
  `:failed` that was reported twice left an empty result. Reporting after the end panics.
- **A list that never fails comes back whole,** and so does one that can never be judged. A whole
  search gives no sign of either.
- **Keeping a change can leave more.** Take 64 changes that only build in neighbouring pairs, with
  culprit 7 and no needs given. The search leaves 2, but with 0 and 1 kept it leaves 6, where 4 would do.
- **Equal items repeat trials.** Eight equal items, of which five are needed, took 10 trials, and only
  3 of those looked different.
