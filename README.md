# minimiser
Somewhere in a long list of changes are the few that cause a failure, such as the edits that broke a test or the records that crash an importer. This package finds them by delta debugging. It proposes subsets of your list, in the original order, until it has a failing set from which no single change can be dropped. A change can be an item of any type.

## Running a search
Add the package to a project with `stet add PATH/TO/THIS/FOLDER local/minimiser`. Then give `minimise` a list that you've seen fail, and a *judge*, which is your function that tries a subset and returns a verdict on it. Each subset that's tried is one *trial*. Put this in src/main.stet, and run it with `stet run`:

```stet
import local/minimiser { Minimiser, NoSuchPosition, Verdict, minimise, minimise_with_needs }

// Stands in for applying these edits, building, and running a test.
fn try_edits(edits: [Text]) -> Verdict {
  if edits.has("use cache") and not edits.has("add cache") { return :unresolved }
  if edits.has("use cache") and edits.has("reuse keys") { :failed } else { :passed }
}

fn main() {
  edits: List<Text> = ["fix typo", "add cache", "rename", "use cache", "reuse keys", "tidy"]
  Console.print(minimise(edits, try_edits).join(", "))  // add cache, use cache, reuse keys
}
```

| Verdict | When to give it |
|-|-|
| `:failed` | The subset shows the failure that you're after. It becomes the *current set*, which the search goes on to narrow down. |
| `:passed` | The subset works. |
| `:unresolved` | The subset can't be judged, as when it doesn't build. This is counted, and otherwise treated as a pass. |

To show progress, stop early, or wait for each verdict in your own way, use a `Minimiser`, which goes one trial at a time:

```stet
fn narrow_down(take edits: List<Text>, max_trials: Int) -> List<Text> {
  var search = Minimiser.new(edits)
  while search.progress().trials < max_trials and search.proposal() is some(subset) {
    search.report(try_edits(subset))
    Log.line("{search.progress()}")  // Such as "5 of 6 left after 6 trials (2 unresolved)"
  }

  search.current()  // This is known to fail, even if the search hasn't finished.
}
```

`proposal()` stays the same until you report, and is none once the search has finished. For items that can't be copied, `proposal_positions()` and `current_positions()` give positions in the list, counted from 0. `stet doc local/minimiser` lists every call, and demo/main.stet is a larger example.

## Saying which changes need which
If one change doesn't build without another, or a header has to stay, say so, and no trial is spent on a subset that can't work. `minimise_with_needs` and `Minimiser.with_needs` take two lists, and you can leave out either. `needs` has pairs of positions, where the first change needs the second. `kept` has the positions that must be in every subset.

```stet
fn explain_failure() {
  changes: List<Text> = ["fix typo", "add cache", "rename", "use cache", "reuse keys", "tidy"]

  // "use cache" needs "add cache", and "fix typo" has to stay.
  left = minimise_with_needs(changes, try_edits, needs: [(3, 1)], kept: [0])
  Console.print(left.join(", "))  // Prints "fix typo, add cache, use cache, reuse keys"

  // A search that you drive can also say which of those to look at.
  var search = Minimiser.with_needs(changes, needs: [(3, 1)], kept: [0])
  while search.proposal() is some(subset) { search.report(try_edits(subset)) }
  Console.print(search.free().join(", "))  // Prints "use cache, reuse keys"

  // A position outside the list is refused before any trial.
  _ = Minimiser.with_needs(changes, kept: [6]) catch NoSuchPosition { position, .. } {
    Console.print("there's no change {position}")  // Prints "there's no change 6"
  }
}
```

A need may point either way in the list, and needs may form circles. Changes that need each other, directly or through others, form a *group*, and any other change is a group by itself. A group is *free* in a set if none of its changes is kept, and no other change in that set needs one of them. Look at `free()` first, since the rest of the result is only there because it's kept or needed.

## Trying your hunch first
The same two calls take a `hunch`, which has the positions that you suspect. Their order and repeats make no difference. The first proposal is then the hunch's *subset*: the suspects, the kept changes and all that those need.

```stet
fn follow_hunch() {
  changes: List<Text> = ["fix typo", "add cache", "rename", "use cache", "reuse keys", "tidy"]

  // The trouble is probably with the cache.
  var search = Minimiser.with_needs(changes, hunch: [1, 3, 4])
  if search.proposal() is some(suspects) { search.report(try_edits(suspects)) }
  Console.print("{search.progress()}")  // Prints "3 of 6 left after 1 trial"

  // A wrong hunch costs one trial at most, and the result is the same as without it.
  left = minimise_with_needs(changes, try_edits, hunch: [0, 2])
  Console.print(left.join(", "))  // Prints "add cache, use cache, reuse keys"
}
```

If that subset fails, the search stays inside it, though positions and the total in progress are still the full list's. Otherwise the hunch was *wrong*, and you get the same proposals as with no hunch. If one of those is the hunch's subset, you aren't asked again, and your first verdict stands. A hunch that's empty, or whose subset is the whole list, is the same as no hunch.

## Warnings
- **Try the full list with your judge first.** The search trusts that it fails. You also get the whole list back if the failure never shows, or if no subset can be judged. If your judge's own tools break, have it `fail`, and not answer `:unresolved`.
- **Verdicts should be repeatable,** since no subset is tried again.
- **Report once for each proposal.** A second report counts as the verdict on the next proposal, and a report after the end panics.
- **A smaller failing set may still exist,** such as one without two changes that can only go together.
- **Give all the needs that you know.** Needs and kept changes make the search split the list in other places, so giving only some may leave more than giving none.
- **If you don't give needs, list changes oldest first,** which is the opposite of `git log`. Narrowing 1,000 edits that alternate between two files down to one file's 500 takes about 2,500 trials in that order, and about 376,000 in the other. With their needs, it takes at most 23.
- **A hunch that fails may leave more than no hunch.** Say that of six changes, 0 fails by itself, and so do 1, 2 and 3 together. No hunch leaves just 0, but a hunch of 1, 2 and 3 leaves those three.
- **Equal items are separate changes,** so two subsets can look alike. If trials are costly, have your judge remember its answers.

## What it costs
A change is a *lone culprit* if a subset fails just when it has that change. A need is *missed* if you didn't give it, and a subset that breaks it passes or is unresolved. These limits are for a list of n changes in any order, and a hunch may add one to each.

| The failure | The most trials |
|-|-|
| A lone culprit, with no needs and nothing kept | 2⌈log₂ n⌉ + 1, which is 41 for a million |
| A lone culprit, with any needs and kept changes | 2⌈log₂ n⌉ + 3 |
| One culprit and one missed need, for n of two or more | 6⌈log₂ n⌉ |
| Anything else | n² |

Once a search has started, a trial's time goes with the current set and its needs, however long the full list is. With one culprit and a quick judge, 100,000 changes and 200,000 needs take about a tenth of a second.

Memory grows with the list, and not with the trials. Allow 400 bytes for each change and 40 for each need, on top of your items and a copy of them. That covers every case that has been measured, and most take far less.

## What's proved and what's only tested
A rule that's proved holds for every list and whatever your verdicts, in `minimise`, `minimise_with_needs` and a `Minimiser`, unless its row says otherwise.

| Rule | How it's checked |
|-|-|
| Each proposal, the current set and the result are your items in their original order, with no position repeated. They have the kept changes, and everything that their changes need. | This is proved. |
| You're never asked about the same positions twice. | This is proved. |
| The current set and the result are the full list, or a subset that you said fails. | This is proved. |
| Each proposal is a smaller part of the current set, and nothing smaller than that set has failed. | This is proved for a `Minimiser`. That the other two calls ask just what it would is only tested. |
| By the end, the result has been tried without each of its free groups, and none of those trials failed. With no needs and nothing kept, that's each single item. | This is proved, but finding the groups is only tested. |
| With a lone culprit, the result is that change, the kept ones and all that those need. | This is proved, but finding the groups is only tested. |
| `free()` has just the changes in the current set's free groups. | This is proved, but finding the groups is only tested. |
| A search keeps to the four limits on trials above. | This is proved, for the first three as long as the judge's own calls succeed. The first limit is only tested for `minimise_with_needs`, and for a culprit that has copies in the list. |
| The order and repeats of needs and kept positions, and changes that need themselves, don't affect the proposals. | The inner search is proved to start in the same state. That the calls make no other use of those lists is only tested. |
| A hunch's subset is the first proposal. | This is proved, but finding the groups is only tested. |
| Once a hunch has failed, you're never shown a change outside its subset. | This is proved. |
| The rest of that search keeps to the limits for a list of the subset's size. | This is proved for a `Minimiser`, and only tested for `minimise_with_needs`. |
| With repeatable verdicts, a wrong hunch gives the same result as no hunch, for at most one more trial. | This is proved of the inner search. That the calls set it up alike with and without a hunch, and that the usual proposals follow in order, are only tested. |
| A search is refused just when a position is outside the list, and before any trial. | This is proved. |
| A refusal names the first such position. | A `Minimiser` is proved to name one of them. The rest is only tested. |
| `progress()` counts the changes in the list and in the current set, your verdicts, and those that were unresolved. | This is proved. Its wording is only tested. |
| A search ends if your judge's calls do. | This is proved. |
| The search gets your judge's verdicts unchanged. Apart from a refusal, it fails just when the judge does, and asks nothing more. | This is proved for `minimise`. For `minimise_with_needs`, the rules are proved of what its search receives, and passing the judge's answers on is only tested. |
| The package never panics, unless you report after the end, which is checked on every call. | This is proved, apart from finding the groups and a count of 2^63 trials. So a caller can say `must only panic explicitly`, but not `must not panic`. |
| An unresolved trial steers the search as a pass does, and a list with no free group is finished from the start. | These are only tested. |
| With a few culprits or missed needs, the trials stay few, and a long chain doesn't go one change at a time. | These are only tested, as are the trials for changes that build on each other. |
| Time and memory are as given above. | Large searches are timed, and memory is tested to grow linearly. The bytes were measured by hand. |

The groups come from Stet's `graph` library, before any trial, and only if there are needs or kept changes. If it put unrelated changes in one group, a result, `free()` or a hunch's subset could have more than the rules say. It may panic on more than 2^30 changes or needs. That every group has a change, and comes after those that it needs, is checked on every call.

The search only handles positions, so its proofs hold for any type of item. The step from positions to items, the loops that call your judge, and the rule on panics are proved for Int, and tested for other types. The proofs also assume that your judge doesn't call `minimise` or `minimise_with_needs` itself. One that calls `minimise` is only tested.

To check all this, run `stet prove --thorough` and `stet test --thorough --scripts`, which also runs this page's examples. Read proofs/README.md before you change a proof.
