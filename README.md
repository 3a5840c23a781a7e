# minimiser
Somewhere in a long list of changes are the few that cause a failure. This package finds them by delta debugging. It proposes subsets of your list, in the original order, and takes your verdict on each, until it has a failing set from which no single item can be dropped.

Add it to a project with `stet add PATH/TO/THIS/FOLDER local/minimiser`. Then give it a list that you've seen fail, and a function that tries a subset:

```stet
import local/minimiser { Minimiser, NoSuchPosition, Verdict, minimise, minimise_with_needs }

// Stands in for applying these edits, building, and running a test.
fn try_edits(edits: [Text]) -> Verdict {
  if edits.has("use cache") and not edits.has("add cache") { return :unresolved }
  if edits.has("use cache") and edits.has("reuse keys") { :failed } else { :passed }
}

fn main() {
  edits: List<Text> = ["fix typo", "add cache", "rename", "use cache", "reuse keys", "tidy"]
  Console.print(minimise(edits, try_edits).join(", "))  // add cache, use cache, reuse keys
}
```

| Verdict | Give it when the subset |
|-|-|
| `:failed` | shows the failure that you're after. It becomes the current set. |
| `:passed` | works. |
| `:unresolved` | can't be judged, as when it doesn't build, or breaks in some other way. It's counted, and otherwise treated as a pass. |

To show progress, stop early, or wait for each verdict in your own way, drive a `Minimiser`:

```stet
fn narrow_down(take edits: List<Text>, max_trials: Int) -> List<Text> {
  var search = Minimiser.new(edits)
  while search.progress().trials < max_trials and search.proposal() is some(subset) {
    search.report(try_edits(subset))
    Log.line("{search.progress()}")  // Such as "5 of 6 left after 6 trials (2 unresolved)"
  }

  search.current()  // This is known to fail, even if the search hasn't finished.
}
```

| Call | What it does |
|-|-|
| `Minimiser.new(items)` | Starts a search. It trusts that the full list fails, and never proposes it. |
| `Minimiser.with_needs(items, needs, kept, hunch)` | Starts one that knows which changes need which, or that tries your hunch first. See below. |
| `proposal()` | Returns the subset to try, or none at the end. It stays the same until you report. |
| `report(verdict)` | Takes the verdict on that subset, and moves on. Call it once for each proposal, since a second call counts as the verdict on the next one. It panics if the search has finished. |
| `current()` | Returns the smallest set that has failed so far. |
| `free()` | Returns the changes in the current set's free groups. With no needs and nothing kept, that's all of them. |
| `is_finished()` | Says whether the search has ended. |
| `progress()` | Returns `total`, `remaining`, `trials` and `unresolved`, and prints as one line. |
| `proposal_positions()`, `current_positions()`, `free_positions()` | Return the same subsets as indexes into `items`, for items that can't be copied or are too large to. |

demo/main.stet is a whole program, which finds the 3 records in 1,000 that crash an importer, in 53 trials.

## Saying which changes need which
If you know that one change doesn't build without another, or that a header has to stay, say so, and no trial is spent on a subset that can't work. `minimise_with_needs` and `Minimiser.with_needs` take these two lists, and you can leave out either:
- `needs` has pairs of positions, counted from 0, where the first change needs the second. Either may come first in the list, and needs may form circles. A change that needs itself makes no difference.
- `kept` has the positions of changes that must be in every subset.

The order of either list, and any repeats in it, make no difference to what's proposed.

```stet
fn explain_failure() {
  changes: List<Text> = ["fix typo", "add cache", "rename", "use cache", "reuse keys", "tidy"]

  // "use cache" needs "add cache", and "fix typo" has to stay.
  left = minimise_with_needs(changes, try_edits, needs: [(3, 1)], kept: [0])
  Console.print(left.join(", "))  // Prints "fix typo, add cache, use cache, reuse keys"

  // A search that you drive can also say which of those to look at.
  var search = Minimiser.with_needs(changes, needs: [(3, 1)], kept: [0])
  while search.proposal() is some(subset) { search.report(try_edits(subset)) }
  Console.print(search.free().join(", "))  // Prints "use cache, reuse keys"

  // A position outside the list is refused before any trial.
  _ = Minimiser.with_needs(changes, kept: [6]) catch NoSuchPosition { position, .. } {
    Console.print("there's no change {position}")  // Prints "there's no change 6"
  }
}
```

Every proposal, and the current set, has the kept changes and everything that its changes need, in the original order. Changes that need each other, directly or through others, form a *group*, and any other change is a group by itself. A group is *free* in a set if none of its changes is kept, and no other change in that set needs one of them. The search ends once it has tried dropping each single free group of the current set, with no failure. The rest of the result is only there because it's kept or needed, so look at `free()` first. Progress still counts changes, and not groups.

- **Trials.** A lone culprit among n changes takes at most 2⌈log₂ n⌉ + 3, whatever the needs and the list's order. The result is that change, the kept ones and all that those need. If you've missed one need, so that a subset that breaks it passes or is unresolved, one culprit takes at most 6⌈log₂ n⌉, for n of two or more. No search takes more than n². A hunch may add one to each.
- **Time.** Starting goes through all the changes and sorts the needs. After that, each trial only goes through the current set and its needs, however long the full list is. With one culprit and a quick judge, 100,000 changes and 200,000 needs take about a tenth of a second.
- **Memory.** It grows with the changes and the needs, and not with the trials. On top of a plain search's, allow 120 bytes for each change if there's one culprit, or 250 if there are several. Add 16 for each need (40 while it starts), and 250 for each free group of the result. Culprits at the end of the list cost the most. With a million changes and the culprit last, a whole program peaked at 24 MB, and at 109 MB with one change kept. It took 154 MB with 20 culprits there, and about 180 MB with one culprit and two million needs.
- **Give all the needs that you know.** This search splits the list in other places than the plain one does. So changes that only work together, and that it hasn't been told about, may be left in a result where the plain search happened to drop them.

## Trying your hunch first
If you have an idea of where the trouble is, give the same two calls a `hunch`, with or without needs. It has the positions that you suspect, counted from 0, and their order and any repeats make no difference. The first proposal is then the suspects, the kept changes and all that those need, in the original order.

```stet
fn follow_hunch() {
  changes: List<Text> = ["fix typo", "add cache", "rename", "use cache", "reuse keys", "tidy"]

  // The trouble is probably with the cache.
  var search = Minimiser.with_needs(changes, hunch: [1, 3, 4])
  if search.proposal() is some(suspects) { search.report(try_edits(suspects)) }
  Console.print("{search.progress()}")  // Prints "3 of 6 left after 1 trial"

  // A wrong hunch costs one trial at most, and the result is the same as without it.
  left = minimise_with_needs(changes, try_edits, hunch: [0, 2])
  Console.print(left.join(", "))  // Prints "add cache, use cache, reuse keys"
}
```

- **If that trial fails,** it becomes the current set, and you're never shown a change outside it. The rest of the search keeps to the limits on trials for a list of that size. So one culprit among 8 suspects takes at most 8 trials in all, with no needs and nothing kept, however long the list is.
- **If it passes or is unresolved,** the hunch was *wrong*, and you get the same proposals as with no hunch, in the same order. If one of those is the hunch's own subset, you aren't asked again, and your first verdict stands.
- **If you name no suspects,** or their subset is the whole list, it's as if you gave no hunch.

**A hunch that fails may leave more than no hunch,** since a smaller cause outside it is never found. Say that 0 fails by itself, and so do 1, 2 and 3 together. Of six changes, no hunch leaves just 0, but a hunch of 1, 2 and 3 leaves those three.

That trial counts in progress like any other, and may add one to each limit on trials. Progress still gives the full list's size, and positions are still those in the full list. A suspect outside the list is refused with `NoSuchPosition`, looking at the needs and the kept positions first.

## What to expect
With no needs, nothing kept and no hunch, it tries dropping halves, then quarters, and so on down to single items, from the back of the list to the front. A lone culprit among n items takes at most 2⌈log₂ n⌉ + 1 trials, if every subset can be judged. That's 41 for a million. The worst case is quadratic. Each trial copies its subset, and the search's own memory grows only with n, since it remembers verdicts as ranges and not as subsets.

If changes build on each other, give their needs, or else list them oldest first, which is the opposite of `git log`. Take 1,000 edits that alternate between two files, where each only applies on top of its file's earlier ones. Narrowing them down to one file's 500 takes about 2,500 trials in that order, and about 376,000 in the other. With their needs, it takes at most 23 in either.

Dropping any one free group of the result gave a pass, or couldn't be judged. A smaller failing set may still exist, such as one without two items that can only go together. Verdicts should be repeatable, since no subset is tried again.

Getting the whole list back doesn't show that every item is to blame. That also happens if no subset could be judged, or if the failure never showed at all. So try the full list with your judge first, and have the judge `fail` if its own tools break, instead of answering `:unresolved`.

## What's proved
These rules are proved for a `Minimiser` and for a whole search, whatever the needs, the hunch and your verdicts. "Where the proofs stop", below, has the gaps that they share.
- Each proposal, and the result, is made of your items in their original order, with no position repeated. It has the kept changes, and everything that its changes need.
- You're never asked about the same set of positions twice.
- The result is the full list, or a subset that you said fails.
- By the end, you've been asked about the result without each one of its free groups, and said that none of those fail. With no needs and nothing kept, that's each single item.
- A list of n items takes at most n² trials, or one more with a hunch.
- If a subset fails just when it has one particular item, the result is that item, the kept ones and all that those need. That takes at most 2⌈log₂ n⌉ + 3 trials, or one more with a hunch.
- If a subset fails just when it has one particular item and doesn't break one need that you missed, a list of two or more takes at most 6⌈log₂ n⌉ trials, or one more with a hunch.
- The same needs and kept changes give the same proposals, whatever their order and repeats, and with or without changes that need themselves.
- With a hunch, the first proposal is the suspects, the kept changes and all that those need, unless there are no suspects or that's the whole list.
- Once a hunch has failed, you're never shown a change outside its subset.
- If your verdicts are repeatable, a wrong hunch gives the same result as no hunch, and costs at most one more trial.
- A search is refused just when a position is outside the list, and before any trial.
- Once a search has started, the package never panics, unless you report after the end. `minimise` and `Minimiser.new` don't panic while starting either.

For a `Minimiser`, these are proved too:
- Whenever you stop, the current set keeps the rules above on order, needs and a failed hunch. It's the full list or a subset that you said fails, and nothing smaller has failed.
- Each proposal is the current set without one or more of its items, so it's never the full list.
- With no needs and nothing kept, a lone culprit takes at most 2⌈log₂ n⌉ + 1 trials, or one more with a hunch.
- After a hunch that fails, the rest of the search keeps to the limits for a list of that subset's size.
- `free()` has just the changes in the current set's free groups.
- In `progress()`, `total` and `remaining` are the sizes of the list and of the current set, `trials` counts the verdicts, and `unresolved` counts those that were `:unresolved`.
- A refusal names a position that you gave, and that's outside the list.
- `report` never loops forever.

For a whole search, these are proved too:
- It ends if the judge's calls do. Apart from a refusal, it fails just when the judge does.
- `minimise` finds a lone culprit in at most 2⌈log₂ n⌉ + 1 trials, and asks nothing more once the judge has failed.
- If `minimise` is given a list that fails, and a repeatable judge that only looks at the subset, the result fails too, and doesn't without any one of its items.

### Where the proofs stop
- Finding the groups is only tested. The proofs would allow unrelated changes to be put in one group, and then a result, `free()` or a hunch's subset could have more than the rules say. This doesn't affect `minimise`, or a `Minimiser` with no needs and nothing kept.
- The groups come from Stet's `graph` library, before any trial. It may panic on more than 2^30 changes or needs, and isn't proved never to panic otherwise. That every group has a change, and comes after all those that it needs, is checked on every call.
- For `minimise_with_needs`, the rules are proved of the verdicts that its search receives. That your judge's verdicts and failures get there unchanged is only tested. For `minimise`, that's proved too.
- The rule about a wrong hunch is proved of the inner search that `Minimiser` and `minimise_with_needs` share. That they set it up in the same way with a hunch as without one is only tested.
- The rule about order and repeats is proved of that inner search too, which starts in the same state either way. That the two calls make no other use of those lists is only tested.
- The search only handles positions, so its proofs hold for any type of item. The step from positions to items is proved for Int and, apart from a whole search and `free()`, for Text. A whole search's own loop, and that nothing panics, are proved for Int.
- Equal items count as different changes, so a list with duplicates can be shown subsets that look alike. If those trials are costly, have your judge remember its answers. If the list has copies of a lone culprit, the limit on its trials is tested but not proved.
- The claims about what a judge is asked assume that it doesn't run a whole search itself. One that calls `minimise` is only tested.
- Nothing checks that the full list fails, that your verdicts are repeatable, or that you tried the subset that you report on.
- The limits count trials. Nothing is proved about time or memory.
- The count of trials would panic at 2^63. No search gets there, but the package can't be called from code that says `must not panic`. `must only panic explicitly` works.

`stet prove` notes that it hasn't proved the steps inside `minimise` and `minimise_with_needs`, "since this program doesn't build their code". That's about the demo, which doesn't call them. They're proved through proved.stet, in the same run.

### What's only tested or checked
- The progress line's wording, that an unresolved trial steers the search as a pass does, that the search remembers at most 3n ranges, and the trial counts for several culprits or for changes that build on each other are only tested.
- With needs, these are only tested: that a list with no free group is finished from the start, that a long chain goes in few trials with several culprits or missed needs, that memory stays linear, and which position a whole search names when it refuses one.
- With a hunch, these are only tested: that the proposals after a wrong one are the usual ones in the usual order, which position is named if several are outside the list, and that a whole search keeps to the lower limits after one that fails.
- That `minimise_with_needs` asks just what a `Minimiser` would is only tested. So is its limit of 2⌈log₂ n⌉ + 1 with no needs and nothing kept.
- test/readme.sh adds the package to a new project, and runs this page's examples there. test/importer.sh proves, builds and runs a program that has other item types and judges, a list of a million items, and one of 100,000 with 200,000 needs, which it times. It runs both sizes with hunches too. test/timed.sh times a missed need among 100,000 changes, and small trials in a list of a million. `stet test --scripts` runs all three.
- slow/prove_deps.sh proves all of the package's claims again in a project that adds it. It takes over a minute, so run it by hand after changing a proof.
- The rule against reporting after the end is checked on every call.
