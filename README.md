# minimiser
Somewhere in a long list of changes are the few that cause a failure. This package finds them by delta debugging. It proposes subsets of your list, in the original order, and takes your verdict on each, until it has a failing set from which no single item can be dropped.

Add it to a project with `stet add PATH/TO/THIS/FOLDER local/minimiser`. Then give it a list that you've seen fail, and a function that tries a subset:

```stet
import local/minimiser { Minimiser, Verdict, minimise }

// Stands in for applying these edits, building, and running a test.
fn try_edits(edits: [Text]) -> Verdict {
  if edits.has("use cache") and not edits.has("add cache") { return :unresolved }
  if edits.has("use cache") and edits.has("reuse keys") { :failed } else { :passed }
}

fn main() {
  edits: List<Text> = ["fix typo", "add cache", "rename", "use cache", "reuse keys", "tidy"]
  Console.print(minimise(edits, try_edits).join(", "))  // add cache, use cache, reuse keys
}
```

| Verdict | Give it when the subset |
|-|-|
| `:failed` | shows the failure that you're after. It becomes the current set. |
| `:passed` | works. |
| `:unresolved` | can't be judged, as when it doesn't build, or breaks in some other way. It's counted, and otherwise treated as a pass. |

To show progress, stop early, or wait for each verdict in your own way, drive a `Minimiser`:

```stet
fn narrow_down(take edits: List<Text>, max_trials: Int) -> List<Text> {
  var search = Minimiser.new(edits)
  while search.progress().trials < max_trials and search.proposal() is some(subset) {
    search.report(try_edits(subset))
    Log.line("{search.progress()}")  // Such as "5 of 6 left after 6 trials (2 unresolved)"
  }

  search.current()  // This is known to fail, even if the search hasn't finished.
}
```

| Call | What it does |
|-|-|
| `Minimiser.new(items)` | Starts a search. It trusts that the full list fails, and never proposes it. |
| `proposal()` | Returns the subset to try, or none at the end. It stays the same until you report. |
| `report(verdict)` | Takes the verdict on that subset, and moves on. Call it once for each proposal, since a second call counts as the verdict on the next one. It panics if the search has finished. |
| `current()` | Returns the smallest set that has failed so far. |
| `is_finished()` | Says whether the search has ended. |
| `progress()` | Returns `total`, `remaining`, `trials` and `unresolved`, and prints as one line. |
| `proposal_positions()`, `current_positions()` | Return the same subsets as indexes into `items`, for items that can't be copied or are too large to. |

demo/main.stet is a whole program, which finds the 3 records in 1,000 that crash an importer, in 53 trials.

## What to expect
It tries dropping halves, then quarters, and so on down to single items, from the back of the list to the front. A lone culprit among n items takes at most 2⌈log₂ n⌉ + 1 trials, if every subset can be judged. That's 41 for a million. The worst case is quadratic. Each trial copies its subset, and the search's own memory grows only with n, since it remembers verdicts as ranges and not as subsets.

If changes build on each other, list them oldest first, which is the opposite of `git log`. Take 1,000 edits that alternate between two files, where each only applies on top of its file's earlier ones. Narrowing them down to one file's 500 takes about 2,500 trials in that order, and about 376,000 in the other.

Dropping any one item of the result gave a pass, or couldn't be judged. A smaller failing set may still exist, such as one without two items that can only go together. Verdicts should be repeatable, since no subset is tried again.

Getting the whole list back doesn't show that every item is to blame. That also happens if no subset could be judged, or if the failure never showed at all. So try the full list with your judge first, and have the judge `fail` if its own tools break, instead of answering `:unresolved`.

## What's proved
For a `Minimiser`, whatever verdicts it's given:
- Each proposal, and the current set, is made of the list's items in their original order, with no position repeated.
- Each proposal is the current set without one or more of its items, so it's never the full list.
- The current set is always the full list or a subset that was reported to fail, and nothing smaller has been reported to fail.
- When it has finished, dropping each single item of the current set has been proposed, and was reported to pass or to be unresolved.
- No set of positions is proposed again after its verdict.
- A list of n items takes at most n² trials.
- If a subset is reported to fail just when it has one particular item, the search takes at most 2⌈log₂ n⌉ + 1 trials, and ends with that item alone.
- `report` never loops forever, and no call panics, unless you report after the end.
- In `progress()`, `total` and `remaining` are the sizes of the list and of the current set, `trials` counts the verdicts, and `unresolved` counts those that were `:unresolved`.

For `minimise`, whatever its judge answers:
- The result, and each subset that the judge is shown, is made of the list's items in their original order.
- The result is the full list or a subset that the judge said fails. The judge has been asked about the result without each single item, and said that none of those fail.
- The judge is never asked about the same set of positions twice. So if the items all differ, it never sees the same subset twice.
- The judge is called at most n² times, and the call ends if the judge's calls do.
- If the judge fails a subset just when it has one particular item, the result is that item alone, after at most 2⌈log₂ n⌉ + 1 calls.
- It fails only if the judge does, and then asks nothing more. It panics only if the judge does.

For `minimise`, with any repeatable judge that only looks at the subset:
- If the full list fails, so does the result.
- The result doesn't fail without any one of its items.

### Where the proofs stop
- The search only handles positions, so its proofs hold for any type of item. The step from positions to items is proved for Int and, apart from `minimise`, for Text. `minimise`'s own loop, and that nothing panics, are proved for Int.
- Equal items count as different changes, so a list with duplicates can be shown subsets that look alike. If those trials are costly, have your judge remember its answers. If the list has copies of a lone culprit, the limit on its trials is tested but not proved.
- The claims about what a judge is asked assume that it doesn't call `minimise` itself. One that does is only tested.
- Nothing checks that the full list fails, that your verdicts are repeatable, or that you tried the subset that you report on.
- The limits count trials. Nothing is proved about time or memory.
- The count of trials would panic at 2^63. No search gets there, but the package can't be called from code that says `must not panic`. `must only panic explicitly` works.

`stet prove` notes that it hasn't proved the steps inside `minimise`, "since this program doesn't build their code". That's about the demo, which doesn't call it. They're proved through proved.stet, in the same run.

### What's only tested or checked
- The progress line's wording, that an unresolved trial steers the search as a pass does, that the search remembers at most 3n ranges, and the trial counts for several culprits or for changes that build on each other are only tested.
- test/readme.sh adds the package to a new project, and runs this page's examples there. test/importer.sh proves, builds and runs a program that has other item types and judges, and a list of a million items. `stet test --scripts` runs both.
- The rule against reporting after the end is checked on every call.
