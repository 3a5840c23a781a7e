# Notes

## Open questions about the spec
None.

## Rules that must always hold
1. Every subset that I'm shown is made of my own items, in their original order, with none repeated.
2. I'm never shown a subset, or given a current set, that lacks a kept change or something that one
   of its changes needs.
3. Whenever I stop, the current set is the full list or a subset that I said fails.
4. When the search ends, I've tried the result without each of its free groups, and none of those
   trials failed. With no needs and nothing kept, that's each single item.
5. I'm never asked about the same subset twice.
6. A list of n changes takes at most n² trials, whatever I answer. A hunch may add one.
7. If a subset fails just when it has one particular change, the result is that change, the kept
   ones and all that those need. That takes at most 2⌈log₂ n⌉ + 3 trials, whatever the needs and the
   list's order, and at most 2⌈log₂ n⌉ + 1 with no needs and nothing kept. A hunch may add one
   to each.
8. The package never loses my trials by panicking, unless I report after the end.
9. Once my hunch has failed, I'm never shown a change outside that subset. The rest of the search
   keeps to rules 6, 7 and 11 for a list of that size.
10. If my verdicts are repeatable, a wrong hunch gives the same result as no hunch, and costs at
    most one more trial.
11. One culprit with one missed need takes at most 6⌈log₂ n⌉ trials, for n of two or more, whatever
    the given needs, the kept changes and the list's order. A hunch may add one.
12. The same needs and kept changes give the same proposals, whatever their order and repeats.

Changes that need each other, directly or through others, form a *group*, and any other change is a
group by itself. A group is *free* in a set if none of its changes is kept, and no other change in
that set needs one of them. A *hunch* is the positions that I suspect. It has *failed* if I said that
its subset fails, and it's *wrong* if that passed or was unresolved. A need is *missed* if I didn't
give it, and a subset that breaks it passes or is unresolved.

## Other rules
- The full list is taken on trust, and never proposed.
- A whole search returns only the items.
- A verdict is about the proposal that's waiting.
- Equal items are separate changes, told apart by position.
- A newest-first list may cost more, unless I give its needs.
- A position outside the list, which includes a negative one, is refused before any trial. If there
  are several, the failure names the first as I gave them, looking at the needs, then the kept
  positions, and then the hunch.
- A change that needs itself makes no difference to what's proposed.
- Giving only some needs may leave more than giving none.
- With several missed needs or culprits, a long chain that can go doesn't go one change at a time.
- More than 2^30 changes or needs may panic, before any trial.
- With a hunch, the first proposal is the suspects, the kept changes and all that those need. The
  suspects' order and any repeats make no difference.
- A hunch that names no suspects, or whose subset is the whole list, is the same as no hunch.
- After a wrong hunch, the proposals are those with no hunch, in the same order, apart from the
  hunch's own subset. That isn't proposed again, and my first verdict stands for it.
- The hunch's trial counts once in progress. The total and all positions are still the full list's.
- If nothing is kept, the empty subset is proposed like any other. If it fails, the result is empty.
- A list with no free group, such as an empty one, is finished from the start.
- Progress counts changes and not groups, and only my verdicts count as trials.
- With one culprit and a quick judge, 100,000 changes and 200,000 needs take under ten seconds,
  however long the chains, and even if one need is missed.
- A trial's time goes with the current set and its needs, and not with the full list. With a quick
  judge, a million changes, one kept and a hunch of 1,000 that all have to stay take under a second.
