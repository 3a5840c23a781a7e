# Notes

## Open questions about the spec
None.

## Rules that must always hold
1. Every subset that I'm shown is made of my own items, in their original order, with none repeated.
2. I'm never shown a subset, or given a current set, that lacks a kept change or something that one
   of its changes needs.
3. Whenever I stop, the current set is the full list or a subset that I said fails.
4. When the search ends, I've tried the result without each of its free groups, and none of those
   trials failed. With no needs and nothing kept, that's each single item.
5. I'm never asked about the same subset twice.
6. A list of n changes takes at most n² trials, whatever I answer.
7. If a subset fails just when it has one particular change, the result is that change, the kept
   ones and all that those need. That takes at most 2⌈log₂ n⌉ + 3 trials, whatever the needs and the
   list's order, and at most 2⌈log₂ n⌉ + 1 with no needs and nothing kept.
8. The package never loses my trials by panicking, unless I report after the end.

Changes that need each other, directly or through others, form a *group*, and any other change is a
group by itself. A group is *free* in a set if none of its changes is kept, and no other change in
that set needs one of them.

## Other rules
- The full list is taken on trust, and never proposed.
- A whole search returns only the items.
- A verdict is about the proposal that's waiting.
- Equal items are separate changes, told apart by position.
- A newest-first list may cost more, unless I give its needs.
- A position outside the list, which includes a negative one, is refused before any trial. If there
  are several, the failure names the first, looking at the needs before the kept positions.
- A repeated need, or a change that needs itself, makes no difference to what's proposed.
- If nothing is kept, the empty subset is proposed like any other. If it fails, the result is empty.
- A list with no free group, such as an empty one, is finished from the start.
- Progress counts changes and not groups, and only my verdicts count as trials.
- With one culprit and a quick judge, 100,000 changes and 200,000 needs take under ten seconds,
  however long the chains.
