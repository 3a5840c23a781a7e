# Notes

## Open questions about the spec
None.

## Rules that must always hold
These are in a user's words, which README.md defines.

1. Every subset that I'm shown, and the current set, is made of my own items, in their original
   order, with none repeated. It has the kept changes, and everything that its changes need.
2. Whenever I stop, the current set is the full list or a subset that I said fails.
3. When the search ends, I've tried the result without each of its free groups, and none of those
   trials failed. With no needs and nothing kept, that's each single item.
4. I'm never asked about the same subset twice.
5. A list of n changes keeps to these limits on trials, whatever the needs, the kept changes and the
   list's order. A hunch may add one to each.
   - Whatever I answer, it takes at most n².
   - A lone culprit takes at most 2⌈log₂ n⌉ + 3, or 2⌈log₂ n⌉ + 1 with no needs and nothing kept.
   - One culprit with one missed need takes at most 6⌈log₂ n⌉, for n of two or more.
6. With a lone culprit, the result is that change, the kept ones and all that those need.
7. Once my hunch has failed, I'm never shown a change outside its subset, and the rest of the search
   keeps to rule 5 for a list of that size.
8. If my verdicts are repeatable, a wrong hunch gives the same result as no hunch, and costs at most
   one more trial.
9. The same needs and kept changes give the same proposals, whatever their order and repeats, and
   with or without changes that need themselves.
10. The package never loses my trials by panicking, unless I report after the end.

## Other rules
- If several positions are outside the list, the refusal names the first as I gave them, looking at
  the needs, then the kept positions, and then the hunch. A negative position is outside the list.
- If nothing is kept, the empty subset is proposed like any other. If it fails, the result is empty.
- With one culprit and a quick judge, 100,000 changes and 200,000 needs take under ten seconds,
  however long the chains, and even if one need is missed.
- With a quick judge, a million changes, one kept and a hunch of 1,000 that all have to stay take
  under a second.
