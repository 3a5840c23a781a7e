# Notes

## Open questions about the spec
- **Should the full list be tried first?** The spec says "given a full list that fails", so it's
  taken on trust and never proposed, which saves the largest trial. If it doesn't fail, and no
  subset does either, the search ends with the full list, after about 2n trials and with no warning.
- **Should `minimise` say when subsets couldn't be judged?** It only returns the items, so a judge
  that's always `:unresolved` gets the same answer as a list whose items are all needed. A
  `Minimiser` has the count in `progress()`. The alternative is to return that count too.
- **Should `report` name the proposal that it's about?** It takes just a verdict, so a caller that
  reports twice judges a subset that it never saw, which can then become the current set. The
  alternative is a token that each proposal hands out and `report` uses up.
- **Are two equal items the same change?** Items may be of any type, so they're never compared. A
  subset is a set of positions, and a list with duplicates can give two proposals that look alike.
  At the extreme, 1,000 equal items of which 500 are needed take 1,000 trials, and only 13 differ.
  The alternative is a second entry point that compares items, and stores the subsets it has tried.
- **Should a list that's newest first be as cheap as one that's oldest first?** The search drops
  from the back, so changes that build on each other can reach the spec's quadratic worst case when
  they're newest first. README.md has an example, and tells users which order to give. Repeating the
  sweep of single items in alternate directions should suit both, and would need new proofs.

## Rules that must always hold
1. Every subset that I'm shown is made of my own items, in their original order, with none repeated.
2. Whenever I stop, the current set is the full list or a subset that I said fails.
3. When the search ends, I've tried dropping each single item of the result, and none of those
   trials failed.
4. I'm never asked about the same subset twice.
5. The search ends after at most quadratically many trials, whatever I answer.
6. A lone culprit takes logarithmically many trials, if I can judge each subset.
7. The package never loses my trials by panicking, unless I report after the end.

## Other rules
- The empty subset is proposed like any other. If it fails, the result is empty.
- An empty list is finished from the start.
