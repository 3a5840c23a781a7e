# Finding your way through the proofs
Each .stet file here is a part of the module that its `part of` line names. They hold the reasons, and the promises themselves are in minimiser.stet and proved.stet. `stet prove` writes found/.

## The searches
A `Minimiser` and `minimise_with_needs` run a `HunchSearch`, which tries any hunch and then hands over to an `AnySearch`. That's a `PlainSearch` if there are no needs and nothing is kept, and otherwise a `GroupSearch`. `minimise` runs a `PlainSearch` directly. Those last two searches each prove their own limits on trials, and `HunchSearch.exact_trials` adds the hunch's one.

## The limits on trials
| Limit | `PlainSearch` | `GroupSearch` |
|-|-|-|
| Any verdicts | `most_trials`, in ../sweep.stet | group_trials.stet |
| A lone culprit | plain_lone_culprit.stet | group_course.stet, group_culprit.stet and group_budget.stet |
| One culprit with one missed need | plain_missed_need.stet | The same three |

The first row stands alone. It counts the chunks that could still be offered, which starts at n² or less, and falls with each trial.

The other rows show that a search is *on course*: for each explanation that fits the verdicts so far, the trials taken and those still to come are within the limit. A search starts on course (`search_starts_on_course`), and stays so after a trial (`trial_stays_on_course`) or a chunk that it skips (`skip_stays_on_course`). That gives the limit (`course_limits_trials`). The plain search has these steps twice, ending in `_for_culprits` and `_for_causes`, though its start needs no lemma for a lone culprit.

For the search of groups, read the three files in this order:
1. group_course.stet has those four steps. It turns verdicts on positions into facts about which chunks of groups have to stay.
2. group_culprit.stet follows the sweeps, and shows that each chunk keeps `is_closing_in` true.
3. group_budget.stet has the arithmetic for the trials of one sweep.

One argument covers both limits there, because a lone culprit is a `Cause` whose missed need is from a change to itself. A sweep of groups pays separately for each group that stays, so only the budget differs, and `trials_to_close_in` chooses it. A lone culprit pays for one such group. A missed need pays for two, and for a second sweep. The plain search's two proofs each describe the shape of a whole sweep instead, which has two chunks for a lone culprit and four with a missed need.

## The rest
| File | What it shows |
|-|-|
| tried.stet | The plain search's memory of chunks keeps it from proposing a subset twice. |
| group_search.stet | So does that of the search of groups, and by the end it has tried each free group. |
| groups.stet | Facts about groups hold for their changes. |
| positions.stet | A set that's inside another is no longer than it. |
| any_search.stet | The order and repeats of needs and kept positions make no difference. |

## After you change a proof
A proof can pass here and fail in a project that adds the package, so run both scripts in ../slow, from the project's top.

`stet prove` notes that it hasn't proved the steps in whole_search.stet, "since this program doesn't build their code". That's about the demo, which doesn't call them. They're proved through proved.stet, in the same run.
