# Notes

## Open questions about the spec
None.

## Rules that must always hold
1. Every proposal that I'm given, and every sample that's kept, lies within my priors, and has a whole number for each whole-number parameter.
2. A sample has the values that I was given with its id, and the distance that I reported for it, which is within its generation's tolerance.
3. The tolerance starts at `initial_tolerance`, and never rises from one generation to the next.
4. Each finished generation has exactly as many samples as I asked for. They're its first close proposals in the order that they were handed out, so a fast simulation gains no advantage.
5. I'm never asked for more simulations than my budget, and when it runs out I get the last complete generation.
6. The weights undo the bias of the search, so the samples and intervals describe the posterior at that tolerance.
7. If I report whatever is pending and cancel the rest, the fit never stalls.
8. The reason for stopping is true, and only loosening a limit can change an outcome once it's given.
9. I can take my simulator's noise from the generator that I gave the fit, or from one that I seed from it, and it's unrelated to the proposals.
10. A restored or loosened fit keeps all of these rules, and never loses or changes a finished generation. Saving and restoring, however often and whenever I do it, changes nothing that the fit does. A save from an earlier version restores too, even with a range that a new fit would refuse, and only the generations that begin afterward may differ from what that version would have given.
11. If I simulate one proposal at a time, then loosening the budget, the limit on generations or the acceptance rate ends in exactly the generations and outcome that I'd have had with those limits from the start.
12. Bytes that are cut short, damaged, added to or not a saved fit are refused with a readable error. No bytes cause a panic.
13. With default options, a part of the posterior that's worth about 20 samples at every tolerance is very rarely lost, however broad or distant it is. That comes before saving simulations.
14. Ordinary fits stay affordable. Those in tests/costs.tests take at most 138,000 proposals for one parameter with normal noise, 66,000 for a straight ridge and 1,070,000 for eight parameters.

## Other rules
- A distance that equals the tolerance is kept, and a prior includes both its ends.
- A range that breaks both limits on whole numbers is refused for holding too many.
- A budget smaller than `size` is refused, since no generation could finish. Neither has an upper limit, and memory is only taken as proposals are made.
- A NaN or negative distance, an unknown id and a second report of one proposal are all refused. A first report that comes after its generation has filled is accepted and dropped.
- Once enough close distances are in to fill a generation, nothing more is proposed until the earlier proposals have been reported.
- If ties make the quantile equal to the current tolerance, the next tolerance is the next kept distance down. If there's none, it's the next float down, so a fit that can't improve runs until its budget or `min_acceptance_rate` stops it.
- If several reasons to stop apply, the first of these is given: the target, the limit on generations, the budget, the acceptance rate.
- Even one outlying sample widens the region that's searched, so a generation's cost can jump when a rare part turns up, and fall when it dies out.
- If `size` is no more than the number of parameters that aren't fixed, every generation is drawn from the priors.
- A generation that begins because I loosened a limit gets its tolerance at once, even if the budget has run out.
