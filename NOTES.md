# Notes

## Open questions about the spec
- **How does the user give "random numbers"?** Taken as a generator, handed over once when the fit starts. If numbers came with each proposal, the samples would depend on how many simulations ran at once. The fit gets a copy, so two fits from one generator are the same. Advancing the caller's would prevent that, but would change every call of `Fit.new`.
- **What does the budget count?** Taken as proposals handed out, since each costs the user a simulation. That includes those that were still running when their generation filled.
- **What if the budget ends before any generation is complete?** The outcome has its reason and no generation. A part of one is never returned.
- **Should a fit stop once the rest of its budget can't fill a generation?** It goes on until all of it is spent, so up to `size - 1` simulations can't change the result. Stopping early would save them, but `:budget_exhausted` would then come with some budget left.
- **Should the search adapt to each mode?** One size of step serves the whole population. So modes that are far apart are kept, but at a small tolerance they cost nearly as much as drawing from the priors. Steps that are sized by each parent's neighbors would be cheaper there, and are a larger design.

## Rules that must always hold
1. Every proposal that I'm given, and every sample that's kept, lies within my priors.
2. Every kept sample's distance is within its generation's tolerance.
3. The tolerance starts at `initial_tolerance`, and never rises from one generation to the next.
4. Each finished generation has exactly as many samples as I asked for.
5. A generation's samples are the first close proposals in the order that they were handed out, so a fast simulation gains no advantage.
6. I'm never asked for more simulations than my budget, and when it runs out I get the last complete generation.
7. The weights undo the bias of the search, so the samples and intervals describe the posterior at that tolerance.
8. A sample has the values that I was given with its id, and the distance that I reported for it.
9. If I report whatever is pending and cancel the rest, the fit never stalls.
10. The reason for stopping is true, and an outcome never changes once it's given.
11. I can take my simulator's noise from the generator that I gave the fit, or from one that I seed from it, and it's unrelated to the proposals.

## Other rules
- A distance that equals the tolerance is kept, and a prior includes both its ends. Equal ends fix a parameter, which then has no effect on the search.
- A NaN or negative distance, an unknown id and a second report of one proposal are all refused. A first report that comes after its generation has filled is accepted and dropped.
- If ties make the quantile equal to the current tolerance, the next tolerance is the next kept distance down. If there's none, it's the next float down, so a fit that can't improve runs until its budget or `min_acceptance_rate` stops it.
- A tolerance is never lowered past the target.
- A budget smaller than `size` is refused, since no generation could finish. Neither has an upper limit, and memory is only taken as proposals are made.
- When the budget has been handed out, the fit still waits for every pending report, even if they're too few to finish its generation.
- Once enough close distances are in to fill a generation, nothing more is proposed until the earlier proposals have been reported.
- If several reasons to stop apply, the first of these is given: the target, the limit on generations, the budget, the acceptance rate.
- The search is spread evenly over all that still fits, and not by weight, so that a small mode keeps its samples.
- If `size` is no more than the number of parameters that aren't fixed, every generation is drawn from the priors.
- A parameter is resolved to about one part in 10^16 of its range, so a range over many orders of magnitude needs the log scale. It's never finer than about 16 digits of its value, or 13 on the log scale.
- The search follows a ridge cheaply until it's about 100,000 times as long as it's wide. After that, its cost grows as the ridge narrows.
