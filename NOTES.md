# Notes

## Open questions about the spec
None.

## Rules that must always hold
1. Every proposal that I'm given, and every sample that's kept, lies within my priors.
2. Every kept sample's distance is within its generation's tolerance.
3. The tolerance starts at `initial_tolerance`, and never rises from one generation to the next.
4. Each finished generation has exactly as many samples as I asked for.
5. A generation's samples are the first close proposals in the order that they were handed out, so a fast simulation gains no advantage.
6. I'm never asked for more simulations than my budget, and when it runs out I get the last complete generation.
7. The weights undo the bias of the search, so the samples and intervals describe the posterior at that tolerance.
8. A sample has the values that I was given with its id, and the distance that I reported for it.
9. If I report whatever is pending and cancel the rest, the fit never stalls.
10. The reason for stopping is true, and only loosening a limit can change an outcome once it's given.
11. I can take my simulator's noise from the generator that I gave the fit, or from one that I seed from it, and it's unrelated to the proposals.
12. Saving and restoring, however often and whenever I do it, changes nothing that the fit does.
13. A restored or loosened fit keeps all of these rules, and never loses or changes a finished generation.
14. If I simulate one proposal at a time, then loosening the budget, the limit on generations or the acceptance rate ends in exactly the generations and outcome that I'd have had with those limits from the start.
15. Bytes that are cut short, damaged, added to or not a saved fit are refused with a readable error. No bytes cause a panic.
16. Every value that I get for a whole-number parameter, in a proposal or a sample, is a whole number.
17. A fit that I saved with an earlier version still restores, even with a range that a new fit would refuse. Its finished generations and pending proposals stay, and a generation that was filling ends as it would have. Generations that begin later use today's search.
18. With default options, a part of the posterior that's worth about 20 samples at every tolerance is very rarely lost, however broad or distant it is. That comes before saving simulations.
19. Ordinary fits stay affordable. Those in tests/costs.tests take at most twice the proposals that steps from parents alone would.

## Other rules
- A fit takes a copy of one generator at the start.
- The budget counts proposals handed out, including those that were still out when their generation filled.
- Part of a generation is never returned. The whole budget is spent even if what's left can't fill one, since a larger budget can use those simulations.
- A distance that equals the tolerance is kept, and a prior includes both its ends. Equal ends fix a parameter, which then has no effect on the search. So does a whole-number range that holds just one whole number.
- The whole numbers in a range are all equally likely before the data is seen, including those at its ends.
- A whole-number range from 2.5 to 2.5 is refused, though equal ends usually fix a parameter, since it holds no whole number.
- A range that breaks both limits on whole numbers is refused for holding too many.
- A NaN or negative distance, an unknown id and a second report of one proposal are all refused. A first report that comes after its generation has filled is accepted and dropped.
- If ties make the quantile equal to the current tolerance, the next tolerance is the next kept distance down. If there's none, it's the next float down, so a fit that can't improve runs until its budget or `min_acceptance_rate` stops it.
- A tolerance is never lowered past the target.
- A budget smaller than `size` is refused, since no generation could finish. Neither has an upper limit, and memory is only taken as proposals are made.
- When the budget has been handed out, the fit still waits for every pending report, even if they're too few to finish its generation.
- Once enough close distances are in to fill a generation, nothing more is proposed until the earlier proposals have been reported.
- If several reasons to stop apply, the first of these is given: the target, the limit on generations, the budget, the acceptance rate.
- About four samples in five come from an even search over one convex region, which holds the last generation with a margin. The rest are steps from its samples. So the gaps between modes, and the inside of a curved ridge, are searched too.
- Even one outlying sample widens that region, so a generation's cost can jump when a rare part turns up, and fall when it dies out.
- If `size` is no more than the number of parameters that aren't fixed, every generation is drawn from the priors.
- A linear range is never refused for being too wide to resolve, since only I know what precision I need. README.md gives the limit.
- The search follows a straight ridge cheaply until it's about 100,000 times as long as it's wide. After that, its cost grows as the ridge narrows, as a curved ridge's does from the start.
- Loosening past the target or the limit on generations begins the next generation at once, even if the budget has run out. Its tolerance is then set, and lowering the target again doesn't change it.
- With 2,000 samples a generation and a million proposals made, saving and restoring each take a few seconds at most. Restoring takes time in proportion to `size` squared if a later generation is under way.
