# simfit
This package finds which parameter values could have produced your data, for a model that you can simulate but whose likelihood you can't write down. The method is approximate Bayesian computation by sequential Monte Carlo (ABC-SMC).

You give a range for each parameter, which is its *prior*. The package hands out *proposals*, which are values to simulate, and you report how far each simulation is from your data. It keeps those whose distance is within a *tolerance*, until it has a *generation* of samples. Then it lowers the tolerance, and searches again.

The first generation is drawn from the priors. After that, about four samples in five come from an even search over the region that holds the last generation, and the rest are random steps from its samples. Each sample has a weight that makes up for where the search looked. So the weighted samples describe the *posterior*, which says how plausible each value is, given your data.

## Running a fit
Make a project with `stet new coin tool empty`, and in its folder, run `stet add PATH/TO/THIS/FOLDER local/simfit`. Then put this program in src/main.stet. It finds the bias of a coin that came up heads 62 times in 100.

```stet
import random
import local/simfit { Fit, Options, Prior, Proposal }

fn distance_of(proposal: Proposal) -> F64 {
  var noise = random.new(proposal.seed), heads = 0
  for _ in 0..100 { heads += Int(noise.chance(proposal.values[0])) }
  F64((heads - 62).abs())
}

fn main() {
  priors = [Prior { name: "bias", low: 0.0, high: 1.0 }]
  var fit = Fit.new(priors, Options { size: 1000, budget: 200_000 }, random.new(1))
  outcome = fit.run(distance_of)

  Console.print("Stopped because {outcome.reason}.")
  generation = outcome.generation else return
  for estimate in generation.estimates(0.95) {
    Console.print("{estimate.name}: {estimate.low.to_fixed(2)} to {estimate.high.to_fixed(2)}")
  }
}
```

`stet run` prints why the fit stopped, and a 95% interval for the bias:

```text
Stopped because the target tolerance was reached.
bias: 0.53 to 0.71
```

For a larger example, demo/main.stet fits an epidemic model to a real outbreak. Build it with `stet build demo/main.stet -o tmp/demo`.

## Priors and options
A prior is uniform from `low` to `high`, or uniform in the logarithm if it has `scale: :log`. Equal ends fix a parameter, which then has no effect on the search.

**Don't use a huge linear range to mean "anything".** A parameter's values come in steps of about one part in 10^16 of its range, and nothing between them is ever tried. No linear range is refused for being too wide. A posterior that's only a few steps wide gets an interval that's wrong, and can look certain. From -1e17 to 1e17, the steps are 10 to 20 apart, so an interval that should be -2 to 2 comes out as 0 to 0, with a full effective size and no warning. Choose the range from what's plausible, and keep its width under about 10^12 times the smallest difference that matters to you. If a positive parameter could be of many orders of magnitude, use the log scale. If an interval is only a few steps wide, fit again with a narrower range around it. However narrow the range, a value has only about 16 digits, or 13 on the log scale.

With `scale: :whole`, a prior's values are the whole numbers in that range, all equally likely:

```stet
Prior { name: "ill on the first day", low: 1.0, high: 4.0, scale: :whole }
```

- Whole numbers come in `values` as floats, with nothing to round. They may be zero or negative, and scales can be mixed in any order.
- Their median and the ends of their interval are whole too. Their mean isn't rounded.
- The range's ends needn't be whole: 0.5 to 3.5 gives 1, 2 and 3. A range with just one whole number fixes the parameter, and a range with none, such as 2.5 to 2.5, is refused with `:no_whole_number`.
- Floats are too coarse to make the numbers equally likely in a huge range. So one that holds more than 10^12 is refused with `:too_many_whole_numbers`, and one that holds several and has an end beyond ±2^53 (about 9 × 10^15) with `:whole_numbers_too_large`. A fit that an earlier version saved with such a range still restores, and its numbers stay uneven.

`Options` sets the size of a generation, how the tolerance falls and when the fit stops. You have to give `size` and `budget`.

| Option | Default | Meaning | Reason for stopping |
|-|-|-|-|
| `size` | | Samples in each generation | |
| `budget` | | The most proposals in all | `:budget_exhausted` |
| `target_tolerance` | 0 | Stop after a generation at this tolerance or below | `:target_reached` |
| `max_generations` | none | Stop after this many generations | `:generation_limit` |
| `min_acceptance_rate` | 0 | Give up on a generation that would keep a smaller share of its proposals | `:acceptance_too_low` |
| `initial_tolerance` | infinity | The first generation's tolerance | |
| `quantile` | 0.5 | Each later tolerance is this quantile of the last generation's distances | |

## Results
An `Outcome` has the `reason`, the number of `proposals` spent, and the last complete `generation`, if there is one. `fit.generations` has all of them so far. A generation has its `tolerance` and its `samples`, each with `values`, a `distance` and a `weight`. `estimates(level)` gives each parameter's weighted mean, median and equal-tailed interval. To summarize part of the posterior, call it on `Generation { ..generation, samples: chosen }`, with at least one sample.

The samples describe the posterior at that tolerance, which is usually wider than the exact one. Use hundreds of samples or more, and don't trust intervals if `effective_size()` is small. Passing one generator to two fits gives the same fit twice.

### What can be missed
The even search covers one convex region, which holds the last generation with a margin. That takes in the gaps between modes, and the inside of a curved ridge. So a part of the posterior is very rarely lost if it's worth about 20 samples, which is 2% of the weight at a `size` of 1,000. It may be a distant mode, a broad tail or one of several models. That's with the default `quantile`.

**A part has to be that large at every tolerance on the way, and not just at the last.** One that's smaller at any stage can vanish for good, even if it would have ended as the main mode. Say that one whole number in 1,000 fits exactly, and a wide basin elsewhere fits roughly. The exact one has 91% of the final posterior, but it begins as one sample in 1,000, and about one seed in five loses it. Nothing warns you: the effective size stays high, and other seeds may lose the same part. If you suspect such a part:
- Raise `size` to 20 divided by the least share that the part has on the way.
- Or set `initial_tolerance` to your target. That draws one generation straight from the priors, so there's no earlier stage at which to lose anything, but it takes the most simulations.
- Or fit each region or model separately, with priors narrowed to it. Each fit then shows the shape of its part, but not its share.

### Costs
The search would rather spend simulations than lose a part. At worst, a generation takes about as many as drawing from the priors would at its tolerance. These were measured with a `size` of 1,000 and the default `quantile`:

| Posterior | Proposals a sample, in each later generation |
|-|-|
| One mode, no noise, Euclidean distance | About 3 for one parameter, 7 for eight and 12 for fifteen |
| The same, with the largest difference as the distance | About 60 for eight parameters, and 500 for fifteen |
| One parameter that matters, among 30 that don't | About 6 |
| A straight ridge, up to 100,000 times as long as it's wide | About 3. Past that, it grows as the ridge narrows |
| A curved ridge, such as x * y = 0.25 | It doubles when the tolerance halves: over 1,000 at 0.0001 |
| Modes far apart | It doubles when the tolerance halves, for each direction in which they're spread. So it's 8 times as much for modes at the corners of a cube |
| A broad part around a narrow mode, or heavy tails | As many as drawing from a range that holds all of it, which may be the whole of the priors |

Noise adds to all of these, since even the best values then fit only some of the time. A ridge that's straight on the linear scale is curved on the log scale.

Finishing a generation takes time in proportion to `size` squared: about 1 s for 10,000 samples, and 30 s for 50,000. Restoring a fit that has a later generation under way takes about half as long as that. With a ridge among 20 or more unconstrained parameters, drawing a proposal can take over 0.1 ms.

## Running simulations yourself
To use your own workers, call `propose` and `report` in place of `run`. With `import tasks`, this runs eight at a time:

```stet
  while fit.outcome() is none {
    var batch = List<Proposal>()
    while batch.size < 8 and fit.propose() is some(proposal) { batch.push(proposal) }
    for i, distance in tasks.map(batch, distance_of) { fit.report(batch[i].id, distance) }
  }
```

- Each proposal is charged to the budget, so take only as many as you're ready to simulate. `propose` returns none when the fit has stopped, or needs reports first.
- Report in any order. The same generator and distances give the same samples, however many workers there are. More workers do spend more of the budget, on proposals that were out when their generation filled, so it may cover fewer generations.
- Report `F64.infinity()` for a simulation that failed, which is never kept. Don't do that for one that's merely slow, or fast simulations get their advantage back.
- `pending()` lists the proposals whose reports may still matter. Run one again if its worker is lost, and cancel any that's no longer listed. Making the list takes longer the more there are, so to take one at a time, call `first_pending()`.

## Saving a fit and going further
`fit.save()` returns the fit as bytes at any moment, and `Fit.restore` gets it back from those alone, to go on exactly as it would have. This program saves as it runs, so if it dies, run it again. Each time that it finds the budget used up, it adds 20,000.

```stet
import io
import random
import local/simfit { Fit, Options, Prior, Proposal }

fn distance_of(proposal: Proposal) -> F64 {
  var noise = random.new(proposal.seed), heads = 0
  for _ in 0..100 { heads += Int(noise.chance(proposal.values[0])) }
  F64((heads - 62).abs())
}

fn restore_or_start() -> Fit {
  saved = io.read("coin.fit") catch io.Error { reason: :missing, .. } {
    priors = [Prior { name: "bias", low: 0.0, high: 1.0 }]
    return Fit.new(priors, Options { size: 1000, budget: 20_000 }, random.new(1))
  }

  Fit.restore(saved)
}

fn main() {
  var fit = restore_or_start()
  if fit.outcome()?.reason == :budget_exhausted {
    fit.loosen(Options { ..fit.options, budget: fit.options.budget + 20_000 })
  }

  // Any proposals that were out when it was saved come first. Each save holds all of those that
  // are left, so if there are many, it saves less often.
  save_every = 1000 + fit.pending().size / 10
  while (fit.first_pending() else fit.propose()) is some(proposal) {
    fit.report(proposal.id, distance_of(proposal))
    if proposal.id % save_every == 0 { io.save("coin.fit", fit.save()) }
  }

  io.save("coin.fit", fit.save())
  if fit.outcome() is some(outcome) { Console.print("Stopped because {outcome.reason}.") }
}
```

It needs permission to read and write coin.fit, so add the last of these lines to your project's package.stet, or run `stet needs --fix`:

```text
limits src/main.stet
  may run nothing
  may edit coin.fit
```

The first three runs print "Stopped because the budget ran out." The fourth and any later ones print "Stopped because the target tolerance was reached."

- **Restoring forgets whatever happened after the save, including what was spent.** Those proposals are handed out again, so over several runs you can simulate more than the budget.
- Bytes that are cut short, damaged, added to or not a saved fit are refused with a `RestoreError`. They aren't signed, so someone could still replace them with another fit that keeps the rules.
- A fit that an earlier version saved still restores. A generation that was filling ends as it would have. Later ones use the search of the version that restored it, so their samples may differ. An earlier version may refuse what a later one saved.
- With 2,000 samples, three parameters and a million proposals, saving and restoring each take under half a second. Restoring a much larger `size` is slower (see Costs). A save holds every generation, at about 50 bytes a sample, and about 80 bytes for each proposal that's unreported or waiting for an earlier one.

On a running or a stopped fit, `loosen` can raise `budget`, lower `target_tolerance`, raise or remove `max_generations`, and lower `min_acceptance_rate`.
- The budget and the limit on generations are totals, counted from the fit's start.
- A tighter limit, or a change to any other option, is refused with a `LoosenError`, and an invalid value with an `OptionError`. Both name the option, and nothing changes.
- A stopped fit goes on if no reason to stop still applies. Otherwise its outcome gives the first that does.
- An unfinished generation carries on with its tolerance and its reports, even if the old target set that tolerance.
- If the fit had stopped at its target or its limit on generations, and neither still applies, a new generation begins. Proposals that were still out don't become pending again, and their reports are accepted and dropped.

## What's proved, and what's only tested
### Proved
`Fit.new` accepts exactly the valid priors and options, and never panics. After that, for any order of proposals, reports and loosening:
- Every proposal and every sample lies within the priors, and has a whole number for each parameter on the whole scale.
- Every sample has the values that were handed out with its id, and the distance that you reported, which is finite and within its generation's tolerance.
- The first generation's tolerance is `initial_tolerance`. Each later one is lower, but not below the target.
- Each finished generation has exactly `size` samples. They're its first close proposals in the order that they were handed out, and none was passed over for being slow. A finished generation never changes.
- No more proposals are handed out than the budget, and no more generations finish than `max_generations`.
- `pending()` lists exactly the unreported proposals of the generation that's filling, oldest first, and `first_pending()` gives the oldest. A report of any other changes no generation.
- A fit can't stall: if `propose` returns none, there's an outcome or a pending proposal.
- There's an outcome exactly when the target or the limit on generations has been reached, or when nothing is pending and the budget or the acceptance rate allows no more proposals. It holds the last finished generation, if there is one, and a late report doesn't change it.
- The outcome's reason is true. `:budget_exhausted` means that the whole budget was handed out, and that all the proposals since the last generation finished were reported, with too few close ones to fill another.
- `run` returns that outcome, and reports each distance for the proposal that it was measured from. It simulates no more than what was pending plus the rest of the budget, and only fails if your function does, or returns a NaN or a negative number.
- A refused report changes nothing.
- `loosen` accepts exactly the valid options that tighten no limit and change nothing else, and a refusal changes nothing. It leaves the generations, the reports and what's pending as they were. Unless it begins a new generation, it changes only the options.

Reading and checking saved bytes never panics. Whatever the bytes, a fit that `Fit.restore` returns keeps all of those rules from then on. It trusts the bytes for what was handed out and reported before the save.

### The limits of the proofs
- Except for `Fit.new` and reading saved bytes, they don't rule out a panic. Indexes and counts are checked at run time, and so is the rule that no proposed value is a NaN.
- They don't show that a call ends. Drawing a proposal retries at random until it's in range.
- The proof of `run` takes for granted the one line that calls your function. It covers a function that can't fail or that fails with an Int. Other failures go through the same code, and are only tested.
- They don't show that the weights and intervals are right, or that the search finds everything that fits your data.

### Only tested
- Whole numbers are equally likely, and their median and interval are whole. In the largest ranges, their chances are equal to within 0.1%.
- Draws follow the priors, and the search, the weights and the intervals are right. The tests use formulas, and models whose posteriors are known.
- Each later tolerance is the right quantile, and a generation's count of `proposals` is right. The tests use a plain model of the whole fit.
- The samples don't depend on the number of workers, or on losing some.
- `run` calls your function once for each proposal that it simulates, and reports its answer unchanged.
- A part worth about 20 samples at every tolerance keeps its share. The tests draw modes, ridges and broad parts in up to four parameters.
- Ordinary fits stay affordable, and working through pending proposals takes time in proportion to their number.
- Fixed parameters change nothing else, and the fit's random numbers are unrelated to yours.
- Extreme priors, and samples that shrink to a point, cause no panic and no NaN.
- Every save can be restored, and then goes on exactly as the original does. A save from an earlier version ends its generation as it would have, and damaged bytes are refused.
- `Fit.restore` doesn't panic once it has checked the bytes.
- With one proposal at a time, loosening the budget, the limit on generations or the acceptance rate ends as if you'd had those limits from the start.

### Running the checks
`stet prove` checks the proofs, and `stet test` runs the tests. `stet test --scripts` also runs this page's two programs in a new project, and times saving and restoring after 100,000 proposals. None of those runs the programs in slow/, so build and run each, as in `stet build slow/many_seeds.stet -o tmp/slow && tmp/slow`. many_seeds.stet counts how often parts are lost, and largest_save.stet times saving and restoring after a million proposals.
