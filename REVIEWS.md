# Reviews

## 2027-01-08, of 5fc77f9
Below, `u` is `random.new(proposal.seed).float()`, and seed s means that the fit is given `random.new(s)`. Unless stated, the size is 1,000, the budget is 3,000,000 and other options have their defaults.

### Bugs
**1. With one parameter, a mode that should hold 20 or 30 samples can vanish without warning.**
- Input: n is whole, from 1 to 100. The distance is `49 * u` if n is 90, and otherwise `|n - 20| + u`. The target is 1, and the seed is 9.
- Right answer: at tolerance 1, n = 20 is always kept, n = 90 is kept once in 49 tries, and nothing else is. So 90 has 2% of the weight, or 20 samples' worth, and at least 10 samples' worth at every earlier tolerance. Rule 7 of NOTES.md asks for that share. README.md only allows losing a mode of fewer than about 10 samples, unless there are many parameters.
- What it did: it reached the target with no weight at 90, as did 21 of seeds 1 to 200. With a target of 0.01 and a budget of 30,000,000, seed 9 also has none, and its effective size is 986.
- With `32 * u`, 90 has 3% of the weight, which puts it inside the 95% interval. Seeds 131, 149 and 195 gave it none. With `24 * u`, none of the 200 seeds lost it.

**2. Whole numbers aren't equally likely in a very wide range that's still within ±2^53.** This is minor, as it takes a range of about 10^15.
- Input: n is whole, from 1 to 6e15. The distance is `|n - 4.2e15|`, and the target is 1.
- Right answer: the three values that fit have a third of the weight each. README.md and NOTES.md only make an exception past 2^53, about 9e15.
- What it did: their shares were 0.39, 0.21 and 0.40, averaged over seeds 1 to 5.
- With the distance measured from the top of the range, the top two values got 0.78 and 0.22, averaged over seeds 1 to 10. For 1 to 1e15 they got 0.54 and 0.46, and for 1 to 1e14 each was within 0.01 of a half.

### For the owner to decide
These are gaps that README.md names or implies, and that could hurt more than it suggests.
- **The mode that's lost can be the main one.** README.md's "10 samples" has to hold at every tolerance on the way, which it doesn't say. Take n whole from 1 to 1,000 and a target of 0.1, with a distance of 0 if n is 900, and otherwise `|n - 200| + u`. Then 900 has 91% of the posterior. Yet 12 of seeds 1 to 20 gave the interval 200 to 200, with an effective size over 980. All 12 had kept a sample at 900, with distance 0, in an early generation.
- **Restoring also takes time in proportion to `size` squared.** README.md says that only of weighing. Take n whole from 1 to 4, every distance 1, and a size and budget of 200,000. With `max_generations: 2`, the budget ran out after one equally weighted generation, but `run` took 166 s and `Fit.restore` took 190 s. With `max_generations: 1`, they took 24 ms and 43 ms.
- **README.md's loop for resuming is slow if many proposals were out.** With 100,000 pending, a size of 1,000 and a generation that needs them all, the loop on `fit.pending().first()` took 166 s where `run` took 20 ms. With 5,000 it took 0.2 s.
- **Distant modes can cost far more than the doubling that README.md gives.** With parameters from -1 to 1, a size of 500 and the sum of `||x| - 0.5|` as the distance, halving the tolerance cost about 4 times as much with two parameters, and 8 times with three. With three, the generation at 0.035 took 7.5 million proposals.
- **Proposals that you cancel stay in every later save.** With 10,000 handed out for each of 40 generations of 200, and the surplus canceled as README.md allows, a save with nothing pending was 19 MB.

### Tried, and found right
- Posteriors with known answers: a product of two whole numbers, a whole number times a linear one, a whole number that chooses between models, 12 on/off parameters with a known sum, a mixture of normals, and one exact value among 9e15. Up to 100 unconstrained parameters ran without trouble.
- 3,000 random fits of 600 steps, each restored before every step and compared with one that never was. They had all three scales, odd names, extreme options, ties, failed simulations, late and repeated reports, and loosening.
- 3,000 more without whole numbers, whose saves have the same checksum under the code from before that scale (03accde).
- For 50 saves, every cut, a flipped bit in every byte, and the save twice over. All were refused.
- README.md's three programs.

## 2027-01-08, a second review, of fada368
The code is the same, so this looks where the first review didn't. `u`, the seeds and the default options are as above.

### Bugs
**1. With two or three parameters, a broad part of the posterior that should hold 48 to 91 samples is usually lost without warning.** The first review's bug 1 was a smaller mode, lost for about one seed in ten.
- Input: x, y and z are linear, from -1 to 1. The distance is `min(max(|x|, |y|, |z|), (10 * u).cbrt())`, so any values sometimes fit by luck. The target is 0.05, the budget is 100,000,000, and the seed is 2.
- Right answer: at tolerance t, the box within t of 0 is always kept, and is t³ of the prior. Everything else is kept with chance t³ / 10. So 9.1% of the weight is outside the box, and each 95% interval is -0.45 to 0.45. That part has about 5% or more at every earlier finite tolerance. Rule 7 of NOTES.md asks for it, and README.md only allows losing a tail of fewer than about 10 samples, unless there are many parameters. With `initial_tolerance: 0.05`, a size of 10,000 and enough budget, the package itself gives 9.2%, and -0.46 to 0.44.
- What it did: it reached the target with no weight outside the box. The interval of x was -0.047 to 0.046, a tenth of the right width, and the effective size was 980. Of seeds 1 to 100, 77 lost all of that weight, each with an effective size over 950. For 93, the interval was within ±0.05, so comparing a few seeds, as README.md advises, would usually confirm the wrong answer. At a size of 4,000, none of 20 seeds lost it.
- With two parameters, a distance of `min(max(|x|, |y|), (20 * u).sqrt())` and a target of 0.03, 4.8% belongs outside the box. 52 of the 100 seeds, including seed 1, gave it none.
- It also rules out a model that fits. Let m be whole, from 0 to 1, beside x and y. The distance is `max(|x|, |y|)` if m is 0, and otherwise `(20 * u).sqrt()`, and the target is 0.03. Then m = 1 has at least 4.8% at every tolerance, so its interval is 0 to 1. 75 of the 100 seeds, including seed 1, gave it no weight, and 90 gave the interval 0 to 0.

**2. A curved ridge isn't followed cheaply.** This is minor, as it costs simulations and gave no wrong answer.
- Input: x and y are linear, from 0 to 1. The distance is `|x * y - 0.25|`, and the target is 0.0001.
- Right answer: a few proposals a sample. NOTES.md says that a ridge is cheap until it's about 100,000 times as long as it's wide, and this one only gets to about 5,000. The straight ridge `|x + y - 1|` reaches the same target in 33,000 proposals.
- What it did: the cost nearly doubled with each halving of the tolerance. Seed 1 took 2,571,657 proposals, and seed 2 ran out of budget. With log priors from 0.1 to 1, both seeds ran out on `|x + y - 1|` too.

### For the owner to decide
- **A very wide linear prior gives false certainty.** NOTES.md gives the limit of one part in 10^16, but README.md doesn't, and the log scale is no help for a range that includes 0. With x from -1e17 to 1e17, a target of 0.1 and a distance of `|x + a standard normal|`, the interval should be about -2 to 2. Seeds 1 and 2 reached the target with 0 to 0, and an effective size of 1,000.
- **With about 30 unconstrained parameters, the search is slow and saves few simulations.** Take parameters from 0 to 1, a distance of `|first - 0.3|`, a target of 0.001 and seed 1. With 10 others it took 25,211 proposals and 0.5 s. With 30 it took 486,826 proposals and 75 s, where drawing from the priors alone needs about 500,000. README.md only warns that they need a larger `size`.
- **README.md's proposals a sample are too low to plan a budget by.** It gives 20 for eight parameters, and 70 for fifteen. With parameters from 0 to 1 and no noise, later generations took about 25 and 160 for the Euclidean distance from a point. For the largest difference in any parameter, they took about 50, and over 400.

### Tried, and found right
- Over 40 seeds each, the mean share of: bug 1's broad part with one parameter (4.8% and 13%), the same with two (13%), and the thin arm of a cross (4.8%).
- Normal noise under a prior of ±1e12, and the mean of narrow posteriors near 1.7e9, 1.7e12, 4.3e14 and 1.7e15.
- 2,000,000 saves with altered bytes and a mended checksum. The 392,739 that were accepted were loosened, run on, summarized, saved and restored again, with no panic and no NaN.
- A save of 2.5 GB, with 30,000,000 pending proposals, which restored.
- README.md's saving program, in a separate project that used `stet add` and `stet release`. Its release and development builds ended with the same bytes, and so did a fit that was killed 36 times and resumed by either build at random.
