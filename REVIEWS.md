# Reviews

## 2027-01-08, of 5fc77f9
Below, `u` is `random.new(proposal.seed).float()`, and seed s means that the fit is given `random.new(s)`. Unless stated, the size is 1,000, the budget is 3,000,000 and other options have their defaults.

### Bugs
**1. With one parameter, a mode that should hold 20 or 30 samples can vanish without warning.**
- Input: n is whole, from 1 to 100. The distance is `49 * u` if n is 90, and otherwise `|n - 20| + u`. The target is 1, and the seed is 9.
- Right answer: at tolerance 1, n = 20 is always kept, n = 90 is kept once in 49 tries, and nothing else is. So 90 has 2% of the weight, or 20 samples' worth, and at least 10 samples' worth at every earlier tolerance. Rule 7 of NOTES.md asks for that share. README.md only allows losing a mode of fewer than about 10 samples, unless there are many parameters.
- What it did: it reached the target with no weight at 90, as did 21 of seeds 1 to 200. With a target of 0.01 and a budget of 30,000,000, seed 9 also has none, and its effective size is 986.
- With `32 * u`, 90 has 3% of the weight, which puts it inside the 95% interval. Seeds 131, 149 and 195 gave it none. With `24 * u`, none of the 200 seeds lost it.

**2. Whole numbers aren't equally likely in a very wide range that's still within ±2^53.** This is minor, as it takes a range of about 10^15.
- Input: n is whole, from 1 to 6e15. The distance is `|n - 4.2e15|`, and the target is 1.
- Right answer: the three values that fit have a third of the weight each. README.md and NOTES.md only make an exception past 2^53, about 9e15.
- What it did: their shares were 0.39, 0.21 and 0.40, averaged over seeds 1 to 5.
- With the distance measured from the top of the range, the top two values got 0.78 and 0.22, averaged over seeds 1 to 10. For 1 to 1e15 they got 0.54 and 0.46, and for 1 to 1e14 each was within 0.01 of a half.

### For the owner to decide
These are gaps that README.md names or implies, and that could hurt more than it suggests.
- **The mode that's lost can be the main one.** README.md's "10 samples" has to hold at every tolerance on the way, which it doesn't say. Take n whole from 1 to 1,000 and a target of 0.1, with a distance of 0 if n is 900, and otherwise `|n - 200| + u`. Then 900 has 91% of the posterior. Yet 12 of seeds 1 to 20 gave the interval 200 to 200, with an effective size over 980. All 12 had kept a sample at 900, with distance 0, in an early generation.
- **Restoring also takes time in proportion to `size` squared.** README.md says that only of weighing. Take n whole from 1 to 4, every distance 1, and a size and budget of 200,000. With `max_generations: 2`, the budget ran out after one equally weighted generation, but `run` took 166 s and `Fit.restore` took 190 s. With `max_generations: 1`, they took 24 ms and 43 ms.
- **README.md's loop for resuming is slow if many proposals were out.** With 100,000 pending, a size of 1,000 and a generation that needs them all, the loop on `fit.pending().first()` took 166 s where `run` took 20 ms. With 5,000 it took 0.2 s.
- **Distant modes can cost far more than the doubling that README.md gives.** With parameters from -1 to 1, a size of 500 and the sum of `||x| - 0.5|` as the distance, halving the tolerance cost about 4 times as much with two parameters, and 8 times with three. With three, the generation at 0.035 took 7.5 million proposals.
- **Proposals that you cancel stay in every later save.** With 10,000 handed out for each of 40 generations of 200, and the surplus canceled as README.md allows, a save with nothing pending was 19 MB.

### Tried, and found right
- Posteriors with known answers: a product of two whole numbers, a whole number times a linear one, a whole number that chooses between models, 12 on/off parameters with a known sum, a mixture of normals, and one exact value among 9e15. Up to 100 unconstrained parameters ran without trouble.
- 3,000 random fits of 600 steps, each restored before every step and compared with one that never was. They had all three scales, odd names, extreme options, ties, failed simulations, late and repeated reports, and loosening.
- 3,000 more without whole numbers, whose saves have the same checksum under the code from before that scale (03accde).
- For 50 saves, every cut, a flipped bit in every byte, and the save twice over. All were refused.
- README.md's three programs.
