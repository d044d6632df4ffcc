// Saves and restores large fits, in each of the shapes that leave the most to save.
// slow/largest_save.stet does the same with ten times the proposals.

import random
import simfit { Fit, Options, Prior }

pub data Load { size: Int, budget: Int, time_allowed: Duration }

fn Load.start(self) -> Fit {
  priors = List.filled_by(3, i => Prior { name: "x{i}", low: 0.0, high: 1.0 })
  Fit.new(priors, Options { size: @size, budget: @budget }, random.new(1))
}

fn Load.check(self, shape: Str, edit fit: Fit) {
  started = Clock.monotonic()
  saved = fit.save()
  saving = Clock.monotonic() - started
  var restored = Fit.restore(saved)
  restoring = Clock.monotonic() - started - saving

  Console.print("{shape}: {saved.size} bytes, saved in {saving}, restored in {restoring}")
  if fit.proposals != @budget { panic("the fit stopped early") }
  if max(saving, restoring) > @time_allowed { panic("that's too slow") }
  if restored.pending() != fit.pending() { panic("other proposals are pending") }

  go_further(edit fit)
  go_further(edit restored)
  if restored.generations != fit.generations { panic("the restored fit went another way") }
}

fn go_further(edit fit: Fit) {
  fit.loosen(Options { ..fit.options, budget: fit.options.budget + 2 * fit.options.size })
  _ = fit.run(proposal => 1.0 / F64(1 + proposal.id))
}

pub fn Load.check_each_shape(self) {
  var fit = @start()
  _ = fit.run(proposal => 1.0 / F64(1 + proposal.id))
  @check("all kept", edit fit)

  var all_out = @start()
  while all_out.propose() is not none {}

  fit = copy all_out
  for id in 1..@budget { fit.report(id, F64.infinity()) }
  @check("all behind one straggler", edit fit)
  @check("all pending", edit all_out)
}

fn main() {
  Load { size: 1_000, budget: 100_000, time_allowed: 1s }.check_each_shape()
}
