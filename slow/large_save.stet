// Saves and restores fits of 2,000 samples a generation and a million proposals, in each of the
// shapes that leave the most to save.

import random
import simfit { Fit, Options, Prior }

const budget = 1_000_000
const time_allowed = 5s

fn start() -> Fit {
  priors = List.filled_by(3, i => Prior { name: "x{i}", low: 0.0, high: 1.0 })
  Fit.new(priors, Options { size: 2_000, budget }, random.new(1))
}

fn check(shape: Str, edit fit: Fit) {
  started = Clock.monotonic()
  saved = fit.save()
  saving = Clock.monotonic() - started
  var restored = Fit.restore(saved)
  restoring = Clock.monotonic() - started - saving

  Console.print("{shape}: {saved.size} bytes, saved in {saving}, restored in {restoring}")
  if fit.proposals != budget { panic("the fit stopped early") }
  if max(saving, restoring) > time_allowed { panic("that's too slow") }
  if restored.pending() != fit.pending() { panic("other proposals are pending") }

  go_further(edit fit)
  go_further(edit restored)
  if restored.generations != fit.generations { panic("the restored fit went another way") }
}

fn go_further(edit fit: Fit) {
  fit.loosen(Options { ..fit.options, budget: budget + 4_000 })
  _ = fit.run(proposal => 1.0 / F64(1 + proposal.id))
}

fn main() {
  var fit = start()
  _ = fit.run(proposal => 1.0 / F64(1 + proposal.id))
  check("all kept", edit fit)

  var all_out = start()
  while all_out.propose() is not none {}

  fit = copy all_out
  for id in 1..budget { fit.report(id, F64.infinity()) }
  check("all behind one straggler", edit fit)
  check("all pending", edit all_out)
}
