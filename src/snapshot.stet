// A fit as it's saved. Its bytes are a signature, a Snapshot in Stet's binary format, and a
// checksum of both.

import bytes { Bytes }
import crc
import random { Rng }
import ./generation { Generation }
import ./options { Options }
import ./priors { Prior, dimensions_of }
import ./round { Draw, SavedRound }
import ./sampler { Sampler }

const signature = "simfit\n"
const checksum_size = 8

pub table RestoreError | description: Str {
  not_a_fit            | "these bytes aren't a saved fit"
  damaged              | "this saved fit has been cut short, damaged or added to"
  invalid              | "this isn't a fit that this version of simfit could have saved"
}

RestoreError is Shown {
  fn text(self) -> Text { @description }
}

// The fields are those of a Fit, except that its sampler is worked out again from `parents`.
pub data Snapshot {
  priors: List<Prior>,
  options: Options,
  generations: List<Generation>,
  proposals: Int,
  running: Map<Int, Draw>,
  round: SavedRound,
  parents: List<List<F64>>?,  // The last generation's positions, if they're being perturbed.
  rng: Rng,
  seeds: Rng,
}

Snapshot is Bytes { is_saved = true }

pub fn Snapshot.encode(self) -> List<u8> {
  var saved = copy signature.bytes
  bytes.encode_to(self, edit saved)
  saved.put_le64(crc.crc64(0, saved))
  saved
}

pub fn Snapshot.decode(saved: [u8]) -> Snapshot fails RestoreError {
  if not saved.starts_with(signature) { fail :not_a_fit }

  end = saved.size - checksum_size
  body = saved.slice(signature.size, end) else fail :damaged
  if saved.le64(end) != crc.crc64(0, saved[..end]) { fail :damaged }

  bytes.try_decode<Snapshot>(body) else fail :invalid
}

pub fn Snapshot.sampler(self) -> Sampler {
  positions = @parents else return Sampler.of_prior(dimensions_of(@priors))
  Sampler.around(positions, @generations[@generations.size - 1].weights())
}
