import random
import ./format { all_settings }
import ./samples

type Limit = Int where 56 <= it <= 2200

test "no stream whose decoder fits is smaller than the tuner's" (seed: u16, limit: Limit) {
  sample = samples.repetitive(seed, 400)
  best = tune(sample, limit, all_settings)
  expect best.memory == 40 + (1 << Int(best.settings.window_bits)) and best.memory <= limit
  expect best.encoded_size == encoder.encode(sample, best.settings).size
  for other in all_settings.filter(settings => settings.decoder_memory() <= limit) {
    expect (best.encoded_size, best.memory)
      <= (encoder.encode(sample, other).size, other.decoder_memory())
  }
}

test "each trial has its stream's real size, in any order" (seed: u16, candidates: List<Settings>) {
  sample = samples.repetitive(seed, 300)
  expect try_each(sample, candidates).map(trial => trial.encoded_size)
    == candidates.map(settings => Size(encoder.encode(sample, settings).size))
}

test "a limit is met to the byte" {
  // Only a window of 256 bytes or more can see that these rows repeat.
  var rng = random.new(1)
  row = rng.bytes(256)
  sample = concat([row, row, row])
  expect tune(sample, each(296, Int.max_value()), all_settings).memory == 296
  expect tune(sample, 295, all_settings).memory < 296
}

test "a tie goes to less memory, and then to the earlier candidate" {
  candidates = [
    Settings { window_bits: 9, length_bits: 1 },
    Settings { window_bits: 5, length_bits: 3 },
    Settings { window_bits: 5, length_bits: 2 },
  ]
  expect tune("", 1000, candidates)
    == Tuning { settings: candidates[1], memory: 72, encoded_size: 2 }
}

test "when nothing fits, the failure says what would" {
  expect tune("abc", each(55, 0, -1), all_settings) fails :nothing_fits(56)
  expect tune("abc", 295, [Settings { window_bits: 9 }, Settings {}]) fails :nothing_fits(296)
  expect tune("abc", 1000, []) fails :no_candidates
}
