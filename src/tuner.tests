import random
import ./format { all_settings, ordinary_settings }
import ./samples

type Limit = Int where 56 <= it <= 2200

test "no stream whose decoder fits is smaller than the tuner's" (seed: u16, limit: Limit) {
  sample = samples.repetitive(seed, 400)
  best = tune(sample, limit, ordinary_settings)
  expect best.memory == 40 + (1 << Int(best.settings.window_bits)) and best.memory <= limit
  expect best.encoded_size == encoder.encode(sample, best.settings).size
  for other in ordinary_settings.filter(settings => settings.decoder_memory() <= limit) {
    expect (best.encoded_size, best.memory)
      <= (encoder.encode(sample, other).size, other.decoder_memory())
  }
}

test "with differences, the tuner picks the first of the best settings that fit" {
  (stride, limit) = (each(1, 3, 16), each(56, 57, 75, 300))
  sample = List.filled_by(150, at => u8.wrap(at / stride * (at / stride + at % stride)))
  trials = all_settings.filter(settings => settings.decoder_memory() <= limit).map(settings => {
    sums = settings.differences.map(asked => Int(asked.stride) * asked.passes) else 0
    memory = 40 + (1 << Int(settings.window_bits)) + sums
    Tuning { settings, memory, encoded_size: encoder.encode(sample, settings).size }
  })

  expect tune(sample, limit, all_settings)
    == trials.min_by(trial => (trial.encoded_size, trial.memory))
}

test "each trial has its stream's real size, in any order" (seed: u16, candidates: List<Settings>) {
  sample = samples.repetitive(seed, 300)
  expect try_each(sample, candidates).map(trial => trial.encoded_size)
    == candidates.map(settings => Size(encoder.encode(sample, settings).size))
}

test "a memory limit is met to the byte" {
  // Only a window of 256 bytes or more can see that these rows repeat.
  var rng = random.new(1)
  row = rng.bytes(256)
  sample = concat([row, row, row])
  expect tune(sample, each(296, Int.max_value()), ordinary_settings).memory == 296
  expect tune(sample, 295, ordinary_settings).memory < 296
}

test "a tie goes to less memory, and then to the earlier candidate" {
  candidates = [
    Settings { window_bits: 9, length_bits: 1 },
    Settings { window_bits: 5, length_bits: 3 },
    Settings { window_bits: 5, length_bits: 2 },
  ]
  expect tune("", 1000, candidates)
    == Tuning { settings: candidates[1], memory: 72, encoded_size: 2 }
}

test "a tie between other differences, or another window, goes to the earlier candidate" {
  // Each takes 88 bytes, and packs nothing into 3.
  tied = [
    Settings { window_bits: 5, differences: Differences { stride: 16 } },
    Settings { window_bits: 4, differences: Differences { stride: 16, passes: 2 } },
    Settings { window_bits: 5, differences: Differences { stride: 8, passes: 2 } },
  ]
  first = each(0..3)
  expect tune("", 88, tied[first..] + tied[..first])
    == Tuning { settings: tied[first], memory: 88, encoded_size: 3 }
  expect tune("", 87, tied) fails :nothing_fits(88)
}

test "when nothing fits, the failure says what would" {
  expect tune("abc", each(55, 0, -1), ordinary_settings) fails :nothing_fits(56)
  expect tune("abc", 295, [Settings { window_bits: 9 }, Settings {}]) fails :nothing_fits(296)
  expect tune("abc", 1000, []) fails :no_candidates
}
