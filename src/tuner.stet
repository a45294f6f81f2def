// Tries settings on sample data, and picks the best that fit a memory limit.

import ./encoder { shortest_size }
import ./format { Settings }
import ./matches { Finder, Match }

// The settings, the exact bytes that their decoder takes, and the size of the sample's stream.
pub data Tuning { settings: Settings, memory: Size, encoded_size: Size }

pub type TuneError = no_candidates | nothing_fits(least_memory: Size)

pub TuneError is Shown {
  fn text(self) -> Text {
    match self {
      :no_candidates => "there are no settings to try"
      :nothing_fits(least) =>
        "no settings fit the memory limit, since the smallest decoder takes {least} bytes"
    }
  }
}

// Whether there really are no candidates, or that really is the least memory that one of them
// takes.
pub spec fn TuneError.is_true_of(self, candidates: [Settings]) -> Bool {
  match self {
    :no_candidates => candidates.is_empty()
    :nothing_fits(least) => candidates.any(settings => settings.decoder_memory() == least)
      and candidates.all(settings => settings.decoder_memory() >= least)
  }
}

pub fn tune(sample: [u8], memory_limit: Int, candidates: [Settings]) -> Tuning fails TuneError {
  claim succeeds == candidates.any(settings => settings.decoder_memory() <= memory_limit)
  claim if succeeds {
    candidates.has(result.settings) and result.memory <= memory_limit
  }

  claim if succeeds { is_trial_of(result, sample, result.settings) }

  // Nothing that fits is smaller, or is as small and takes less memory.
  claim if succeeds {
    every other in candidates {
      if other.decoder_memory() <= memory_limit {
        (result.encoded_size, result.memory)
          <= (shortest_size(sample, other.widths()), other.decoder_memory())
      }
    }
  }

  // No candidate before it is as good in both ways.
  claim if succeeds {
    every other in candidates[..candidates.find(result.settings) else 0] {
      other.decoder_memory() != result.memory
        or shortest_size(sample, other.widths()) != result.encoded_size
    }
  }

  claim if fails e { e.is_true_of(candidates) }

  least_memory =
    candidates.map(settings => settings.decoder_memory()).min() else fail :no_candidates
  fitting = candidates.filter(settings => settings.decoder_memory() <= memory_limit)
  trials = try_each(sample, fitting)
  trials.min_by(trial => (trial.encoded_size, trial.memory)) else fail :nothing_fits(least_memory)
}

// Finding the matches is the slow part, so candidates that can share them are tried together. The
// trials stay in the candidates' own order, which settles ties.
fn try_each(sample: [u8], candidates: [Settings]) -> List<Tuning> {
  claim result.size == candidates.size
  claim every i, settings in candidates { is_trial_of(result[i], sample, settings) }

  finder = Finder(sample)
  order = candidates.sorted_indexes((a, b) => a.window_bits < b.window_bits)
  var trials = candidates.map(settings => Tuning { settings, memory: 0, encoded_size: 0 })
  var found = List<Match>(), window_size = 0
  for done, at in order {
    // The matches that are kept are the right ones for the last window.
    invariant window_size == 0 or matches.are_longest(found, sample, window_size)

    // So each trial so far is what it would have been without the sharing.
    invariant every i in 0..done { is_trial_of(trials[order[i]], sample, candidates[order[i]]) }

    settings = candidates[at]
    if settings.window_size() != window_size {
      window_size = settings.window_size()
      found = finder.longest(window_size)
    }

    encoded_size = encoder.stream_size(found, settings.widths(), proof_only(sample))
    trials[at] = Tuning { settings, memory: settings.decoder_memory(), encoded_size }
  }

  trials
}

spec fn is_trial_of(trial: Tuning, sample: [u8], settings: Settings) -> Bool {
  trial.settings == settings
    and trial.memory == settings.decoder_memory()
    and trial.encoded_size == shortest_size(sample, settings.widths())
}
