// Tries settings on sample data, and picks the best that fit a memory limit.

import ./differences
import ./encoder
import ./format { Differences, Settings }
import ./header
import ./matches { Finder, Match }
import ./meaning

// The settings, their decoder_memory(), and the size of the sample's stream. `memory` leaves out
// whatever an allocator adds.
pub data Tuning { settings: Settings, memory: Size, encoded_size: Size }

pub type TuneError = no_candidates | nothing_fits(least_memory: Size)

pub TuneError is Shown {
  fn text(self) -> Text {
    match self {
      :no_candidates => "there are no settings to try"
      :nothing_fits(least) =>
        "no settings fit the memory limit, since the smallest decoder takes {least} bytes"
    }
  }
}

// Whether there really are no candidates, or that really is the least memory that one of them
// takes.
pub spec fn TuneError.is_true_of(self, candidates: [Settings]) -> Bool {
  match self {
    :no_candidates => candidates.is_empty()
    :nothing_fits(least) => candidates.any(settings => settings.decoder_memory() == least)
      and candidates.all(settings => settings.decoder_memory() >= least)
  }
}

// Its claims are on tinywindow.tune, whose proof reads this code.
pub fn tune(sample: [u8], memory_limit: Int, candidates: [Settings]) -> Tuning fails TuneError {
  least_memory =
    candidates.map(settings => settings.decoder_memory()).min() else fail :no_candidates
  fitting = candidates.filter(settings => settings.decoder_memory() <= memory_limit)
  trials = try_each(sample, fitting)
  trials.min_by(trial => (trial.encoded_size, trial.memory)) else fail :nothing_fits(least_memory)
}

// Finding the matches is the slow part, so candidates that can share them are tried together. The
// trials stay in the candidates' own order, which settles ties.
fn try_each(sample: [u8], candidates: [Settings]) -> List<Tuning> {
  claim result.size == candidates.size
  claim every i, settings in candidates { is_trial_of(result[i], sample, settings) }

  order = candidates.sorted_indexes((a, b) => sharing_key(a) < sharing_key(b))
  var trials = candidates.map(settings => Tuning { settings, memory: 0, encoded_size: 0 })
  var finder = Finder([]), found = List<Match>(), last: Settings? = none
  for done, at in order {
    // The matches that are kept are the right ones for the last candidate.
    invariant if last is some(tried) {
      finder.data == meaning.differences_of(sample, tried.differences)
        and matches.are_longest(found, finder.data, tried.window_size())
    }

    // So each trial so far is what it would have been without the sharing.
    invariant every i in 0..done { is_trial_of(trials[order[i]], sample, candidates[order[i]]) }

    settings = candidates[at]
    shares_finder = last is some(tried) and tried.differences == settings.differences
    if not shares_finder { finder = finder_for(sample, settings.differences) }
    if not shares_finder or last?.window_bits != settings.window_bits {
      found = finder.longest(settings.window_size())
    }

    last = settings
    encoded_size = encoder.stream_size(found, settings, proof_only(sample))
    trials[at] = Tuning { settings, memory: settings.decoder_memory(), encoded_size }
  }

  trials
}

fn sharing_key(settings: Settings) -> (u8, u8) {
  (header.to_differences_byte(settings.differences), settings.window_bits)
}

fn finder_for(sample: [u8], asked: Differences?) -> Finder {
  claim result.data == meaning.differences_of(sample, asked)

  Finder(differences.of(sample, asked else return Finder(sample)))
}

spec fn is_trial_of(trial: Tuning, sample: [u8], settings: Settings) -> Bool {
  trial.settings == settings
    and trial.memory == settings.decoder_memory()
    and trial.encoded_size == encoder.encoded_size(sample, settings)
}
