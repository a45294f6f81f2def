// Chooses between literals and matches, and writes them out.
//
// An importer's `must not panic` needs each index, shift and sum here to be safe by types and short
// claims alone, so some of those repeat part of a longer claim. test/strict_importer.sh checks it.

part proofs/shortest, proofs/writer

import cursor/low_bits { bit_at }
import ./differences
import ./format { Distance, Settings, Widths, literal_bits }
import ./header { widths_byte_bits }
import ./matches { Finder, Match, are_longest }
import ./meaning { have_same_bits, repeats }

// A power of two that exceeds format.longest_match, which is as far ahead as a plan has to look.
const cost_ring_size = 512

// For each position, whether the cheapest way to encode the rest starts with its longest match.
data Plan { uses_match: List<Bool>, stream_size: Size }

// The size of the shortest stream for this data, as `no_stream_is_shorter` proves.
pub spec fn encoded_size(data: [u8], settings: Settings) -> Int {
  packed = meaning.differences_of(data, settings.differences)
  Int(settings.differences is not none) + shortest_size(packed, meaning.widths_of(settings))
}

// The same for an ordinary stream.
pub spec fn shortest_size(data: [u8], widths: Widths) -> Int {
  opaque

  claim 0 <= result <= data.size + data.size / 8 + 3

  (widths_byte_bits + fewest_bits(data, widths, 0) + format.end_bits(widths) + 7) / 8
}

// Returns a stream that's as short as any that these settings allow.
pub fn encode(data: [u8], settings: Settings) -> List<u8> {
  claim meaning.spells_data(result, settings, data)
  claim result.size == encoded_size(data, settings)

  asked = settings.differences else return encode_ordinary(data, settings.widths())
  var stream = encode_ordinary(differences.of(data, asked), settings.widths())
  stream.insert(0, header.to_differences_byte(asked))
  proof meaning.data_is_restored(data, asked)
  stream
}

fn encode_ordinary(data: [u8], widths: Widths) -> List<u8> {
  claim meaning.spells(result, widths, data)
  claim result.size == shortest_size(data, widths)

  found = Finder(data).longest(widths.window_size())
  plan = cheapest_plan(found, widths, proof_only(data))
  var writer = BitWriter {}
  writer.stream.reserve(plan.stream_size)
  writer.write(header.to_widths_byte(widths), widths_byte_bits)

  var at = 0
  while at < data.size {
    invariant writer.is_tidy() and spells_start(writer.bytes(), widths, writer.position(), data, at)
    invariant writer.position() + fewest_bits(data, widths, at)
      == widths_byte_bits + fewest_bits(data, widths, 0)
    decreases data.size - at

    spec (before, bit) = (writer.bytes(), writer.position())
    if plan.uses_match[at] {
      proof match_is_longest_token(data, widths, at, found[at])
      (length, distance) = (min(Int(found[at].length), widths.max_length()), found[at].distance)
      token = match_token(length, distance, widths)
      writer.write(token, format.match_bits(widths))
      proof match_spells_repeat(
        before,
        writer.bytes(),
        widths,
        bit,
        data,
        at,
        token,
        length,
        distance,
      )
      at += length
    } else {
      writer.write(u64(data[at]) << 1, literal_bits)
      proof literal_spells_byte(before, writer.bytes(), widths, bit, data, at)
      at += 1
    }
  }

  spec (before, bit) = (writer.bytes(), writer.position())
  writer.write(1, format.end_bits(widths))
  stream = writer.finish()
  proof end_spells_all(before, stream, widths, bit, data)

  stream
}

// The size of the stream that `encode` would write, given the matches in the settings' window. If
// they ask for differences, the matches are among those.
pub fn stream_size(found: [Match], settings: Settings, data: ProofOnly<List<u8>>) -> Size {
  spec packed = meaning.differences_of(data, settings.differences)

  proved require are_longest(found, packed, settings.window_size())
  claim result == encoded_size(data, settings)

  plan = cheapest_plan(found, settings.widths(), proof_only(packed))
  Int(settings.differences is not none) + plan.stream_size
}

// Works back from the end. Every match costs the same, and min_length is chosen so that encoding
// fewer bytes never costs more. So a match is never worth cutting short, and each position has only
// two choices.
fn cheapest_plan(found: [Match], widths: Widths, data: ProofOnly<List<u8>>) -> Plan {
  proved require are_longest(found, data, widths.window_size())
  claim result.uses_match.size == found.size
  claim result.stream_size <= 2 * found.size + 4
  claim every at in 0..found.size {
    not result.uses_match[at] or found[at].length >= widths.min_length()
  }

  claim result.stream_size == shortest_size(data, widths)
  claim every at in 0..data.size { is_best_choice(data, widths, at, result.uses_match[at]) }

  (min_length, max_length) = (widths.min_length(), widths.max_length())
  match_bits = format.match_bits(widths)
  var uses_match = List.filled(found.size, false)

  // The bits that it takes to encode everything from a position on.
  var costs = [0; cost_ring_size], cost = 0
  for at, longest in reverse found {
    // Nothing costs more than literals would, and no chosen match is too short to write.
    invariant 0 <= cost <= literal_bits * (found.size - at)
    invariant costs.all(each => 0 <= each <= literal_bits * (found.size - at))
    invariant every later in 0..found.size {
      not uses_match[later] or found[later].length >= min_length
    }

    invariant cost == fewest_bits(data, widths, at)
    invariant every later in at..at + cost_ring_size {
      costs[later % cost_ring_size] == fewest_bits(data, widths, later)
    }

    invariant every later in at..data.size {
      is_best_choice(data, widths, later, uses_match[later])
    }

    proof match_is_longest_token(data, widths, at, longest)

    length = min(Int(longest.length), max_length)
    by_match = match_bits + costs[(at + length) % cost_ring_size]
    by_literal = literal_bits + cost
    is_match_better = (length >= min_length) & (by_match <= by_literal)
    cost = if is_match_better { by_match } else { by_literal }
    costs[at % cost_ring_size] = cost
    uses_match[at] = is_match_better
  }

  Plan { uses_match, stream_size: (widths_byte_bits + cost + format.end_bits(widths)).ceil_div(8) }
}

fn match_token(length: Size, distance: Distance, widths: Widths) -> u64 {
  require widths.min_length() <= length <= widths.max_length()
  proved require distance <= widths.window_size()
  claim is_match_token(result, length, distance, widths)

  length_code = u64(length - widths.min_length() + 1)
  1 | (length_code << 1) | (u64(distance - 1) << (1 + widths.length_bits))
}

data BitWriter { stream: List<u8> = [], pending: u64 = 0, pending_bits: Size = 0 }
  where pending_bits < 32

inline fn BitWriter.write(edit self, token: u64, bits: Size) {
  require bits <= 32
  proved require @is_tidy() and token >> bits == 0
  claim @is_tidy() and @position() == (old self).position() + bits
  claim have_same_bits((old self).bytes(), @bytes(), (old self).position())
  claim low_bits.word_matches(token, @bytes(), (old self).position(), 0, bits)

  proof token_joins_pending(@stream, @pending, @pending_bits, token, bits)
  @pending |= token << @pending_bits
  @pending_bits += bits
  if @pending_bits >= 32 {
    @stream.put_le32(u32.wrap(@pending))
    proof flush_keeps_bits(old @stream, @pending, @stream, 4)
    @pending >>= 32
    @pending_bits -= 32
  }
}

fn BitWriter.finish(take self) -> List<u8> {
  proved require @is_tidy()
  claim result.size == (@position() + 7) / 8 and have_same_bits(@bytes(), result, 8 * result.size)
  claim every i in @position()..8 * result.size { bit_at(result, i) == 0 }

  spec start = @stream
  for i in 0..@pending_bits.ceil_div(8) {
    invariant @stream.size == start.size + i and start.is_prefix_of(@stream)

    @stream.push(u8.wrap(@pending >> (8 * i)))
  }

  @stream
}
