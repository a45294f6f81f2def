// Measures a decoder from outside, with an allocator that counts what it's asked for.
// test/reported_memory.sh builds and runs it.

#include "probe.h"
#include <assert.h>
#include <stdlib.h>

static size_t allocated, blocks;

static void *allocate(size_t size) { allocated += size; blocks++; return malloc(size); }
static void *allocate_zeros(size_t size) { allocated += size; blocks++; return calloc(1, size); }
static void *resize(void *block, size_t size) { allocated += size; blocks++; return realloc(block, size); }
static const probe_Allocator counting = {allocate, allocate_zeros, resize, free};

static uint8_t table[100000];

// These two are reset to every setting in turn. One has room for them all, and one takes 300 bytes.
static probe_Decoder largest, small;

static void check_decodes(probe_Decoder *decoder, probe_U8List stream, size_t table_size) {
  size_t consumed = 0, produced = 0;
  probe_Progress progress;
  do {
    uint8_t piece[500];
    probe_Bytes rest = {stream.data + consumed, stream.size - consumed};
    progress = probe_decode(decoder, rest, (probe_MutableBytes){piece, sizeof piece});
    consumed += progress.consumed;
    for (int i = 0; i < progress.produced; i++, produced++) assert(piece[i] == table[produced]);
  } while (progress.status == probe_Status_needs_output);

  assert(progress.status == probe_Status_finished && produced == table_size);
}

static void measure(probe_Settings settings, size_t table_size, size_t memory) {
  probe_U8List stream = probe_encode((probe_Bytes){table, table_size}, &settings);

  allocated = blocks = 0;
  probe_Decoder decoder;
  probe_new_decoder(&settings, &decoder);
  assert(sizeof decoder == 40 && blocks == 1);
  assert(sizeof decoder + allocated == memory && (size_t)probe_decoder_memory(&settings) == memory);

  allocated = 0;
  check_decodes(&decoder, stream, table_size);
  assert(probe_reset_to(&largest, &settings));
  check_decodes(&largest, stream, table_size);
  assert(probe_reset_to(&small, &settings) == (memory <= 300));
  if (memory <= 300) check_decodes(&small, stream, table_size);
  assert(allocated == 0);

  // A whole stream that's over its limit takes only a decoder and a list that grows to the limit.
  for (int64_t max_bytes = 0; max_bytes <= 20000; max_bytes += 10000) {
    allocated = 0;
    assert(probe_is_too_large((probe_Bytes){stream.data, stream.size}, max_bytes));
    assert(allocated <= (size_t)(probe_decoder_memory(&settings) + 2 * max_bytes));
  }

  probe_drop_Decoder(&decoder);
  probe_drop_U8List(&stream);
}

int main(void) {
  probe_use_allocator(&counting);
  probe_new_decoder(&(probe_Settings){15, 8, {true, {.stride = 16, .passes = 2}}}, &largest);
  probe_new_decoder(&(probe_Settings){8, 5, {true, {.stride = 2, .passes = 2}}}, &small);
  for (size_t i = 0; i < sizeof table; i++) table[i] = (uint8_t)(i * i / 5000);
  for (uint8_t window_bits = 4; window_bits <= 15; window_bits++)
    for (uint8_t length_bits = 1; length_bits <= 8; length_bits++) {
      probe_Settings settings = {.window_bits = window_bits, .length_bits = length_bits};
      size_t memory = 40 + ((size_t)1 << window_bits);
      measure(settings, sizeof table, memory);

      // There are 32 times as many of these, so they get a quarter of the table.
      for (uint8_t passes = 1; passes <= 2; passes++)
        for (uint8_t stride = 1; stride <= 16; stride++) {
          settings.differences = (probe_DifferencesOrNone){true, {.stride = stride, .passes = passes}};
          measure(settings, sizeof table / 4, memory + stride * passes);
        }
    }

  probe_drop_Decoder(&largest);
  probe_drop_Decoder(&small);
}
