// Why sums and differences undo each other, and why the start of one gives the start of the other.

part of meaning

pub proof fn start_gives_start_of_sums(start: [u8], bytes: [u8], stride: Int) {
  require start.is_prefix_of(bytes)
  decreases bytes.size
  claim sums(start, stride).is_prefix_of(sums(bytes, stride))

  if start.size < bytes.size {
    start_gives_start_of_sums(start, bytes[..bytes.size - 1], stride)
  }
}

pub proof fn sum_at(bytes: [u8], stride: Int, at: Int) {
  require stride >= 1, 0 <= at < bytes.size

  whole = sums(bytes, stride)
  claim whole[at] == bytes[at] +% byte_or_zero(whole, at - stride)
}

proof fn pass_undoes_sums(bytes: [u8], stride: Int) {
  require stride >= 1
  claim one_pass(sums(bytes, stride), stride) == bytes
}

proof fn sums_undo_pass_at(data: [u8], stride: Int, at: Int) {
  require stride >= 1, 0 <= at < data.size
  decreases at
  claim sums(one_pass(data, stride), stride)[at] == data[at]

  sum_at(one_pass(data, stride), stride, at)
  if at >= stride { sums_undo_pass_at(data, stride, at - stride) }
}

proof fn sums_undo_pass(data: [u8], stride: Int) {
  require stride >= 1
  claim sums(one_pass(data, stride), stride) == data

  prove every at in 0..data.size { sums(one_pass(data, stride), stride)[at] == data[at] } by {
    sums_undo_pass_at(data, stride, at)
  }
}

pub proof fn data_is_restored(data: [u8], differences: Differences?) {
  claim data_of(differences_of(data, differences), differences) == data

  if differences is some(asked) { sums_undo_pass(data, asked.stride) }
}

pub proof fn differences_are_unique(bytes: [u8], differences: Differences?) {
  claim differences_of(data_of(bytes, differences), differences) == bytes

  if differences is some(asked) { pass_undoes_sums(bytes, asked.stride) }
}

pub proof fn start_gives_start_of_data(start: [u8], bytes: [u8], differences: Differences?) {
  require start.is_prefix_of(bytes)
  claim data_of(start, differences).is_prefix_of(data_of(bytes, differences))
}
