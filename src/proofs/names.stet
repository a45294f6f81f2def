// Why sorting the valleys' names sorts the valleys.

part of suffixes

// Whether the kept positions are in the same order as in the whole list.
spec fn keeps_order(whole: [i32], kept: [i32]) -> Bool {
  every j in 0..kept.size {
    every i in 0..j { index_in(whole, kept[i]) < index_in(whole, kept[j]) }
  }
}

spec fn is_increasing(valleys: [i32]) -> Bool {
  every j in 0..valleys.size {
    every i in 0..j { valleys[i] < valleys[j] }
  }
}

proof fn valleys_keep_stretch_order(text: [i32], order: [i32], sorted: [i32]) {
  require lists_all(order, text.size), is_in_order_by_stretch(text, order)
  require lists_valleys(text, sorted), keeps_order(order, sorted)
  claim is_in_order_by_stretch(text, sorted)
}

// No two valleys are adjacent, and none is first or last.
proof fn valleys_are_few(text: [i32], valleys: [i32]) {
  require lists_valleys(text, valleys)
  claim valleys.size <= text.size / 2

  pigeonhole_in_range(valleys, at => at / 2, 0, text.size / 2)
}

proof fn valley_lists_have_one_size(text: [i32], one: [i32], another: [i32]) {
  require lists_valleys(text, one), lists_valleys(text, another)
  claim one.size == another.size

  pigeonhole_in_range(one, at => index_in(another, at), 0, another.size)
  pigeonhole_in_range(another, at => index_in(one, at), 0, one.size)
}

proof fn stretch_is_to_next(text: [i32], valleys: [i32], i: Int) {
  require lists_valleys(text, valleys), is_increasing(valleys), 0 <= i < valleys.size

  end = if i + 1 < valleys.size { valleys[i + 1] + 1 } else { text.size }
  claim 0 < valleys[i] and valleys[i] + 1 < end <= text.size
  claim (end < text.size) == (i + 1 < valleys.size)
  claim stretch_at(text, valleys[i]) == text[valleys[i]..end]
}

// Whether two valleys' names say which is less, unless their stretches are the same.
spec fn names_agree(text: [i32], a: Int, a_name: Int, b: Int, b_name: Int) -> Bool {
  opaque

  if a_name == b_name {
    stretch_at(text, a) == stretch_at(text, b)
  } else if a_name < b_name {
    is_less(text, a, b)
  } else {
    is_less(text, b, a)
  }
}

spec fn are_names(text: [i32], valleys: [i32], names: [i32]) -> Bool {
  names.size == valleys.size and every i in 0..names.size {
    every j in 0..names.size {
      names_agree(text, valleys[i], names[i], valleys[j], names[j])
    }
  }
}

// Whether the first of the sorted valleys have been given these names, the last of which is shared
// by those from `run` on.
spec fn is_named_so_far(text: [i32], sorted: [i32], given: [Int], run: Int, count: Int) -> Bool {
  opaque

  claim if result {
    0 <= count <= given.size <= sorted.size and (count == 0) == (given.size == 0)
  }

  done = given.size
  0 <= count <= done <= sorted.size
    and (count == 0) == (done == 0)
    and (done == 0 or 0 <= run < done)
    and (every i in 0..done {
      0 <= given[i] < count and (given[i] == count - 1) == (i >= run)
    })
    and (done == 0
      or run == 0
      or stretch_at(text, sorted[run - 1]) != stretch_at(text, sorted[done - 1]))
    and (count < done or every i in 0..done { given[i] == i })
    and every i in 0..done {
      every j in 0..done { names_agree(text, sorted[i], given[i], sorted[j], given[j]) }
    }
}

proof fn naming_steps(
  text: [i32],
  sorted: [i32],
  given: [Int],
  run: Int,
  count: Int,
  is_new: Bool,
) {
  done = given.size

  require is_in_order_by_stretch(text, sorted), done < sorted.size
  require is_named_so_far(text, sorted, given, run, count)
  require is_new
    == (done == 0 or stretch_at(text, sorted[done]) != stretch_at(text, sorted[done - 1]))

  name = if is_new { count } else { count - 1 }
  claim is_named_so_far(text, sorted, given + [name], if is_new { done } else { run }, name + 1)
}

proof fn naming_ends(
  text: [i32],
  valleys: [i32],
  sorted: [i32],
  names: [i32],
  given: [Int],
  run: Int,
  count: Int,
) {
  require lists_valleys(text, valleys), lists_valleys(text, sorted)
  require is_named_so_far(text, sorted, given, run, count)
  require given.size == sorted.size, names.size == valleys.size
  require every i in 0..given.size { names[index_in(valleys, sorted[i])] == given[i] }
  claim are_names(text, valleys, names) and every i in 0..names.size { 0 <= names[i] < count }
  claim count < sorted.size or is_in_order(text, sorted)
}

proof fn names_sort_valleys(text: [i32], valleys: [i32], names: [i32], i: Int, j: Int) {
  require lists_valleys(text, valleys), is_increasing(valleys), are_names(text, valleys, names)
  require 0 <= i < names.size, 0 <= j < names.size, is_less(names, i, j)
  decreases names.size - i
  claim is_less(text, valleys[i], valleys[j])

  unfold names_agree(text, valleys[i], names[i], valleys[j], names[j])
  if names[i] < names[j] { return }

  stretch_is_to_next(text, valleys, i)
  (a, b, size) = (Int(valleys[i]), Int(valleys[j]), stretch_at(text, valleys[i]).size)

  if i + 1 == names.size {
    // The last stretch ends the text, so its suffix is the start of the other.
    same_start_is_skipped(text, a, b, size)
  } else {
    names_sort_valleys(text, valleys, names, i + 1, j + 1)
  }
}

// `sorted` has the valleys in the order of their names' suffixes.
proof fn sorted_names_sort_valleys(
  text: [i32],
  valleys: [i32],
  names: [i32],
  order: [i32],
  sorted: [i32],
) {
  require lists_valleys(text, valleys), is_increasing(valleys), are_names(text, valleys, names)
  require lists_all(order, names.size), is_in_order(names, order)
  require sorted.size == order.size, every i in 0..order.size { sorted[i] == valleys[order[i]] }
  claim lists_valleys(text, sorted) and is_in_order(text, sorted)

  prove every j in 0..sorted.size {
    every i in 0..j { is_less(text, sorted[i], sorted[j]) }
  } by {
    names_sort_valleys(text, valleys, names, order[i], order[j])
  }

  prove every i in 0..sorted.size { index_in(sorted, sorted[i]) == i }
}
