// Finds the candidates whose likeness reaches a bar. The products are taken in blocks, and each
// block's peak is the highest likeness of its candidates, so a search skips most blocks unread.

part of products

const block_size = 256
const lanes = 8

// Returns the latest candidate before `end` whose likeness reaches the bar.
pub fn Products.contender_before(self, end: Int, bar: F64) -> Int? {
  require 0 <= end <= @likeness.size

  claim if result is some(index) { 0 <= index < end }
  claim if result is some(index) { @reaches(index, bar) }
  claim every index in (result else -1) + 1..end { not @reaches(index, bar) }

  // In the worst case, every candidate is a contender.
  if end > 0 and @likeness[end - 1] >= bar and not @aside[end - 1] { return end - 1 }

  for block in reverse 0..end.ceil_div(block_size) {
    if @peaks[block] < bar { continue }
    from = block * block_size
    for i, likeness in reverse @likeness[from..min(from + block_size, end)] {
      if likeness >= bar and not @aside[from + i] { return from + i }
    }
  }

  none
}

// The candidate with the highest likeness. A search that starts there has the least left to
// compare.
pub fn Products.likeliest(self) -> Int {
  proved require any index in 0..@likeness.size { not @aside[index] }

  claim 0 <= result < @likeness.size and not @aside[result]
  claim every index, likeness in @likeness { @aside[index] or not (likeness > @likeness[result]) }

  @contender_before(@likeness.size, highest(@peaks))
    else panic("each peak is a candidate's likeness")
}

fn Products.count_contenders(self, bar: F64) -> Int {
  var total = 0
  for block, peak in @peaks {
    invariant 0 <= total <= block * block_size

    if peak < bar { continue }
    from = block * block_size
    to = min(from + block_size, @likeness.size)
    total += count_reaching(@likeness[from..to], @aside[from..to], bar)
  }

  total
}

simd fn count_reaching(likeness: [F64], aside: [Bool], bar: F64) -> Int {
  require aside.size == likeness.size

  claim 0 <= result <= likeness.size

  var total = 0
  for i, value in likeness {
    total += if aside[i] { 0 } else { Int(value >= bar) }
  }

  total
}

fn peaks_of(likeness: [F64], aside: [Bool]) -> List<F64> {
  require aside.size == likeness.size

  claim result.size == likeness.size.ceil_div(block_size)
  claim every peak in result { not peak.is_nan() }
  claim every i, value in likeness { aside[i] or not (value > result[i / block_size]) }

  var peaks = List<F64>()
  for from in 0..likeness.size by block_size {
    to = min(from + block_size, likeness.size)
    peaks.push(peak_of(likeness[from..to], aside[from..to]))
  }

  peaks
}

// The highest likeness of a block's candidates, or minus infinity if it has none.
simd fn peak_of(likeness: [F64], aside: [Bool]) -> F64 {
  require aside.size == likeness.size, likeness.size <= block_size

  claim not result.is_nan() and every i, value in likeness { aside[i] or not (value > result) }

  // Masking every block would make a healthy stream up to a tenth slower.
  if not aside.has(true) { return highest(likeness) }

  var block = [-F64.infinity(); block_size]
  for i, value in likeness {
    block[i] = if aside[i] { -F64.infinity() } else { value }
  }

  highest(block)
}

simd fn highest(values: [F64]) -> F64 {
  claim not result.is_nan() and every value in values { not (value > result) }

  if values.size < lanes { return highest_of_few(values) }

  // Rows are taken four at a time while they last, so that each needn't wait for the one before.
  var tops = [-F64.infinity(); lanes], at: Size = 0
  while at + 4 * lanes <= values.size {
    invariant at % lanes == 0 and at <= values.size and are_tops_of(tops, values, 0, at)

    var group = [-F64.infinity(); lanes]
    for row in 0..4 {
      invariant are_tops_of(group, values, at, at + row * lanes)

      raise(edit group, values[at + row * lanes..])
    }

    raise(edit tops, group)
    at += 4 * lanes
  }

  while at + lanes <= values.size {
    invariant at % lanes == 0 and at <= values.size and are_tops_of(tops, values, 0, at)

    raise(edit tops, values[at..])
    at += lanes
  }

  higher(highest_of_few(tops), highest_of_few(values[at..]))
}

spec fn are_tops_of(tops: [F64; lanes], values: [F64], from: Int, to: Int) -> Bool {
  require 0 <= from, to <= values.size

  (every top in tops { not top.is_nan() })
    and every i in from..to { not (values[i] > tops[i % lanes]) }
}

inline fn highest_of_few(values: [F64]) -> F64 {
  claim not result.is_nan() and every value in values { not (value > result) }

  var top = -F64.infinity()
  for value in values { top = higher(top, value) }
  top
}

inline fn raise(edit tops: [F64; lanes], row: [F64]) {
  require row.size >= lanes

  claim every k in 0..lanes { identical(tops[k], higher((old tops)[k], row[k])) }

  for k in 0..lanes { tops[k] = higher(tops[k], row[k]) }
}

inline fn higher(top: F64, value: F64) -> F64 {
  if value > top { value } else { top }
}
