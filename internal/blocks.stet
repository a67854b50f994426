// Finds the candidates whose likeness reaches a bar. The products are taken in blocks, and each
// block's peak is the highest likeness of its candidates, so a search skips most blocks unread.

part of products

const block_size = 256
const lanes = 8

// Returns the latest candidate before `end` whose likeness reaches the bar.
pub fn Products.contender_before(self, end: Int, bar: F64) -> Int? {
  require 0 <= end <= @likeness.size

  claim if result is some(index) { 0 <= index < end }
  claim if result is some(index) { @reaches(index, bar) }
  claim every index in (result else -1) + 1..end { not @reaches(index, bar) }

  // In the worst case, every candidate is a contender.
  if end > 0 and @likeness[end - 1] >= bar and not @is_set_aside(end - 1) { return end - 1 }

  for block in reverse 0..end.ceil_div(block_size) {
    if @peaks[block] < bar { continue }
    for index in reverse block * block_size..min((block + 1) * block_size, end) {
      if @likeness[index] >= bar and not @is_set_aside(index) { return index }
    }
  }

  none
}

// The candidate with the highest likeness. A search that starts there has the least left to
// compare.
pub fn Products.likeliest(self) -> Int {
  proved require any index in 0..@likeness.size { not @is_set_aside(index) }

  claim 0 <= result < @likeness.size and not @is_set_aside(result)
  claim every index, likeness in @likeness {
    @is_set_aside(index) or not (likeness > @likeness[result])
  }

  @contender_before(@likeness.size, highest(@peaks))
    else panic("each peak is a candidate's likeness")
}

simd fn Products.count_contenders(self, bar: F64) -> Int {
  var total = 0
  for block, peak in @peaks {
    invariant 0 <= total <= block * block_size

    if peak < bar { continue }
    from = block * block_size
    to = min(from + block_size, @likeness.size)
    total += if @aside.is_empty() {
      @likeness[from..to].count(likeness => likeness >= bar)
    } else {
      remaining(@likeness[from..to], @aside[from..to]).count(likeness => likeness >= bar)
    }
  }

  total
}

fn peaks_of(likeness: [F64], aside: [Bool]) -> List<F64> {
  require aside.is_empty() or aside.size == likeness.size

  claim result.size == likeness.size.ceil_div(block_size)
  claim every peak in result { not peak.is_nan() }
  claim every i, value in likeness { aside.get(i) == true or not (value > result[i / block_size]) }

  var peaks = List<F64>()
  for from in 0..likeness.size by block_size {
    peaks.push(peak_of(likeness, aside, from, min(from + block_size, likeness.size)))
  }

  peaks
}

fn peak_of(likeness: [F64], aside: [Bool], from: Size, to: Size) -> F64 {
  require from <= to <= likeness.size, to - from <= block_size
  require aside.is_empty() or aside.size == likeness.size

  claim not result.is_nan()
  claim every i in from..to { aside.get(i) == true or not (likeness[i] > result) }

  if aside.is_empty() { return highest(likeness[from..to]) }
  highest(remaining(likeness[from..to], aside[from..to]))
}

// A whole block, with minus infinity wherever it has no candidate.
simd fn remaining(likeness: [F64], aside: [Bool]) -> [F64; block_size] {
  require aside.size == likeness.size, likeness.size <= block_size

  var block = [-F64.infinity(); block_size]
  for i, value in likeness {
    block[i] = if aside[i] { -F64.infinity() } else { value }
  }

  block
}

simd fn highest(values: [F64]) -> F64 {
  claim not result.is_nan() and every value in values { not (value > result) }

  var tops = [-F64.infinity(); lanes], at: Size = 0
  while at + lanes <= values.size {
    invariant at % lanes == 0 and at <= values.size

    for k in 0..lanes {
      invariant every top in tops { not top.is_nan() }
      invariant every i in 0..at + k { not (values[i] > tops[i % lanes]) }

      tops[k] = if values[at + k] > tops[k] { values[at + k] } else { tops[k] }
    }

    at += lanes
  }

  var top = -F64.infinity()
  for value in tops {
    top = if value > top { value } else { top }
  }

  for value in values[at..] {
    top = if value > top { value } else { top }
  }

  top
}
