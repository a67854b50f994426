import oddest { Profile }

// These have mean 0, the same size and no correlation, so they span a circle of shapes.
const across = [7.0, -1.0, -5.0, 3.0, 1.0, -7.0, 5.0, -3.0]
const up = [1.0, 7.0, 3.0, 5.0, -7.0, -1.0, -3.0, -5.0]

// A stretch that scores `distance` times the square root of the length against `across`.
fn stretch_at(distance: F64) -> List<F64> {
  angle = 2.0 * (distance / 2.0).asin()
  List.filled_by(8, i => angle.cos() * across[i] + angle.sin() * up[i])
}

// Adds a stretch for each item, which says how many ties farther than `base` it is from `across`.
// Returns which of them `across` is then matched with.
fn chosen(base: F64, ties: [F64]) -> Int {
  var profile = Profile.new(8, 1000, 8)
  for extra in ties { _ = profile.add_all(stretch_at(base + extra * 1e-9)) }
  found = profile.add_all(across).last() else panic("the warm-up is over")
  expect found.precedent % 8 == 0
  found.precedent / 8
}

const bases = [0.0, 5e-10, 1e-6, 0.01, 0.3, 0.6]

test "a later precedent wins if it's within a tie of the closest, and not if it's just beyond" {
  base = each(bases)
  expect chosen(base, [0.0, 0.99]) == 1
  expect chosen(base, [0.0, 1.01]) == 0
}

test "in a chain of near ties, a tie is measured from the closest" {
  base = each(bases)
  expect chosen(base, [0.0, 0.8, 1.6]) == 1
  expect chosen(base, [0.0, 0.6, 1.2, 1.8, 2.4]) == 1
}

test "four near ties in any order go to the latest that's tied with the closest" {
  base = each(bases)
  for digits in 0..256 {
    steps = List.filled_by(4, i => (digits >> (2 * i)) & 3)
    closest = steps.min() else panic("it isn't empty")
    expect steps.find_last_where(step => step <= closest + 1)
      == chosen(base, steps.map(step => 0.7 * F64(step)))
  }
}

test "a tie is found several blocks of candidates away from the closest" {
  far = List.filled(40, 1e7)
  expect chosen(each(bases), [0.0] + far + [0.8] + far + [1.6]) == 41
}
