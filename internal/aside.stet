// Keeps a flag for each earlier stretch, which says whether an incident sets it aside. The search
// reads them all after every reading, so they're kept up to date instead of being worked out.

import ../oddest { is_set_aside }
import ./incidents { Incidents }
import ./recent { Recent }

pub type Aside {
  pub readonly length: Int,
  pub readonly history: Int,
  // How many readings have been added.
  pub readonly count: Size = 0,
  kept: Recent<Bool>,
}
  claim 2 <= @length <= @history / 2 and @kept.capacity == @history - 2 * @length + 1
  claim @flags().size == max(0, min(@count, @history) - 2 * @length + 1)

pub fn Aside.new(length: Int, history: Int) -> Aside {
  require 2 <= length <= history / 2

  Aside { length, history, kept: Recent.new(history - 2 * length + 1) }
}

// One for each stretch in the history that ends before the newest one starts, oldest first.
pub fn Aside.flags(self) -> [Bool] { @kept.items() }

// The position of the first flag's stretch.
pub fn Aside.oldest(self) -> Int { max(0, @count - @history) }

pub spec fn Aside.agrees_with(self, raised: Incidents) -> Bool {
  every index, flag in @flags() {
    flag == is_set_aside(@oldest() + index, raised.listed, @length)
  }
}

// Moves on by one reading, before the stretch that ends with it is scored.
pub fn Aside.advance(edit self, raised: Incidents) {
  proved require raised.length == @length, @agrees_with(raised)
  proved require raised.listed.is_empty() or raised.next == @count - @length + 1

  claim @length == old @length and @history == old @history and @count == old @count + 1
  claim @agrees_with(raised)

  // The stretch that ends just before the newest one is now an earlier stretch. No later alarm can
  // reach it, and an incident is at least a stretch long, so only the last two can touch it.
  @count += 1
  start = @count - 2 * @length
  if start < 0 { return }
  @kept.push(
    raised.listed.last_items(2).any(incident => not incident.is_accepted and start <= incident.end)
  )
}

// Works every flag out afresh, after an incident has been accepted.
pub fn Aside.rebuild(edit self, raised: Incidents) {
  proved require raised.length == @length

  claim @length == old @length and @history == old @history and @count == old @count
  claim @agrees_with(raised)

  var flags = List.filled(@flags().size, false)
  for incident in raised.listed {
    if incident.is_accepted { continue }
    first = max(0, incident.start - @length + 1 - @oldest())
    for index in first..min(flags.size, incident.end + 1 - @oldest()) { flags[index] = true }
  }

  @kept.reset(flags)
}

// Whether there are earlier stretches, and every one of them is set aside.
pub fn Aside.leaves_no_candidate(self) -> Bool {
  claim result == (not @flags().is_empty() and every flag in @flags() { flag })

  // The latest one is usually a candidate. Looking at it first saves a scan past an old incident.
  @flags().last() == true and not @flags().has(false)
}
