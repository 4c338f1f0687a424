// The terms that the proofs about stacks use.
part of placement

spec fn Link.joins(self, above: [Slot], below: [Slot]) -> Bool {
  @upper < above.size and @exit < above[@upper].exits.size and @lower < below.size
}

spec fn is_left_of(ranks: [Int], left: Int, right: Int) -> Bool {
  0 <= left < ranks.size and 0 <= right < ranks.size and ranks[left] < ranks[right]
}

spec fn keeps_order(before: [Int], after: [Int]) -> Bool {
  before.size <= after.size and every left in 0..before.size {
    every right in 0..before.size {
      (before[left] < before[right]) == (after[left] < after[right])
    }
  }
}

spec fn Stacks.holds_row(self, row: [Stacked]) -> Bool {
  (every slot in row { slot.stack < @ranks.size }) and every right in 0..row.size {
    every left in 0..right { is_left_of(@ranks, row[left].stack, row[right].stack) }
  }
}

spec fn Stacks.holds_carried(self, carried: Map<Size, Stacked>) -> Bool {
  every right, right_slot in carried {
    right_slot.stack < @ranks.size and every left, left_slot in carried {
      if left < right { is_left_of(@ranks, left_slot.stack, right_slot.stack) }
    }
  }
}
