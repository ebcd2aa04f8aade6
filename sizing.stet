// The decisions: how large a stretch should be, and when to give up on what's left of one.

import ./blocks { alignment, max_capacity }

pub type ByteCount = Int where 0 <= it <= max_capacity

pub data Tuning {
  // The smallest stretch that's worth a trip to the lock.
  min_stretch: ByteCount = 2048,
  // A thread's waste limit starts at its stretch's size divided by this.
  waste_divisor: Int where it >= 1 = 64,
  // The limit rises by this much for each record that's placed separately, so that a thread isn't
  // stuck with a remainder that none of its records fit.
  waste_step: ByteCount = 32,
}

pub type Overflow = abandon_remainder | place_separately

// Decides what to do about a record that doesn't fit in what remains of a stretch.
pub fn on_overflow(remainder: Size, waste_limit: Size) -> Overflow {
  if remainder < waste_limit { :abandon_remainder } else { :place_separately }
}

// The limit is never 0, so a stretch that's used up exactly is always replaced.
internal fn Tuning.first_waste_limit(self, stretch_size: Size) -> Size {
  max(stretch_size / @waste_divisor, alignment)
}

// Returns how much room a new stretch gets beyond its first record, when `free` bytes of the region
// are left after that record.
pub fn granted_room(wanted: Size, free: Size) -> Size { min(wanted, free) & ~(alignment - 1) }
