// The decisions: how large a stretch should be, and when to give up on what's left of one.

import ./blocks { alignment, max_capacity }

pub type ByteCount = Int where 0 <= it <= max_capacity

pub data Tuning {
  // A stretch is sized so that this many would meet its thread's demand for a batch. More refills
  // mean more trips to the lock, and less space stranded at the end.
  target_refills: Int where it >= 1 = 50,
  // How many percent the latest batch counts for in a thread's smoothed demand.
  latest_weight: Int where 1 <= it <= 100 = 35,
  // The least that a thread asks for, however small its demand is.
  min_stretch: ByteCount = 2048,
  // A thread's waste limit starts at its stretch's size divided by this.
  waste_divisor: Int where it >= 1 = 64,
  // The limit rises by this much for each record or list that's placed separately, so that a thread
  // isn't stuck with a remainder that none of its records fit.
  waste_step: ByteCount = 32,
}

// Blends the bytes that a thread used in a batch into its demand, which is none before the first.
internal fn Tuning.smoothed(self, demand: Size?, latest: Size) -> Size {
  earlier = demand else return latest
  (earlier * (100 - @latest_weight) + latest * @latest_weight) / 100
}

// Returns how much room a thread should ask for, once it has used `used` bytes in this batch. A
// thread that has outrun its demand goes by what it has used, so it needn't wait a batch to catch
// up.
internal fn Tuning.wanted_room(self, demand: Size?, used: Size) -> Size {
  max(max(demand else 0, used) / @target_refills, @min_stretch)
}

pub type Overflow = abandon_remainder | place_separately

// Decides what to do about a record that doesn't fit in what remains of a stretch.
pub fn on_overflow(remainder: Size, waste_limit: Size) -> Overflow {
  if remainder < waste_limit { :abandon_remainder } else { :place_separately }
}

// The limit is never 0, so a stretch that's used up exactly is always replaced.
internal fn Tuning.first_waste_limit(self, stretch_size: Size) -> Size {
  max(stretch_size / @waste_divisor, alignment)
}

// Returns how much room a new stretch gets beyond its first record, when `free` bytes of the region
// are left after that record. Even if every thread refills at once, half of that stays unclaimed.
// So stretches shrink as the region fills, and the last of it isn't stranded in just one of them.
pub fn granted_room(wanted: Size, free: Size, threads: Size) -> Size {
  require threads >= 1
  claim result % 8 == 0 and result <= wanted and result * threads * 2 <= free
  claim result + 8 > wanted or (result + 8) * threads * 2 > free

  min(wanted, free / (2 * threads)) & ~(alignment - 1)
}
