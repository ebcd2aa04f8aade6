// Times the three things that are done with a batch, for calls.stet and odd_loads.stet.

import stretches { Arena }

// How long it takes to add a batch's records, to walk them, and to look each one up.
pub type Laps = [Duration; 3]

// `fill` adds the batch's records, and pushes their addresses. The caller keeps that list from one
// batch to the next, so that growing it isn't timed again.
pub fn time_batch<E>(
  edit arena: Arena,
  edit addresses: List<Int>,
  fill: fn(edit Arena, edit List<Int>) fails E,
) -> Laps {
  addresses.clear()
  start = Clock.monotonic()
  fill(edit arena, edit addresses)
  batch = arena.end_batch()
  built = Clock.monotonic()

  var bytes = 0
  for record in batch.walk() { bytes += record.payload.size }
  walked = Clock.monotonic()

  // A large prime stride scatters the lookups.
  for at in 0..addresses.size {
    record = batch.record_at(addresses[at * 1_000_003 % addresses.size])
    bytes -= record?.payload.size else panic("a record is missing")
  }

  laps = [built - start, walked - built, Clock.monotonic() - walked]
  if bytes != 0 { panic("the walk and the lookups disagree") }
  laps
}

// Prints the nanoseconds that each record took, to this many decimal places.
pub fn print(name: Str, laps: Laps, records: Int, places: u8) {
  each = laps.map(lap => (lap.float_seconds() * 1e9 / F64(records)).to_fixed(places))
  Console.print("{name}: add {each[0]}, walk {each[1]}, look up {each[2]}")
}
