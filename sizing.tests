test "the first batch sets the demand, and later ones move it by their weight" {
  tuning = Tuning {}
  expect tuning.smoothed(none, 1000) == 1000
  expect tuning.smoothed(1000, 2000) == 1350
  expect tuning.smoothed(1000, 0) == 650
  expect Tuning { latest_weight: 100 }.smoothed(1000, 7) == 7
}

test "a thread asks for a share of its demand, or of what it has used if that's more" {
  tuning = Tuning {}
  expect tuning.wanted_room(none, 0) == 2048
  expect tuning.wanted_room(1_000_000, 0) == 20_000
  expect tuning.wanted_room(1_000_000, 999_999) == 20_000
  expect tuning.wanted_room(1_000_000, 3_000_000) == 60_000
}

test granted_room {
  4096, 1 << 20, 4 => 4096
  4100, 1 << 20, 4 => 4096
  4096, 16_000, 4  => 2000
  4096, 16_000, 1  => 4096
  4096, 63, 4      => 0
  0, 1 << 20, 4    => 0
}
