const kept = Usage { records: 1, record_bytes: 16, refills: 1, stranded_bytes: 48 }

test "the line has forfeited bytes once a record was taken back, even if there are none" {
  start = "1 record, 1 refill, 0 placed separately, 75.00% wasted (0 bytes abandoned, 48 stranded"
  expect "{kept}" == "{start})"
  expect "{Usage { ..kept, taken_back: 2 }}" == "{start}, 0 forfeited), 2 taken back"
}

test "the total adds up what was taken back, and forfeited bytes are both claimed and wasted" {
  threads: List<Usage> = [
    Usage { ..kept, taken_back: 2, forfeited_bytes: 32 },
    Usage { ..kept, taken_back: 1, forfeited_bytes: 8 },
  ]

  total = Figures { threads, unclaimed_bytes: 0 }.total()
  expect total.taken_back == 3 and total.forfeited_bytes == 40
  expect total.claimed_bytes() == 168 and total.wasted_bytes() == 136
}
