// What a batch cost in trips to the lock and in wasted space.

// The figures for one thread, or their totals. Each byte that was claimed from the region is in
// just one of `record_bytes`, `abandoned_bytes`, `stranded_bytes` and `forfeited_bytes`.
pub data Usage {
  // These two count only the records that were kept. The bytes include headers and padding.
  records: Size = 0,
  record_bytes: Size = 0,
  // The stretches that were claimed, including the first.
  refills: Size = 0,
  placed_separately: Size = 0,
  // The remainders that were given up for a new stretch.
  abandoned_bytes: Size = 0,
  // What was left of the last stretch when the batch ended.
  stranded_bytes: Size = 0,
  // The records of groups that failed.
  taken_back: Size = 0,
  // The space of those that weren't in the current stretch, with their headers and padding.
  forfeited_bytes: Size = 0,
}

pub fn Usage.wasted_bytes(self) -> Size { @abandoned_bytes + @stranded_bytes + @forfeited_bytes }

pub fn Usage.claimed_bytes(self) -> Size {
  claim result == claimed_by(self)

  @record_bytes + @wasted_bytes()
}

internal spec fn claimed_by(usage: Usage) -> Int {
  usage.record_bytes + usage.abandoned_bytes + usage.stranded_bytes + usage.forfeited_bytes
}

internal spec fn claimed_by_all(threads: [Usage]) -> Int { threads.sum(usage => claimed_by(usage)) }

pub Usage is Shown {
  fn text(self) -> Text {
    percent = if @claimed_bytes() == 0 {
      0.0
    } else {
      100.0 * F64(@wasted_bytes()) / F64(@claimed_bytes())
    }

    line = "{@records.with_noun("record", "records")}, {@refills.with_noun("refill", "refills")}, "
      + "{@placed_separately} placed separately, {percent.to_fixed(2)}% wasted "
      + "({@abandoned_bytes} bytes abandoned, {@stranded_bytes} stranded"
    if @taken_back == 0 { return "{line})" }
    "{line}, {@forfeited_bytes} forfeited), {@taken_back} taken back"
  }
}

// `threads` has each thread's figures, by its number.
pub data Figures { threads: List<Usage>, unclaimed_bytes: Size }

pub fn Figures.total(self) -> Usage {
  claim claimed_by(result) == claimed_by_all(@threads)

  Usage {
    records: @threads.sum(usage => usage.records),
    record_bytes: @threads.sum(usage => usage.record_bytes),
    refills: @threads.sum(usage => usage.refills),
    placed_separately: @threads.sum(usage => usage.placed_separately),
    abandoned_bytes: @threads.sum(usage => usage.abandoned_bytes),
    stranded_bytes: @threads.sum(usage => usage.stranded_bytes),
    taken_back: @threads.sum(usage => usage.taken_back),
    forfeited_bytes: @threads.sum(usage => usage.forfeited_bytes),
  }
}
