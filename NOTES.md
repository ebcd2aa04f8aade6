# Notes

## Open questions
- **Must the region be one piece of memory?** We took it to be one range of addresses with one capacity, and each thread keeps its records' bytes in memory of its own. Stet doesn't let two threads write to one list, so the alternative is to copy each full stretch into such a list under the lock. In a trial on four cores, that took over twice as long.
- **Is a thread's last remainder "abandoned"?** We took it not to be. It's the space that SPEC.md calls stranded at the end, so it may be above the waste limit, and the figures count it separately.

## Rules that must always hold
1. A remainder is abandoned only when it's below that thread's current waste limit.
2. Once the threads have stopped, a walk from the start visits every record exactly once, with the bytes that it was given.
3. Allocation within a private stretch never takes the shared lock.
4. No part of the region is given out twice, and no more is given out than the region has.
5. A record is refused only if it fits neither in its thread's stretch nor in the unclaimed part of the region, and a refusal loses nothing.
6. A batch's figures account for every byte of the region.

## Other rules
- A thread can be refused while other threads' stretches still have room, since those are private.
- A record can't be changed once it has been added, so no caller can damage a header.
- If the body of `work` fails, its records stay in the batch.
- If a thread is stopped inside `work`, as by a panic in `tasks.isolated`, `end_batch` discards the whole batch and fails with `ThreadLost`, which names the lowest such thread. The arena can then be used again.
- A buffer has to be used under its own arena's `with`. If it claims space from another, `end_batch` panics.
- A batch in which a thread adds nothing counts as a demand of 0, and records that were refused don't count toward demand.
- `record_at` trusts that its address is a record's. For any other, it returns none or a meaningless record.
