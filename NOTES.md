# Notes

## Open questions
None.

## Rules that must always hold
1. A remainder is abandoned only when it's below that thread's current waste limit.
2. Once the threads have stopped, a walk from the start visits every record exactly once, with the bytes that it was given.
3. Allocation within a private stretch never takes the shared lock.
4. No part of the region is given out twice, and no more is given out than the region has.
5. A record is refused only if it fits neither in its thread's stretch nor in the unclaimed part of the region, and a refusal loses nothing.
6. A batch's figures account for every byte of the region.
7. A buffer gets space only from the arena that lent it, and only that arena can refuse it.
8. A job doesn't pay for the records that came before it, in time or against its memory limit, and `buffer.record_at` still reads them without the lock.
9. Ordinary adds, walks and lookups stay as fast as they are, which bench/ measures.

## Other rules
- The region is one range of addresses with one capacity, and needn't be one piece of memory.
- A thread's last remainder is stranded, not abandoned. So it may be above the waste limit, and the figures count it separately.
- A record may be refused when there's room for it only in two pieces, even if its thread's stretch ends where the unclaimed space starts.
- A thread can be refused while other threads' stretches still have room, since those are private.
- A record can't be changed once it has been added, so no caller can damage a header.
- If the body of `work` fails, its records stay in the batch.
- One stopped thread costs the whole batch. If a thread is stopped inside `work`, as by a panic in `tasks.isolated`, `end_batch` discards the whole batch and fails with `ThreadLost`, which names the lowest such thread. The arena can then be used again. A lost thread starts again with no demand, and the discarded batch counts toward the others'.
- `work` panics if its body has swapped the buffer for another arena's, and the thread is then lost.
- A batch in which a thread adds nothing counts as a demand of 0, and records that were refused don't count toward demand.
- `record_at` trusts that its address is a record's. For any other, it returns none or a meaningless record.
