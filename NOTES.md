# Notes

## Open questions
- Is it all right that a bare `Full { size }` pattern now needs a `..`? A list's message needs its length in the failure, and Stet has a pattern name every field, even a private one. `catch Full(full)` with `full.size` compiles as before.
- Should a job that holds several buffers at once be spared the 2 MB for each one that it adds over 1 MB to? That's room for its own next records. Small chunks throughout would avoid it, but make ordinary adds a quarter slower and walks half as slow again, so for now rule 9 wins.
- Is it all right that short calls of `work` pay a little for rule 8 even outside a job? Telling a job from other code would need a `may use tasks` grant in every program. Records of 24 bytes are within about a tenth of the speed that chunks of 2 MB give them. Those of 1 to 20 KB take up to 40% longer to add, and up to about 20 ns more to walk or look up (bench/calls.stet), and README.md has what they cost in memory.
- Is it all right that an isolated job's largest record is held twice for a moment? Stet copies whatever leaves a job's heap, and a record has to be in one piece. So a job of one 400 MB record peaks at 840 MB.

## Rules that must always hold
1. A remainder is abandoned only when it's below that thread's current waste limit.
2. Once the threads have stopped, a walk from the start visits every record that wasn't taken back exactly once, with the bytes that it was given.
3. Allocation within a private stretch never takes the shared lock.
4. The arena gives no part of the region out twice, and no more than the region has. Only a taken-back record's address can go to another record.
5. A record, or a list as a whole, is refused only if it fits neither in its thread's stretch nor in the unclaimed part of the region, and a refusal loses nothing unless it makes a group fail.
6. Every byte of the region is in just one of a batch's figures.
7. A buffer gets space only from the arena that lent it, and only that arena can refuse it.
8. A job doesn't pay for other jobs' records, in time or against its memory limit, beyond 128 KB for each call of `work`. That holds however many buffers it borrows, and wherever the arena is. `buffer.record_at` still reads those records without the lock.
9. Ordinary adds, walks and lookups stay as fast as they are, which bench/ measures.
10. A batch has all of a group's records or none: none if it or a group around it failed, and otherwise each exactly once, with its bytes.
11. Taking a group back changes no other record.
12. Starting, keeping and taking back a group never take the shared lock, and their time doesn't noticeably depend on the records that came before it, also in isolated jobs.
13. Taken-back records' memory is freed or used again, and a forfeited piece costs about what an abandoned one does, however large it is.
14. A list's records are all added or none is, with one trip to the lock at most. Each starts where the one before ends, so a walk visits them in the list's order, with no other record between them.
15. Isolation adds only a small amount to the peak memory, which doesn't grow with the job, apart from one copy of its largest record.

## Other rules
- The region is one range of addresses with one capacity, and needn't be one piece of memory.
- A thread's last remainder is stranded, not abandoned. So it may be above the waste limit, and the figures count it separately.
- A record or a list may be refused when there's room for it only in two pieces, even if its thread's stretch ends where the unclaimed space starts.
- A thread can be refused while other threads' stretches still have room, since those are private.
- A refused list's message is like "the arena has no room for a list of 1,200 records, with 5000 bytes of payload".
- A list whose payloads add up to over 2^56 bytes, which `Full` can't hold, panics. That takes something like 67 million records that all borrow the same gigabyte.
- The room after a list in a new stretch goes by what the thread had used before the list. The stretch's size, which sets the waste limit, includes the list.
- Each record of a list counts in `placed_separately`, so that figure can be more than the trips to the lock that it took.
- A record can't be changed once it has been added, so no caller can damage a header.
- If the body of `work` fails, its records stay in the batch, apart from those of groups that failed.
- A group that succeeds leaves the addresses and figures just as they'd be without it. One that fails passes on the same failure.
- A taken-back record in the thread's current stretch gives its space back to the remainder. If that stretch was claimed during the group, the thread keeps it, and goes on from its start. Any other is forfeited for the rest of the batch, and nothing goes back to the unclaimed space.
- Taking back leaves the waste limit, and the counts of refills, separate placements and abandoned bytes, as they stand.
- Forfeited bytes count as claimed, as wasted, and as used, both in this batch and toward demand. Bytes that went back to the remainder don't count as used.
- The line of figures names forfeited bytes and taken-back records only if a record was taken back.
- A group panics if its body ends with another buffer swapped in, and the thread is then lost.
- One stopped thread costs the whole batch. If a thread is stopped inside `work`, as by a panic in `tasks.isolated`, `end_batch` discards the whole batch and fails with `ThreadLost`, which names the lowest such thread. The arena can then be used again. A lost thread starts again with no demand, and the discarded batch counts toward the others'.
- `work` panics if its body has swapped the buffer for another arena's, and the thread is then lost.
- A batch in which a thread adds nothing counts as a demand of 0, and records that were refused don't count toward demand.
- `record_at` trusts that its address is a record's. For any other, such as a taken-back record's, it returns none or a meaningless record.
