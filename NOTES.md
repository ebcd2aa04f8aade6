# Notes
README.md explains the words that are used here.

## Rules that must always hold
1. A remainder is abandoned only when it's below that thread's current waste limit.
2. Once the threads have stopped, a walk from the start visits every record that wasn't taken back exactly once, with the bytes that it was given.
3. Allocation within a private stretch never takes the shared lock. Nor does `buffer.record_at`, or starting, keeping or taking back a group.
4. The arena gives no part of the region out twice, and no more than the region has, so every byte is in just one of a batch's figures. Only a taken-back record's address can go to another record.
5. A record, or a list as a whole, is refused only if it fits neither in its thread's stretch nor in the unclaimed part of the region, and a refusal loses nothing unless it makes a group fail.
6. A buffer gets space only from the arena that lent it, and only that arena can refuse it.
7. A list's records are all added or none is, with one trip to the lock at most. Each starts where the one before ends, so a walk visits them in the list's order, with no other record between them.
8. A group's records are all taken back if it or a group around it fails, and otherwise none is. Taking them back changes no other record.
9. A group's time doesn't noticeably depend on the records that came before it, in an isolated job or not.
10. Taken-back records' memory is freed or used again, and a forfeited piece costs about what an abandoned one does, however large it is.
11. A job doesn't pay for other jobs' records, in time or against its memory limit, beyond 128 KB for each call of `work`. That holds however many buffers it borrows, and wherever the arena is.
12. Isolation adds only a small amount to the peak memory, which doesn't grow with the job, apart from one copy of its largest record.

## Other rules
- A record or a list may be refused while the region has room for it in other threads' stretches, or in two pieces. That's so even if its own thread's stretch ends where the unclaimed space starts.
- A refused list's message is like "the arena has no room for a list of 1,200 records, with 5000 bytes of payload".
- A list whose payloads add up to over 2^56 bytes, which `Full` can't hold, panics. That takes something like 67 million records that all borrow the same gigabyte.
- The room after a list in a new stretch goes by what the thread had used before the list. The stretch's size, which sets the waste limit, includes the list.
- A record can't be changed once it has been added, so no caller can damage a header.
- The line of figures names forfeited bytes and taken-back records only if a record was taken back.
- A batch in which a thread adds nothing counts as a demand of 0, and records that were refused don't count toward demand.
- `ThreadLost` names the lowest thread that was lost. A lost thread starts again with no demand, and the discarded batch counts toward the others'.
