# Reviews

## 2027-01-09, at adbf0f6
**No bug found.**

### What was tried
All of it was run from a separate program that imports the package.
- 200,000 random arenas of three batches each, against a new model of README.md's rules. They mixed adds, builds, lists, lookups, nested groups that fail, and other threads' work in the middle of a group, and a quarter ran in isolated jobs. Capacities went up to 2^47, with extreme tunings and sizes on either side of 8 KB and 64 KB. Every address, payload, refusal, remainder, waste limit and figure agreed.
- 36,000 isolated jobs with 8 MB each, from four workers, adding lists and failing groups to batches of 1 GB. No job was stopped, no record was lost and no list was split, also with the arena itself in an isolated task.
- Up to 20 million failing groups, and groups of up to 3 MB, between records that were kept. Time and memory stayed in proportion.
- README.md's first example, and a whole batch copied into the next as one list. Both work.
- Copying an arena, keeping a buffer after `work`, adding bytes borrowed from the same buffer, and ending a batch inside its `with`. None of them compiles.

### For the owner to decide
Each of these is what README.md or NOTES.md says, but could hurt a user. The worst is first.
1. **Long lists waste over a quarter of the space that they claim, and get refused where single adds fit.** This is what NOTES.md's open question costs. In a 16 MB arena with one thread and the default tuning, add 40 lists of 10,000 records of 24 bytes to each batch, which is 12.8 MB. The first batch takes them all. The next three each refuse 3 lists, and waste 28%. Added one at a time, the same records all fit, and those batches waste 0.01%. As lists with `waste_step: 0`, they all fit and waste 2%. Should each record of a list raise the waste limit?
2. **One group that's too large uses up the batch for every thread.** In a 64 MB arena with two threads, thread 0 adds records of 24 bytes in a group until `Full` fails it. The batch then has no records, and 67,104,416 bytes forfeited. Thread 0 is refused 100 bytes, and thread 1 is refused 24. So a program that skips an oversized order loses the good ones after it too, though each gets a `Full`. Should space that ends where the unclaimed space starts go back to it?
3. **A taken-back record's address can read as a record that nobody added.** Add "first", fail a group of "tea" and "milk", and build a record of 24 zeros with tag 2. `batch.record_at(32)`, which was "milk", returns an empty record with tag 0, and no warning. You've accepted this for addresses that aren't a record's. Does that hold for groups, where a link saved before the failure is enough to get one?
4. **A refused list is described as one record.** A list of 1,000 records of 1 GB gives "the arena has no room for a record of 1073741824000 bytes". With 2^26 + 1 of them, `add_all` panics instead of failing, which no real caller is likely to meet.

Two gaps that you've already settled behave as NOTES.md says: a stopped thread costs the whole batch, and a record is refused when there's room for it only in two pieces.
