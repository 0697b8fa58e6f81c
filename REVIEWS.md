# Reviews

## 2027-01-08, at f2bc3db
Read the code, and tried these against the built program:
- Odd numbers, keys and bodies, requests that are cut short or too large, and a worker's name used twice.
- Lowering the allotment with three investigations out, and a restart with more out than the new run allows.
- Waiting in `TAKE`, holding a batch and reading one slowly, each for over 5 minutes, and a worker that never reads.
- Six random fleets of about 19,000 messages, with changing files, poison, pairs, an undersized machine, changing allotments, releases and kills. None lost a message, sent a key's messages out of order or quarantined a good one.
- Two servers on one data folder, and a folder that's reached through a link, cut short or replaced.
- Up to 500 workers and 60,000 open cases, and long failures under a memory limit.

### Bugs
**1. Investigating messages that were accepted can fill the memory, and then the queue stops, even after the workers are mended.**
- Input: default options, with `STET_MEMORY=64M`. Eight workers each confirm a batch of 100 good messages. Put 100,000 messages of 100 bytes, which all get `OK` (129,000 would fit). As after a bad release, the workers hang up on any batch that has one of those, and confirm the others. They come back at once, or half a second after an error. After 15 minutes, mend them, so that they confirm everything.
- Right answer: the mended workers finish the queue. NOTES.md says that `PUT` stops early so that "the rest is kept for handing out and investigating batches".
- What it did: from about 4 minutes on, at `cases=61324`, the workers kept getting `ERR down`, and a `PUT` of two bytes later got `ERR full`. The log said "memory is full, so nothing was saved". The mended workers finished 96 messages. Then `STATS` stayed at `suspect=99904 cases=61809` for the 90 seconds that I waited, while they got `ERR down` 1,400 more times. A restart got it moving, and no message was lost.
- It's not only near `ERR full`. With 60,000 messages, `ERR down` began after 12 minutes, though that queue recovered by itself. With 129,000, it came back two minutes after a restart with mended workers.

**2. A quiet queue with many suspects keeps a whole core busy.** This one is minor.
- Input: `--investigators 6`, and 200 workers that wait in `TAKE 60000`. Put 60,000 good messages, and then 3,000 poison ones. Wait until no more batches go out, at `cases=3000 investigating=0`.
- Right answer: next to no work, since nothing is due. With no suspects, the same fleet costs 2 seconds of processor time in two minutes.
- What it did: it used 119 seconds in two minutes, and handed out no batch. Replies still came, but 200 single `PUT`s took 1.5 seconds in place of 0.25. It also took a whole core with 500 workers, after 200,000 messages of which 1,000 were poison.

### For the owner to decide
I saw each of these. README.md and NOTES.md don't name the first three.
- **A file that kills its worker on the next file takes that neighbor into quarantine.** The workers crashed whenever any message came after 141 in a batch, as if it had corrupted their memory. `QUARANTINED` gave `messages=141,142`. The two do crash only together, and each had been confirmed apart, but any good file would have done for 142. Is it an innocent companion?
- **A combination is missed if a copy of one member is among the harmless messages.** With `--batch-size 4` and workers that crash as the demo's do, `bleach ok ok ok` is confirmed, and then `bleach ok ok ammonia` is put. After four crashes they were all done, with nothing in quarantine. Without the first `bleach`, the pair was found.
- **Changing the data folder from outside loses accepted messages.** When it was swapped for a copy while the server ran, a `PUT` got `OK` and was gone after a restart, with no warning. With its log cut short, the server logged a torn write, started with 7 of 50 messages, and used id 8 again.
- **Good messages can be quarantined,** in each way that README.md's limits give:
  - With `--trust-checks`, an outage took 100 of 100 within 12 seconds. Without it, none.
  - With batches of one, and workers that lose a quarter of them, 2 of 3,000.
  - One, when a service failed twice.
  - One, when workers skipped repeated messages and a restart took two batches back.
- **If a worker gets a new name at each restart, poison is never quarantined.** One message crashed five such workers in a minute of good traffic, and stayed at `retries_used=0`.
- **A file may be left unindexed, or out of date.** A good version that a poison one replaces is `done` without reaching a worker. And a newer version goes out as soon as the older one's batch times out, though its worker may still be writing.

### What's called proved
In a scratch copy, `stet prove` still passed with three slips planted: a worker's arrival raised the allotment to 50, `INVESTIGATORS n` took back every batch, and `PUT` dropped each body of 77 bytes. The committed program has none of them. README.md now says that those parts are only tested.
