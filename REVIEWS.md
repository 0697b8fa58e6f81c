# Reviews
The four bugs below have since been fixed.

## 2027-01-08, at f2bc3db
Read the code, and tried these against the built program:
- Odd numbers, keys and bodies, requests that are cut short or too large, and a worker's name used twice.
- Lowering the allotment with three investigations out, and a restart with more out than the new run allows.
- Waiting in `TAKE`, holding a batch and reading one slowly, each for over 5 minutes, and a worker that never reads.
- Six random fleets of about 19,000 messages, with changing files, poison, pairs, an undersized machine, changing allotments, releases and kills. None lost a message, sent a key's messages out of order or quarantined a good one.
- Two servers on one data folder, and a folder that's reached through a link, cut short or replaced.
- Up to 500 workers and 60,000 open cases, and long failures under a memory limit.

### Bugs
**1. Investigating messages that were accepted can fill the memory, and then the queue stops, even after the workers are mended.**
- Input: default options, with `STET_MEMORY=64M`. Eight workers each confirm a batch of 100 good messages. Put 100,000 messages of 100 bytes, which all get `OK` (129,000 would fit). As after a bad release, the workers hang up on any batch that has one of those, and confirm the others. They come back at once, or half a second after an error. After 15 minutes, mend them, so that they confirm everything.
- Right answer: the mended workers finish the queue. NOTES.md says that `PUT` stops early so that "the rest is kept for handing out and investigating batches".
- What it did: from about 4 minutes on, at `cases=61324`, the workers kept getting `ERR down`, and a `PUT` of two bytes later got `ERR full`. The log said "memory is full, so nothing was saved". The mended workers finished 96 messages. Then `STATS` stayed at `suspect=99904 cases=61809` for the 90 seconds that I waited, while they got `ERR down` 1,400 more times. A restart got it moving, and no message was lost.
- It's not only near `ERR full`. With 60,000 messages, `ERR down` began after 12 minutes, though that queue recovered by itself. With 129,000, it came back two minutes after a restart with mended workers.

**2. A quiet queue with many suspects keeps a whole core busy.** This one is minor.
- Input: `--investigators 6`, and 200 workers that wait in `TAKE 60000`. Put 60,000 good messages, and then 3,000 poison ones. Wait until no more batches go out, at `cases=3000 investigating=0`.
- Right answer: next to no work, since nothing is due. With no suspects, the same fleet costs 2 seconds of processor time in two minutes.
- What it did: it used 119 seconds in two minutes, and handed out no batch. Replies still came, but 200 single `PUT`s took 1.5 seconds in place of 0.25. It also took a whole core with 500 workers, after 200,000 messages of which 1,000 were poison.

### For the owner to decide
I saw each of these. README.md and NOTES.md don't name the first three.
- **A file that kills its worker on the next file takes that neighbor into quarantine.** The workers crashed whenever any message came after 141 in a batch, as if it had corrupted their memory. `QUARANTINED` gave `messages=141,142`. The two do crash only together, and each had been confirmed apart, but any good file would have done for 142. Is it an innocent companion?
- **A combination is missed if a copy of one member is among the harmless messages.** With `--batch-size 4` and workers that crash as the demo's do, `bleach ok ok ok` is confirmed, and then `bleach ok ok ammonia` is put. After four crashes they were all done, with nothing in quarantine. Without the first `bleach`, the pair was found.
- **Changing the data folder from outside loses accepted messages.** When it was swapped for a copy while the server ran, a `PUT` got `OK` and was gone after a restart, with no warning. With its log cut short, the server logged a torn write, started with 7 of 50 messages, and used id 8 again.
- **Good messages can be quarantined,** in each way that README.md's limits give:
  - With `--trust-checks`, an outage took 100 of 100 within 12 seconds. Without it, none.
  - With batches of one, and workers that lose a quarter of them, 2 of 3,000.
  - One, when a service failed twice.
  - One, when workers skipped repeated messages and a restart took two batches back.
- **If a worker gets a new name at each restart, poison is never quarantined.** One message crashed five such workers in a minute of good traffic, and stayed at `retries_used=0`.
- **A file may be left unindexed, or out of date.** A good version that a poison one replaces is `done` without reaching a worker. And a newer version goes out as soon as the older one's batch times out, though its worker may still be writing.

### What's called proved
In a scratch copy, `stet prove` still passed with three slips planted: a worker's arrival raised the allotment to 50, `INVESTIGATORS n` took back every batch, and `PUT` dropped each body of 77 bytes. The committed program has none of them. README.md now says that those parts are only tested.

## 2027-01-08, at 81d5bda
A second review of the same code. Read it, and tried what the first didn't, against the built program:
- Data from four older builds, each killed with batches out, cases open and messages in quarantine. All of it opened with the same histories, and ended rightly.
- Writes and syncs that fail as on a full disk, three times in each run of a busy fleet. The errors were injected, and no disk was really filled. No accepted message was lost, and no good one quarantined.
- SIGTERM in the middle of sending a batch, a handover by `STET_TAKE_OVER`, and a server that's paused beyond `--batch-timeout` while its workers confirm.
- Pipelined requests, CRLF, a half-closed connection, a reset straight after `ACK`, and extreme timeouts.
- Combinations of two to four in batches of 5 to 1,000 with `--retries 3`, poison that hangs, and workers that take 15 seconds to come back.
- 10,200 worker names, 3,000 waiting workers, paging both lists, `RELEASE` racing `DISCARD`, and one `KPUT` that replaces a suspect in each of 1,000 cases of 1,000.
- Large messages under a memory limit, and machines that fail in a pattern.

I didn't try changing the date.

### Bugs
**1. A queue that was filled with large messages goes on answering `ERR full` once it's empty, even after a restart.**
- Input: default options, with `STET_MEMORY=128M`. Put messages of 1 MiB, one at a time, until `ERR full` (75 fit). A worker takes them in one batch, and confirms it. Every count in `STATS` is now 0. Put another message of 1 MiB.
- Right answer: `OK 76`, since all the work is done and healthy work has to keep flowing. With `--batch-size 5`, that's the answer. NOTES.md says that harmless messages stay "on disk", and not that they can keep new work out.
- What it did: `ERR full`, and the same for all 126 tries in the next 63 minutes, with two workers waiting, and again after a restart. In other runs I tried a `PUT` of two bytes, and even that was refused until a restart. The queue got going only when, after the hour and the restart, I put two bytes and a worker confirmed them.
- A message like the earlier ones was also refused with 81 of 400 KB under 64M, and with 663 of 1 MiB under 1G and `--batch-size 1000`.

**2. One broken machine that skips repeated messages is never rested, and turns much of a healthy queue into suspects.**
- Input: default options, and no poison. Eight workers each confirm a batch of 100. They skip messages that were confirmed before, as README.md allows, and take half a second for 100 new ones. Then one machine breaks, as if its disk had failed: it hangs up on any batch with a new message, confirms the others, and comes back at once under its name. Put 3,000 good messages every 5 seconds, which is under half of what the other seven can do.
- Right answer: the seven keep up, since SPEC.md says that the server tells bad input from a bad machine while healthy work keeps flowing. They do if that machine crashes on every batch. It then loses 10 batches in two minutes, and nothing is left over.
- What it did: the backlog grew for as long as I watched. After two minutes, half of the 72,000 messages were unfinished, at `ready=0 out=0 suspect=35737 cases=1406 investigating=1`, with at least six good workers idle. The broken one had lost 3,309 batches. A second run ended at `suspect=35508`. Nothing was quarantined.
- With 20,000 messages put at once, two runs took 93 and 48 seconds, against 15 without that machine. At the end, `WORKERS` called it `health=healthy losses_in_a_row=0`, though it had lost over 100 batches and done no new work. With batches of 5 seconds, and a second to come back, the run took 312 seconds, against 146 if the machine crashes on everything.

### For the owner to decide
I saw each of these. They follow from rules in README.md and NOTES.md, so I don't count them as bugs.
- **If a new release crashes on one of the harmless messages, health checks crash the whole fleet until new work comes.** Four workers began to crash on message 1, which was done. I put 99 good messages and then one like it, and nothing more. The 99 took 15 minutes and 98 crashes, against 1 second and 10 crashes with sound harmless messages. With just the bad one put, every worker was still crashing once a minute after 9 minutes. In another run a new good message waited 42 seconds, since all four were resting. No reply points to message 1.
- **Nothing is quarantined while every ordinary batch has some poison, however much good work gets done.** I put 20 good messages and one poison each second, for two minutes. The 2,400 good ones were finished, and it ended at `suspect=120 quarantined=0`. README.md says "until more good work arrives", but it takes batches that are wholly good.
- **A poison file that keeps changing is never reported.** I put a poison version of one key every 3 seconds, and a good message each second. Four workers, which took 0.3 seconds for a batch and a second to come back, crashed 120 times in two minutes, and `QUARANTINED` stayed empty.
- **Workers that die on a fixed count of batches, as from a leak, can quarantine good messages.** Eight that each died on their third batch quarantined 3 of 56,000. None was quarantined with `--retries 5`, or when they died on their fifth or ninth.
