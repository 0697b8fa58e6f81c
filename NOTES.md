# Notes
README.md explains the words that are used here.

## Rules that must always hold
1. A message is quarantined only after it, or its combination, has failed on two otherwise healthy workers.
2. An innocent message never uses up its retry allowance because of the batch that it was in.
3. Investigations never occupy more than their allotted number of workers. So a lower allotment comes into force only as their batches end, and none is handed out that would exceed the number last asked for.
4. Healthy work keeps flowing at full size, and never shares a batch with a suspect. A waiting message isn't yet healthy work.
5. A message that was accepted is never lost. It stays until a worker confirms it, an operator discards it or a newer one with its key replaces it, even through a power failure.
6. Every quarantine comes with the deliveries that point to it, so a history stays whole.
7. Without `--trust-checks`, no retry is used unless the worker that lost the trial went on to confirm an ordinary batch, with no loss in between.
8. Without it, one outage, however long and however many workers it hits, never quarantines a good message that had used no retry before. An *outage* is any stretch of time in which no ordinary batch is both sent and confirmed.
9. A key's messages reach workers in order. None is handed out after a newer one was accepted, or while an older one is out, even as a harmless message.
10. Changing the allotment never costs a worker its batch or its connection, and counts against no worker or message.
11. A refused request leaves the allotment as it was.
12. Without `--trust-checks`, one machine that fails on all new work never keeps the others from finishing it.
13. Once the workers are sound, every good message that was accepted gets finished, with no restart and no more memory. This promises no speed.
14. Work that's finished never keeps new messages out.

## Other rules
### Batches
- Ordinary batches take the ready messages that are first in line, and never wait to fill up. A suspect never goes back into one. A message's place in line is its id, unless it took the place of one that it replaced, and it keeps that place if it's taken back or released.
- While both kinds of work are waiting, a worker takes turns at ordinary batches and investigations.
- A batch that's out when the server stops, or whose end can't be saved, is taken back. That counts against nobody, and isn't in any history. So the batch "just before" a trial is the nearest one that wasn't taken back.
- The harmless messages are the largest batch that was finished lately. One that's replaced leaves them at once. They all give way after an hour or a lost health check, once another batch is finished, and their bodies and keys are kept until then.
- Lowering `--batch-size` doesn't shrink the batches of a case that's already open.

### Retries and quarantine
- A worker is "otherwise healthy" if it confirmed the batch just before the trial that it lost, had at some time confirmed one as large, and then *backs the trial up* as rule 7 says, even after a restart. With `--trust-checks`, any confirmed batch backs a trial up. A later trial counts only if it was sent after the last one was backed up, since one outage could explain trials that overlap.
- A *witness* is a worker whose lost trial only needs backing up to be a strike. Of the workers that are waiting in `TAKE`, witnesses are served first, but no message is kept for one that isn't waiting. With `--trust-checks`, an idle witness gets a health check, even if it lost the trial in a run without that option.
- Running out of retries is the only way into quarantine, and lowering `--retries` quarantines, at startup, whatever has used that many. So a message stays a suspect while there are fewer healthy workers than `--retries`.
- Even with `--trust-checks`, a queue that has held nothing but poison, or whose harmless messages have all been replaced by poison, quarantines nothing until good messages arrive. With or without it, a combination may wait for a batch of its size.
- The search for a combination finds at most one in a group, and may miss one if a machine happens to fail meanwhile, other poison gets the group divided, or it has more than four members. The messages are then finished, since each was confirmed. A message that crashes only sometimes takes a companion with it if it gets by alone four times running.
- A history has the batches that held a case's members as work or as suspects, since they were put or last released. A member that was confirmed may also be lent as a harmless message, and those batches aren't listed.
- A released message keeps its id, and starts with a clean record. A discarded one shows as `done`. Either way, the case's history is deleted.

### When a case goes out
- A case is *due* after it has waited 5 seconds, or after a lost trial 40 seconds, and then eight times as long each time, up to a day. The worker that lost its last trial waits a second more. While there's no ordinary work and no room to put a message of 1 MiB, a minute's wait is enough, if no case's batch has been lost in that minute.
- A case goes out before it's due only to a worker that could tell it something new. While it's being divided, that's any but one that has just lost it. A trial goes early only if all of these hold:
  - The worker could give a strike, and isn't a witness.
  - If the last trial could be a strike, its worker has backed it up or canceled it.
  - Some ordinary batch has been confirmed since the last trial was sent, or `--trust-checks` is on.
  - If this worker lost the last trial, it has lost no good work since it last confirmed new work.
- A worker is *fit* for a case if it confirmed its last batch, unless it's doubted and has a run of losses. Any other gets a case only when that's due, and only if there are no harmless messages, or nothing has been confirmed for 5 minutes of the case's wait.
- Memory is *short* within 4 MB of 70% of its limit. A case then goes out only while no other investigation is out, and after a pause if the last one was lost. The pause begins at 10 ms, and doubles for each 1,000 lines that the histories have gained in the shortage, up to a day. A case whose batch is confirmed keeps its place in line, and shortens the pause when it closes.

### A worker's health
- A worker rests after a lost health check, or three losses in a row. The rest doubles with each loss, up to a minute, plus the time for which it held a lost check, up to `--batch-timeout`. A health check cuts a rest short and ends a run of losses, unless the worker is doubted. A doubted one still gets ordinary batches between its rests, so it's back within a minute or so of being mended.
- Without `--trust-checks`, a worker is *doubted* for what it has lost since it last confirmed *new work*, which is an ordinary batch, or suspects that haven't been confirmed apart. That happens:
  - if it's *at fault*: three of those batches have since been confirmed, or one has and it lost ten;
  - or if it lost ten, while the workers that have lately done the same are outnumbered by others that confirmed their last ordinary batch, and have had a batch since its last one ended.
- `WORKERS` calls a worker `healthy` if it confirmed its last batch, isn't at fault and has no run of losses.
- A worker is *failing* if it has just lost a health check, or two batches in a row. When one loses a check or a case's batch, no failing worker gets another for as long as that one was held. So machines that are known to hang take only about half of the allotment's time, though it takes a timeout or two to find out about each.
- The server remembers 10,000 workers, and then forgets the one that has been quiet longest.

### Keys
- A case that a replaced suspect leaves goes on from where it was, as far as it can. If it was on trial, or has one member left, the rest are tried whole, with no retry used and their schedule begun again. Its history keeps the earlier batches, without the replaced id. While the case is out it stays as it was, so `STATUS` shows its old retries until that batch ends, but they can't quarantine it.
- A suspect that's replaced while it's only lent as a harmless message is done at once, unless its case is out too.
- Keys don't count toward a request's 16 MiB. `FIND` refuses a bad key as `KPUT` does.

### Memory, disk and connections
- `PUT` and `KPUT` get `ERR full` before 70% of the memory limit is in use, and nearer 50% if the messages are tiny, even if they would only replace messages. The rest is kept for handing out and investigating batches. The 1 MiB of harmless messages that's kept near the limit doesn't count against them. A key takes twice its size, and up to three times while the store rewrites its log.
- On a full disk, only small changes are saved, so large batches wait until space is freed. Meanwhile `TAKE` gets `ERR down`.
- A number of 2^63 or more in a request is `ERR bad`.
- A connection is closed after 5 idle minutes, unless it's waiting in `TAKE` or holds a batch. A second connection with a worker's name waits 5 seconds for the first to end.
