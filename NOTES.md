# Notes

## Open questions
- **What makes a worker "otherwise healthy"?** We take it to mean that it confirmed the batch just before the failure, had at some time confirmed one as large, and then met rule 7. So a worker has to come back under the same name after a crash.
- **How much bad luck must an innocent message survive?** Two machines that each happen to lose its trial, between two confirmed batches, do quarantine it. A higher `--retries` makes that rarer. And a message that crashes only sometimes takes a companion with it if it gets by alone four times running. More rounds would make that rarer, but slow the search and miss more combinations.
- **May a confirmed message be delivered again?** We assume so, since mixing in harmless messages and finding a combination both need it. Workers have to be idempotent.
- **What happens when a retry allowance runs out?** We take that to be the quarantine. There's no other way for the server to give up on a message.
- **Must the queue drain while the disk is full?** Today only small changes are saved then, so with a large `--batch-size`, `TAKE` gets `ERR down` until someone frees space. The alternative is to send smaller batches, against rule 4.
- **Should a worker's new connection replace its old one?** Today it gets `ERR busy`. So a machine that dies without closing its connection can't come back until that is noticed or times out. But if it replaced the old one, two workers given one name would keep losing each other's batches.
- **Who may connect?** The spec names no sign-in, so there is none. Anyone who can reach the port can read, add and discard messages.

## Rules that must always hold
1. A message is quarantined only after it, or its combination, has failed on two otherwise healthy workers.
2. An innocent message never uses up its retry allowance because of the batch that it was in.
3. Investigations never occupy more than their allotted number of workers.
4. Healthy work keeps flowing at full size, and never shares a batch with a suspect.
5. A message that was accepted is never lost. It stays until a worker confirms it or an operator discards it, even through a power failure.
6. Every quarantine comes with the deliveries that point to it.
7. Without `--trust-checks`, no retry is used unless the worker that lost the trial went on to confirm an ordinary batch, with no loss in between.
8. Without it, one outage, however long and however many workers it hits, never quarantines a good message that had used no retry before.

## Other rules
- Ordinary batches take the oldest ready messages, and never wait to fill up. A suspect never goes back into one.
- While both kinds of work are waiting, a worker takes turns at ordinary batches and investigations.
- With fewer healthy workers than `--retries`, nothing is quarantined. The message stays a suspect, and is tried again after 40 seconds, then eight times as long each time, up to once a day.
- A worker can be shown to be healthy only by confirming something. So a queue that has held nothing but poison quarantines nothing until good messages arrive, and a combination may wait for a batch of its size.
- A case waits 5 seconds for a different worker before the one that just lost it may have it again. A worker that isn't known to be healthy gets a case only if there are no harmless messages, or nothing has been confirmed for 5 minutes.
- After a lost trial that could be a strike, the next trial waits until that worker backs it up or cancels it. If it does neither, the case is tried again on the same schedule of 40 seconds and up.
- Without `--trust-checks`, a trial is repeated ahead of that schedule only if some ordinary batch has been confirmed since it was sent.
- A *witness* is a worker whose lost trial needs only an ordinary batch to be a strike. Of the workers that are waiting in `TAKE`, witnesses are served first. No message is kept for one that isn't waiting. A witness gets another trial only once that case's wait is over.
- After a restart with `--trust-checks`, an idle witness gets one more health check, which can make its trial count.
- A later trial counts only if it was sent after the last strike's second batch was confirmed, since one outage could explain trials that overlap.
- A worker rests after a lost health check, or three losses in a row. The rest doubles with each loss, up to a minute, plus the time for which it held a lost check, up to `--batch-timeout`.
- A worker is *failing* if it has just lost a health check, or two batches in a row. When one loses a check or a case's batch, no failing worker gets another for as long as that one was held. So machines that are known to hang take only about half of the allotment's time, though it takes a timeout or two to find out about each.
- The harmless messages are the largest batch that was finished lately. They're replaced after an hour or a lost health check, once another batch is finished. Their bodies stay on disk until then.
- A combination's members have each been confirmed apart, so its quarantine holds up no work. It tells the operator what crashed.
- The search is best effort. It finds at most one combination in a group, and may miss one if a machine happens to fail meanwhile, other poison gets the group divided, or it has more than four members. The messages are then finished, since each was confirmed.
- A batch that's out when the server stops, or whose end can't be saved, is taken back. That counts against nobody, and isn't in any history. So the batches "just before" and "just after" a trial are the nearest ones that weren't taken back.
- Lowering `--batch-size` doesn't shrink the batches of a case that's already open. Lowering `--retries` quarantines, at startup, whatever has used that many.
- A history has the batches that held a case's members as work or as suspects, since they were put or last released. A member that was confirmed may also be lent as a harmless message, and those batches aren't listed.
- A released message keeps its id, and starts with a clean record. A discarded one shows as `done`. Either way, the case's history is deleted.
- `PUT` gets `ERR full` before 70% of the memory limit (`STET_MEMORY`) is in use, and nearer 50% if the messages are tiny. The rest is kept for handing out and investigating batches.
- The server remembers 10,000 workers, and then forgets the one that has been quiet longest.
- A connection is closed after 5 idle minutes, unless it's waiting in `TAKE` or holds a batch. A second connection with a worker's name waits 5 seconds for the first to end.
