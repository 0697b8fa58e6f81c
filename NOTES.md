# Notes

## Open questions
- Rules 6 and 13 clash if there's more real poison than its histories leave memory for. Rule 6 wins: histories stay whole, and the good messages among that poison are finished ever more slowly. Should histories move to disk?

## Rules that must always hold
1. A message is quarantined only after it, or its combination, has failed on two otherwise healthy workers.
2. An innocent message never uses up its retry allowance because of the batch that it was in.
3. Investigations never occupy more than their allotted number of workers. So a lower allotment comes into force only as their batches end, and none is handed out that would exceed the number last asked for.
4. Healthy work keeps flowing at full size, and never shares a batch with a suspect. A waiting message isn't yet healthy work.
5. A message that was accepted is never lost. It stays until a worker confirms it, an operator discards it or a newer one with its key replaces it, even through a power failure.
6. Every quarantine comes with the deliveries that point to it.
7. Without `--trust-checks`, no retry is used unless the worker that lost the trial went on to confirm an ordinary batch, with no loss in between.
8. Without it, one outage, however long and however many workers it hits, never quarantines a good message that had used no retry before. An *outage* is any stretch of time in which no ordinary batch is both sent and confirmed.
9. A key's messages reach workers in order. None is handed out after a newer one was accepted, or while an older one is out, even as a harmless message.
10. Changing the allotment never costs a worker its batch or its connection, and counts against no worker or message.
11. A refused request leaves the allotment as it was.
12. Without `--trust-checks`, one machine that fails on all new work never keeps the others from finishing it.
13. Once the workers are sound, every good message that was accepted gets finished, with no restart and no more memory.
14. Work that's finished never keeps new work out.

## Other rules
- A worker is "otherwise healthy" if it confirmed the batch just before the trial that it lost, had at some time confirmed one as large, and then *backs the trial up* as rule 7 says. Checks and cases' batches that it confirms meanwhile change nothing, and nor does a restart. With `--trust-checks`, any confirmed batch backs a trial up.
- Running out of retries is the quarantine. There's no other way for the server to give up on a message.
- On a full disk, only small changes are saved, so large batches wait until space is freed. Meanwhile `TAKE` gets `ERR down`.
- Ordinary batches take the ready messages that are first in line, and never wait to fill up. A suspect never goes back into one.
- While both kinds of work are waiting, a worker takes turns at ordinary batches and investigations.
- With fewer healthy workers than `--retries`, nothing is quarantined. The message stays a suspect, and is tried again after 40 seconds, then eight times as long each time, up to once a day.
- Even with `--trust-checks`, a queue that has held nothing but poison, or whose harmless messages have all been replaced by poison, quarantines nothing until good messages arrive. With or without it, a combination may wait for a batch of its size.
- A case waits 5 seconds for a different worker before the one that just lost it may have it again. A trial that's due is kept from the worker that lost the last one for a second, and isn't repeated early on that worker if it has lost good work since it last confirmed new work. A worker that isn't known to be healthy gets a case only if there are no harmless messages, or nothing has been confirmed for 5 minutes.
- After a lost trial that could be a strike, the next trial waits until that worker backs it up or cancels it. If it does neither, the case is tried again on the same schedule of 40 seconds and up.
- Without `--trust-checks`, a trial is repeated ahead of that schedule only if some ordinary batch has been confirmed since it was sent, or if memory is full (see below).
- A *witness* is a worker whose lost trial needs only an ordinary batch to be a strike. Of the workers that are waiting in `TAKE`, witnesses are served first. No message is kept for one that isn't waiting. A witness gets another trial only once that case's wait is over.
- After a restart with `--trust-checks`, an idle witness gets one more health check, which can make its trial count.
- A later trial counts only if it was sent after the last strike's second batch was confirmed, since one outage could explain trials that overlap.
- A worker rests after a lost health check, or three losses in a row. The rest doubles with each loss, up to a minute, plus the time for which it held a lost check, up to `--batch-timeout`.
- A health check cuts a rest short and ends a run of losses, unless the worker is *doubted*. Without `--trust-checks`, that goes by what it has lost since it last confirmed *new work*, which is an ordinary batch, or suspects that haven't been confirmed apart. It's doubted:
  - if it's *at fault*: three of those batches have since been confirmed, or one has and it lost ten;
  - or if it lost ten, while the workers that have lately done the same are outnumbered by others that confirmed their last ordinary batch, and have had a batch since its last one ended.
- `WORKERS` calls a worker `healthy` if it confirmed its last batch, isn't at fault and has no run of losses. A doubted one with a run of losses isn't known to be healthy, but still gets ordinary batches between its rests, so it's back within a minute or so of being mended.
- A worker is *failing* if it has just lost a health check, or two batches in a row. When one loses a check or a case's batch, no failing worker gets another for as long as that one was held. So machines that are known to hang take only about half of the allotment's time, though it takes a timeout or two to find out about each.
- The harmless messages are the largest batch that was finished lately. One that's replaced leaves them at once. They all give way after an hour or a lost health check, once another batch is finished. Their bodies and keys are kept until then, unless a `PUT` nears the memory limit. That cuts them down to about 1 MiB, which doesn't count against it.
- A combination's members have each been confirmed apart, so its quarantine holds up no work. It tells the operator what crashed.
- The search is best effort. It finds at most one combination in a group, and may miss one if a machine happens to fail meanwhile, other poison gets the group divided, or it has more than four members. The messages are then finished, since each was confirmed. A message that crashes only sometimes takes a companion with it if it gets by alone four times running.
- A batch that's out when the server stops, or whose end can't be saved, is taken back. That counts against nobody, and isn't in any history. So the batch "just before" a trial is the nearest one that wasn't taken back.
- The allotment in force is the number last asked for, or the number of investigations that are out if that's more. `INVESTIGATORS n` doesn't wait for them before its `OK`. An n of 2^63 or more is `ERR bad`, like any such number in a request.
- Lowering `--batch-size` doesn't shrink the batches of a case that's already open. Lowering `--retries` quarantines, at startup, whatever has used that many.
- A history has the batches that held a case's members as work or as suspects, since they were put or last released. A member that was confirmed may also be lent as a harmless message, and those batches aren't listed.
- A message's place in line is its id, unless it replaced a ready or waiting one and took that one's place. It keeps its place if it's taken back or released.
- A case that a replaced suspect leaves goes on from where it was, as far as it can. If it was on trial, or has one member left, the rest are tried whole, with no retry used and their schedule begun again. Its history keeps the earlier batches, without the replaced id. While the case is out it stays as it was, so `STATUS` shows its old retries until that batch ends, but they can't quarantine it.
- A suspect that's replaced while it's only lent as a harmless message is done at once, unless its case is out too. The new message still waits for that batch.
- A batch that's lost or confirmed says as much about its worker if its messages were replaced meanwhile.
- A key's length is counted in bytes, and keys don't count toward a request's 16 MiB. `FIND` refuses a bad key as `KPUT` does.
- A released message keeps its id, and starts with a clean record. A discarded one shows as `done`. Either way, the case's history is deleted.
- `PUT` gets `ERR full` before 70% of the memory limit (`STET_MEMORY`) is in use, and nearer 50% if the messages are tiny. The rest is kept for handing out and investigating batches. `KPUT` gets it too, even if it would only replace messages. A key takes twice its size, and up to three times while the store rewrites its log.
- Memory is *short* within 4 MB of that 70%. A case then goes out only while no other investigation is out, and after a pause if the last one was lost. The pause begins at 10 ms, and doubles for each 1,000 lines that the histories have gained in the shortage, up to a day. A case whose batch is confirmed keeps its place in line, and shortens the pause when it closes.
- While there's no ordinary work and no room to put a message of 1 MiB, a trial goes ahead of its schedule if no case's batch has been lost for a minute.
- The server remembers 10,000 workers, and then forgets the one that has been quiet longest.
- A connection is closed after 5 idle minutes, unless it's waiting in `TAKE` or holds a batch. A second connection with a worker's name waits 5 seconds for the first to end.
