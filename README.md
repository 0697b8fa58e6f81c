# Poison Message Finder

This is a TCP batch queue that finds which messages crash its workers, while healthy work keeps flowing at full size.

It's for workers that take messages in large batches, such as a code hosting site's indexers, where one strange file can kill a worker without leaving an error. The server sees only that a batch was confirmed or lost. So it divides a lost batch and tries the parts on different workers, until it can quarantine the message or small combination at fault. An operator can then read the deliveries that point to it, and release or discard it.

## Try it
Run these in one bash session, from the project's top. They need Stet and Python 3, and the build takes a minute or two.

Start a server and two of the demo's workers, which crash on a message that says `poison` and then come back. `ask` sends a request, and prints what arrives within a second.
```sh
stet build src/main.stet -o tmp/finder
tmp/finder --listen 127.0.0.1:7070 --data "$(mktemp -d)" &
sleep 1
demo/worker.py 7070 ann &
demo/worker.py 7070 bob &

exec 3<>/dev/tcp/127.0.0.1/7070
ask() { printf '%b\n' "$1" >&3; timeout 1 cat <&3 || true; }
```
Put four messages, by giving their sizes and then their bodies. The third is poison. Then keep good messages coming for 20 seconds, since a crash counts against a message only once its worker has shown that it can do other work.
```sh
ask 'PUT 2 2 6 2\nhi\nho\npoison\nha'  # OK 1, which is the first message's id
for i in {1..20}; do ask 'PUT 2\nok' > /dev/null; done
ask 'STATUS 3\nSTATUS 4'               # OK quarantined case=1, and OK done
```
Now see what was found and why, and then get rid of it.
```sh
ask 'QUARANTINED'          # OK 1, and case=1 messages=3
ask 'BODY 3'               # OK 6, and poison
ask 'HISTORY 1'            # Each batch that held it. A line with strike= counted against it
ask 'DISCARD 1\nSTATUS 3'  # OK, and OK done
```
If you had mended the workers, `RELEASE 1` would put the message back in the queue instead. `kill $(jobs -p)` stops the server and the workers, but two more examples below go on with this session.

## How it finds them
Messages first go out in *ordinary batches*. A worker *confirms* a batch when it's done, and *loses* it if it crashes or takes too long. The server keeps one recent batch that was confirmed, as *harmless messages* to test with.

1. A lost batch becomes a *case*, and its messages become *suspects*. A batch of suspects is a *probe*. The first probe tries the case whole, on another healthy worker if there is one.
2. The worker that lost the batch gets a *health check*, which holds only harmless messages. One that loses that too is *rested*, and gets nothing for a while. So is one that keeps losing what the others confirm, whatever checks it passes, until it confirms *new work*, which it can't have skipped as a repeat.
3. If the case is lost again, it's halved, and halved again. Each part is padded with harmless messages, so that a machine that dies on large batches can't make a small part look innocent.
4. If both halves are confirmed, a search looks for a *combination* of up to four messages that crash a worker only together. Each is left out four times, and the rest have to be confirmed every time. Its members have each been confirmed apart, so its quarantine holds up no work, and only tells the operator what crashed.
5. What's left goes on *trial*, which is a probe with no companions. One confirmed trial clears it. A lost trial is a *strike*, and uses one of the message's *retries*, only if the worker confirmed the batch just before, and goes on to confirm an ordinary batch without losing another.
6. After strikes from two different workers, it's *quarantined*, and isn't sent again unless an operator releases it.

Probes and health checks are the *investigations*. They never occupy more workers than their *allotment*, so the others go on with ordinary batches.

## Running a server
| Option | Default | Meaning |
|-|-|-|
| `--listen HOST:PORT` | required | Where producers, workers and operators connect. |
| `--data DIR` | `data` | Where the queue is saved. It's also held in memory. |
| `--batch-size N` | 100 | The most messages in a batch, up to 1,000. |
| `--batch-timeout TIME` | `10m` | How long a worker may take before its batch counts as lost. |
| `--investigators N` | 1 | How many workers investigations may occupy at once. This allotment can be changed while the server runs. |
| `--retries N` | 2 | The retry allowance: how many different healthy workers a message has to crash, by itself, to be quarantined. At least 2. |
| `--trust-checks` | off | For workers that really process repeated messages. Any batch that one confirms after a trial then shows its health, so a quiet queue still quarantines. It lasts for that run. |

The environment variable `STET_MEMORY` sets the memory limit, as in `STET_MEMORY=512M`.

There's no sign-in, so listen only on a network that you trust. **Workers have to be idempotent,** since an investigation sends messages that were already confirmed. A worker also has to **keep its name** when it restarts, or its crashes never count against a message. demo/worker.py is a whole worker.

| Exit code | Meaning |
|-|-|
| 0 | It was asked to stop, as by SIGTERM. |
| 1 | It failed for any reason that isn't below, such as a port that's in use. |
| 2 | An option is missing or wrong. |
| 3 | Another server is using the data folder. |
| 4 | The data is damaged. |

## Protocol
Producers, workers and operators all connect to the same port. Requests and replies are lines. A body is any bytes, and is followed by a newline that its size doesn't count. A write is on disk before its reply.

| Request | Reply |
|-|-|
| `PUT size…`, then the bodies | `OK id`, for the first message. The others follow in order. Up to 1 MiB each, and 1,000 or 16 MiB in all. |
| `KPUT size…`, then a line with the key before each body | As for `PUT`. A key is 1 to 512 printable ASCII characters, without spaces or commas. A longer one is `ERR too_large`, and any other is `ERR bad`. |
| `WORKER name` | `OK`, and from then on the connection takes only `TAKE` and `ACK`. The name is up to 64 printable ASCII characters. `ERR busy` if it's connected already. |
| `TAKE wait_ms` | `BATCH batch count`, and then `id size` and the body for each message. Or `EMPTY` after that wait, of up to an hour. |
| `ACK batch` | `OK`. Any other line, a lost connection or the timeout loses the batch. |
| `STATUS id` | `OK ready`, `OK waiting`, `OK out`, `OK done`, `OK suspect case=C retries_used=N` or `OK quarantined case=C`. For a keyed message that isn't done, it ends with ` key=K`. |
| `FIND key` | `OK id` for that key's newest message, or `ERR missing` if there's none or it's done. |
| `BODY id` | `OK size` and the body, unless the message is done. |
| `STATS` | `OK ready=N out=N suspect=N quarantined=N cases=N investigating=N waiting=N` |
| `WORKERS [after]` | A list of `worker=W health=healthy\|doubtful\|resting losses_in_a_row=N` |
| `QUARANTINED [after]` | A list of `case=C messages=id,…`. If any member has a key, ` keys=K,…` follows in the same order, with an empty entry for a member without one. Then comes ` replaced=id,…`, if any are. |
| `HISTORY case` | A list of `batch=B ended=TIME worker=W kind=ordinary\|probe\|trial outcome=confirmed\|lost size=N harmless=N held=id,…`. A trial that was a strike also has `strike=B,B`, the batch that its worker confirmed just before it, and the ordinary one that it went on to confirm. With `--trust-checks`, or in older data, the second may be any batch. |
| `RELEASE case`, `DISCARD case` | `OK`. The quarantined messages go back in the queue, or are deleted. |
| `INVESTIGATORS n` | `OK`. It asks for an allotment of n, which is at least 1. |
| `INVESTIGATORS` | `OK n`, with the allotment that's in force. |

A list is `OK count` and then that many lines. `WORKERS` and `QUARANTINED` give up to 100, so pass the last name or case to get more. `ERR missing` is for an unknown id, and `ERR full` for a lack of memory or disk. `ERR bad`, `ERR too_large`, `ERR busy` and `ERR down` close the connection, and so may `ERR full`. After `ERR down`, a write may or may not have been saved.

### Keys
A *key* says which file a message is about, so that the file's newest version wins.
```sh
ask 'KPUT 2 6 2\na.c\nv1\nb.c\npoison\na.c\nv2'  # OK 25. No worker ever gets v1
ask 'FIND b.c\nSTATUS 26'                        # OK 26, and it's a suspect
ask 'KPUT 6\nb.c\nmended\nSTATUS 26'             # OK 28, and OK done
```
A message *replaces* every earlier one with its key, and those are never handed out again.
- A replaced message is `done` at once, or when the batch ends if it or its case is out. A suspect leaves its case, and no trial that held it counts against the others.
- A quarantine stays, with its history, but `RELEASE` doesn't put a replaced member back.
- The new message is `waiting` while any batch holds an older one, even as a harmless message. Other messages pass it.
- If it replaces a ready or waiting message, it takes that one's place in line.

### Changing the allotment
You can lend the investigations more workers while the queue is quiet, and have them back when it gets busy. Workers that are waiting in `TAKE` can join in at once.
```sh
ask 'INVESTIGATORS 6\nINVESTIGATORS'  # OK, and OK 6
ask 'INVESTIGATORS 1\nINVESTIGATORS'  # OK, and OK 1. With three investigations out, it'd be OK 3
```
No batch is taken back, and the `OK` doesn't wait for any. If more investigations are out than you ask for, the allotment falls as they end, and no new one begins until there's room under your number. The last request wins, and lasts for that run.

## Limits
### Poison may not be quarantined
- **Without `--trust-checks`, a quarantine needs ordinary batches that are wholly good.** So there's none while the queue is quiet, or while every ordinary batch has some poison. Until then poison stays a suspect, and crashes a worker again after 40 seconds, and then ever more rarely, or up to once a minute if the memory is too full for new messages.
- A bad file that's put again, under its key, faster than it's investigated is never quarantined. Each version replaces the last, and goes on crashing workers.
- A combination is missed if a copy of one member is among the harmless messages. Its messages are then finished, with nothing in quarantine.

### Good messages may be quarantined
- **With `--trust-checks`, an outage can quarantine good messages,** if the workers still pass their health checks, as they do if they skip repeated messages.
- Even without it, any confirmed ordinary batch shows a worker's health, though it may have seen those messages before. That happens when a combination is released, or the server takes a batch back after it was processed, as at a restart. If workers skip repeated messages, two such batches while a service is down can quarantine a good message.
- Flaky machines can quarantine an innocent message by bad luck. So can a service that comes back and fails again, or comes back for one worker before another. A higher `--retries` is the remedy.
- Workers that die on a fixed count of batches, as from a leak, can get good messages quarantined. A higher `--retries` helps with that too.
- A file that kills its worker on the next file is quarantined with that neighbor, as a combination, though any file would have done.

### Workers may crash or rest when you don't expect it
- If a new release of the workers crashes on a harmless message, health checks crash every worker until other work is confirmed. No reply points to that message.
- A machine that fails only on new work loses a dozen batches or so before it's found out, and then one a minute. It loses more if the others are meeting poison too, until they've confirmed one of its batches. With `--trust-checks`, it isn't found out.
- A sound worker looks like such a machine if it alone meets poison in ten batches running. It may then be rested too, until it confirms new work, or the others meet poison or stay idle.

### Good messages may be slow to finish
- Those that an outage left as suspects are tried on the same schedule as poison, or sooner once an ordinary batch is confirmed.
- **Investigations slow down as memory runs out,** since a case's history stays whole and in memory. After a bad release, the mended workers may wait about a hundredth of the time that it ran, and a day at most, before they get a case.
- Real poison keeps about 1 KB of history for each message until it's discarded or replaced. If that alone fills the memory, the good messages among it are finished very slowly, so raise `STET_MEMORY`. At its slowest, an investigation adds about 1 KB a day.

### Less may fit near the memory limit
- Only about 1 MiB of harmless messages is kept there, so health checks and padding may be smaller than usual.
- The store's own use of memory varies, so a queue that was drained may hold less than it did, or one less of the largest `PUT`s. Under a limit of 32M, after being filled and drained many times, it held up to 45% fewer small messages, and as many as ever after a restart.
- Several large `PUT`s at once, near a small limit, may be cut off without `ERR full`.

### A file may be out of date, or lost
- A worker that goes on writing after its batch timed out or was taken back can still overwrite a newer version.
- If a key's newest version is poison, those that it replaced aren't brought back.
- **Changing the data folder from outside can lose accepted messages,** as when it's swapped for a copy while the server runs, or its log is cut short.

## What's proved, and what's tested
NOTES.md numbers the rules that must always hold. The compiler has **proved** these parts of them, for every change that the server can make:
- **Retries (rules 1, 2 and 7).** A retry is used only when a worker confirmed one batch and lost its next, which held the accused messages and nothing else. It had confirmed a batch that large before. Then, with no other loss, it confirmed an ordinary batch, or any batch while `--trust-checks` was on. A quarantine needs that from two different workers.
- **The allotment (rule 3).** A probe or a health check is handed out only if there's room for it under the allotment that the server has saved. More can be out only if they all were before it was lowered.
- **Healthy work (rule 4).** An ordinary batch takes only messages that were ready, has no padding, and is full unless it took all that were ready. While any are ready, the dispatcher refuses only a worker that's resting. Padding and health checks hold only messages that were confirmed, and none that's in quarantine when they're handed out.
- **Accepting messages.** A `PUT` or `KPUT` gets `OK` only after a change that added one message for each of its sizes, in order from the id in the reply. Their keys and bodies are just the bytes that followed its first line.
- **No message is lost (rule 5).** A message stays until a batch that held it is confirmed, it's discarded or a newer one with its key is accepted, and a released one has to be confirmed again. Until then it keeps its body, and is either ready, waiting while a batch that's out holds its key, in just one worker's batch, a suspect in an open case that names it, or in a quarantine that names it. A case is either waiting in line or with just one worker.
- **Histories (rule 6).** A case's history has the ordinary batch that was lost, and every later batch that held a member as a suspect and wasn't taken back. Each entry has the true worker, time, outcome, sizes and members.
- **Outages (rule 8).** Without `--trust-checks`, one outage can account for at most one of the retries behind a quarantine. An *outage* is any stretch of time in which no ordinary batch is both sent and confirmed.
- **Keys (rule 9).** When a batch is handed out, none of its messages, harmless ones included, has had a newer one accepted with its key, and no batch that's out holds an older one. A replaced message that isn't done is in an ordinary batch, in a case that's out, or in quarantine.
- **Changing the allotment (rules 10 and 11).** The step that saves an operator's allotment changes no batch, worker or message. It runs only for a request that was read as `INVESTIGATORS n`, and saves that n.
- **Answers.** A batch counts as confirmed only when the line that its worker answered with was its `ACK`. A message counts as discarded only when a `DISCARD` of its case was requested.

**Where the proofs stop.** They compare the saved records with a ledger of each message's key, and of how each batch and quarantine ended, which exists only in the proofs. They assume that the store library works, so that a restart finds what was saved, and that the data folder began empty and only this server has changed it. Retries from before `--trust-checks` existed were used as if it were on. They're about requests that finish: one that panics or runs out of memory saves nothing. They don't show that anything ever happens, such as a quarantine, or that what's quarantined is really at fault. The limits above and NOTES.md say when it may not be.

Some rules are also **checked as the server runs**. Every write is checked for a quarantine without a verdict, an investigation beyond the allotment, an ordinary batch or padding that holds the wrong messages, and a body that has changed. At startup, it checks that no investigation is under way. When it hands out a batch, it checks that the worker has none already, and that an ordinary batch has no message twice.

The rest is **only tested**.
- Tests cover how a line is split into words and parsed, what counts as an `ACK`, what a batch or a reply says, and the exit codes 1 to 3. They show that a good `PUT` isn't refused, and that a reply waits for the disk.
- A waiting worker is woken, a connection's answer is applied to the batch that it was sent, a lost connection counts against a worker only if it was the worker's doing, and abandoned batches are taken back.
- A lost batch's messages become suspects, poison is found, and innocent messages are finished. A `--retries` above 2 is honored, and workers rest when NOTES.md says.
- Trials keep to their schedule in a quiet queue, and waiting for them costs next to no processor time. A case that may go out early is found. A trickle of good messages reaches the workers that lost trials, without holding up other work. Each option reaches the rules.
- The saved allotment stays the number last asked for, workers keep their batches and connections through an `INVESTIGATORS` request, and a request that gets `ERR down` never comes into force.
- A queue that producers have filled can be drained, even after a long bad release (rule 13), and can then be filled again (rule 14). Machines that hang leave time for the investigations.
- Messages go out in the order of the line, and a key is forgotten with its last message. A replaced suspect never goes into quarantine, and the rest of its case are still investigated.
- The harmless messages were all confirmed in one batch. A history is in order, and calls the right entries trials.

Simulated fleets judge rules 1 to 10 and 12 from the workers' side, and compare each line of `HISTORY` with what the workers were sent. They have outages, files and allotments that keep changing, and machines that are dead, hanging, flaky or undersized, or fail only on new work. Other tests run the server through races, power failures and disk faults, and the scripts in test/ run the built program. So do those in slow/, which take minutes and are run by hand.

## Speed
On a four-core machine, one producer added a million 100-byte messages in 5 seconds, using 230 MB, and one worker drained them in 16. A batch of 1,000 messages of 1 MiB went out in 2 seconds. With short keys, the million took 7 seconds, 290 MB and 26 seconds. Replacing 1,000 messages took under 20 ms, whether the queue held a thousand or a million. Each waiting worker looks for work twice a second, and 200 of them beside 3,000 suspects use 2% of a core. That grows with the number of combinations on trial that are larger than any batch they've confirmed.

## Where things are
| In src/ | What it does |
|-|-|
| `talk`, `worker_session`, `protocol`, `reports` | They serve connections. `roster` knows who's connected, `precedence` says which waiting workers go first, and `sweeper` takes back abandoned batches. |
| `intake`, `messages`, `versions` | They accept and hold the messages, and their keys. |
| `dispatch`, `settle` | The first chooses each worker's next batch, and the second acts on how it ended. |
| `health`, `workers` | The first has every judgment of a worker's health, and the second is their table. |
| `cases`, `combinations`, `verdicts`, `docket` | They decide what a case sends next and what its outcomes mean, and hold the open cases. |
| `schedule` | It says when a case may go out, and to which worker. |
| `memory`, `pace` | They share out the memory, and slow investigations when it's short. |
| `state` | It has what's saved, and the rules for changing it. |
| `ledger`, `audit`, `bookkeeping`, `histories`, `ordering`, `witnesses` | These are only for the proofs. |

A module's own tests are beside it, and dispatch.tests has the simulated fleets. main.tests and src/scenes/ run the whole server on a simulated network, and src/support/ has the helpers that those tests share. The scripts share test/support/. To check a change, run `stet prove --thorough` and then `stet test --thorough --scripts`.
