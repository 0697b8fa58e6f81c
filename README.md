# Poison Message Finder

A TCP batch queue that finds which messages crash its workers, while healthy work keeps flowing at full size. It sees only confirmed batches and lost connections. It divides a lost batch, pads the parts with harmless messages and tries them on different workers. Then it quarantines the message or small combination at fault, with the deliveries that point to it.

## Run it
```sh
stet build src/main.stet -o tmp/finder
tmp/finder --listen 127.0.0.1:7070 &
sleep 1
demo/worker.py 7070 ann & demo/worker.py 7070 bob &
demo/worker.py 7070 faulty --broken &

exec 3<>/dev/tcp/127.0.0.1/7070  # in bash
printf 'PUT 2 2 6 2\nhi\nho\npoison\nha\nQUARANTINED\n' >&3
timeout 1 cat <&3                # OK 1, and an empty quarantine
for i in {1..20}; do             # a quarantine takes more good work
  printf 'PUT 2\nok\n' >&3; read -r <&3; sleep 1
done
printf 'STATUS 3\nSTATUS 4\n' >&3
timeout 1 cat <&3                # 3 is quarantined, and 4 is done
```

| Option | Default | |
|-|-|-|
| `--data DIR` | `data` | Where the queue is saved. It's also held in memory. |
| `--batch-size N` | 100 | The most messages in a batch, up to 1,000. |
| `--batch-timeout TIME` | `10m` | How long a worker may take before its batch counts as lost. |
| `--investigators N` | 1 | How many workers investigations may occupy at once. Health checks count. This *allotment* can be changed while the server runs. |
| `--retries N` | 2 | The retry allowance: how many different healthy workers a message has to crash, by itself, to be quarantined. At least 2. |
| `--trust-checks` | off | For workers that really process repeated messages. Any batch that one confirms after a trial then shows its health, so a quiet queue still quarantines. It lasts for that run. |

There's no sign-in, so listen only on a network that you trust. **Workers have to be idempotent,** since an investigation sends messages that were already confirmed, and a worker has to **keep its name** when it restarts.

### Keys
A *key* says which file a message is about, so that the file's newest version wins.
```sh
printf 'KPUT 2 6 2\na.c\nv1\nb.c\npoison\na.c\nv2\nFIND b.c\n' >&3
timeout 1 cat <&3                # OK 25, and OK 26. No worker ever gets v1
printf 'STATUS 26\nKPUT 6\nb.c\nmended\nSTATUS 26\n' >&3
timeout 1 cat <&3                # 26 is a suspect until 28 replaces it, and then it's done
```
A message **replaces** every earlier one with its key, and those are never handed out again.
- A replaced message is `done` at once, or when the batch ends if it or its case is out. A suspect leaves its case, and no trial that held it counts against the others.
- A quarantine stays, with its history, but `RELEASE` doesn't put a replaced member back.
- The new message is `waiting` while any batch holds an older one, even as a harmless message. Other messages pass it.
- If it replaces a ready or waiting message, it takes that one's place in line.

### Changing the allotment
Lend the investigations more workers while the queue is quiet, and have them back when it gets busy.
```sh
printf 'INVESTIGATORS 6\nINVESTIGATORS\n' >&3
timeout 1 cat <&3                # OK, and OK 6. Workers that are waiting in TAKE can join in at once
printf 'INVESTIGATORS 1\nINVESTIGATORS\n' >&3
timeout 1 cat <&3                # OK, and OK 1. With three investigations still out, it'd be OK 3
```
No batch is taken back. If more investigations are out than you ask for, the allotment falls as they end, and no new one begins until there's room under your number. The last request wins, and lasts for that run.

### Limits
- **Without `--trust-checks`, nothing is quarantined until more good work arrives.** Until then poison stays a suspect, and crashes a worker again after 40 seconds, and then ever more rarely, or up to once a minute if the memory is too full for new work. Good messages that an outage left as suspects are tried on that schedule too, or sooner once new work is confirmed.
- **With it, an outage can quarantine good messages,** if the workers still pass their health checks, as they do if they skip repeated messages.
- Even without it, any confirmed ordinary batch shows a worker's health, though it may have seen those messages before. That happens when a combination is released, or a batch is taken back after it was processed. If workers skip repeated messages, two such batches while a service is down can quarantine a good message.
- Flaky machines can quarantine an innocent message by bad luck. So can a service that comes back and fails again, or comes back for one worker before another. A higher `--retries` is the remedy.
- A machine that fails only on new work loses a dozen batches or so before it's found out, and then one a minute. It loses more if the others are meeting poison too, until they've confirmed one of its batches. With `--trust-checks`, it isn't found out. A sound worker looks the same if it alone meets poison in ten batches running. It may then be rested too, until it confirms new work, or the others meet poison or stay idle.
- A worker that goes on writing after its batch timed out or was taken back can still overwrite a newer version.
- If a key's newest version is poison, those that it replaced aren't brought back.
- **Investigations slow down as memory runs out,** since a history is never cut. After a bad release, the mended workers may wait about a hundredth of the time that it ran, and a day at most, before they get a case. Real poison keeps about 1 KB of history for each message until it's discarded or replaced. If that alone fills the memory, the good messages among it are finished very slowly, so raise `STET_MEMORY`. At its slowest, an investigation adds about 1 KB a day.
- Near the memory limit, only about 1 MiB of harmless messages is kept, so health checks and padding may be smaller than usual. And the store's own use of memory varies, so a queue that was drained may hold a quarter less than it did, or one less of the largest `PUT`s.
- Several large `PUT`s at once, near a small memory limit, may be cut off without `ERR full`.

## Protocol
Requests and replies are lines. A body is any bytes, and is followed by a newline that its size doesn't count. A write is on disk before its reply.

| Request | Reply |
|-|-|
| `PUT size…`, then the bodies | `OK id`, for the first message. The others follow in order. Up to 1 MiB each, and 1,000 or 16 MiB in all. |
| `KPUT size…`, then a line with the key before each body | As for `PUT`. A key is 1 to 512 printable ASCII characters, without spaces or commas. A longer one is `ERR too_large`, and any other is `ERR bad`. |
| `WORKER name` | `OK`, and from then on the connection takes only `TAKE` and `ACK`. The name is up to 64 printable ASCII characters. `ERR busy` if it's connected already. |
| `TAKE wait_ms` | `BATCH batch count`, and then `id size` and the body for each message. Or `EMPTY` after that wait, of up to an hour. |
| `ACK batch` | `OK`. Any other line, a lost connection or the timeout loses the batch. |
| `STATUS id` | `OK ready`, `OK waiting`, `OK out`, `OK done`, `OK suspect case=C retries_used=N` or `OK quarantined case=C`. For a keyed message that isn't done, it ends with ` key=K`. |
| `FIND key` | `OK id` for that key's newest message, or `ERR missing` if there's none or it's done. |
| `BODY id` | `OK size` and the body, unless the message is done. |
| `STATS` | `OK ready=N out=N suspect=N quarantined=N cases=N investigating=N waiting=N` |
| `WORKERS [after]` | A list of `worker=W health=healthy\|doubtful\|resting losses_in_a_row=N` |
| `QUARANTINED [after]` | A list of `case=C messages=id,…`. If any member has a key, ` keys=K,…` follows in the same order, with an empty entry for a member without one. Then comes ` replaced=id,…`, if any are. |
| `HISTORY case` | A list of `batch=B ended=TIME worker=W kind=ordinary\|probe\|trial outcome=confirmed\|lost size=N harmless=N held=id,…`. A trial that used a retry also has `strike=B,B`, the batch that its worker confirmed just before it, and the ordinary one that it went on to confirm. With `--trust-checks`, or in older data, the second may be any batch. |
| `RELEASE case`, `DISCARD case` | `OK`. The quarantined messages go back in the queue, or are deleted. |
| `INVESTIGATORS n` | `OK`. It asks for an allotment of n, which is at least 1. |
| `INVESTIGATORS` | `OK n`, with the allotment that's in force. |

A list is `OK count` and then that many lines. `WORKERS` and `QUARANTINED` give up to 100, so pass the last name or case to get more. `ERR missing` is for an unknown id, and `ERR full` for a lack of memory or disk. `ERR bad`, `ERR too_large`, `ERR busy` and `ERR down` close the connection, and so may `ERR full`. After `ERR down`, a write may or may not have been saved.

## How it finds them
1. A lost batch becomes a *case*, and is tried whole, on another healthy worker if there is one. The worker that lost it gets a *health check*, a batch of messages that were confirmed before. One that fails that is rested. So is one that keeps losing what the others confirm, whatever checks it passes, until it confirms new work.
2. If the batch is lost again, it's halved, and halved again. Each part is padded with harmless messages, so that a machine that dies on large batches can't make a small part look innocent.
3. If both halves are confirmed, a search looks for up to four messages that crash a worker only together. Each is left out four times, and the rest have to be confirmed every time.
4. What's left goes on *trial*, with no companions. Only a lost trial uses a retry, and only if the worker confirmed the batch just before, and goes on to confirm an ordinary batch without losing another. One confirmed trial clears it.

In src/, `intake` accepts messages, `versions` has their keys, `dispatch` chooses each worker's next batch, and `settle` acts on how it ended. `cases`, `combinations` and `verdicts` are the investigation, `doubts` says whose checks show nothing, and `state` has what's saved and the rules for changing it. `memory` shares out the memory, and `pace` slows investigations when it's short. `talk` and `worker_session` serve connections, and `precedence` says which waiting workers go first. `ledger`, `audit`, `bookkeeping`, `histories`, `ordering` and `witnesses` are only for the proofs.

## What's proved, and what's tested
The rules are in NOTES.md. These parts of them are **proved**, for every change that the server can make:
- **Rules 1, 2 and 7.** A retry is used only when a worker confirmed one batch and lost its next, which held the accused messages and nothing else. It had confirmed a batch that large before. Then, with no other loss, it confirmed an ordinary batch, or any batch while `--trust-checks` was on. A quarantine needs that from two different workers.
- **Rule 3.** An investigation or a health check is handed out only if there's room for it under the allotment that the server has saved. More can be out only if they all were before it was lowered.
- **Rule 4.** An ordinary batch takes only messages that were ready, has no padding, and is full unless it took all that were ready. While any are ready, the dispatcher refuses only a worker that's resting. Padding and health checks hold only messages that were confirmed, and none that's in quarantine when they're handed out.
- **Accepting.** A `PUT` or `KPUT` gets `OK` only after a change that added one message for each of its sizes, in order from the id in the reply. Their keys and bodies are just the bytes that followed its first line.
- **Rule 5.** A message stays until a batch that held it is confirmed, it's discarded or a newer one with its key is accepted, and a released one has to be confirmed again. Until then it keeps its body, and is either ready, waiting while a batch that's out holds its key, in just one worker's batch, a suspect in an open case that names it, or in a quarantine that names it. A case is either waiting in line or with just one worker.
- **Rule 6.** A case's history has the ordinary batch that was lost, and every later batch that held a member as a suspect and wasn't taken back. Each entry has the true worker, time, outcome, sizes and members.
- **Rule 8.** Without `--trust-checks`, one outage can account for at most one of the retries behind a quarantine. An *outage* is any stretch of time in which no ordinary batch is both sent and confirmed.
- **Rule 9.** When a batch is handed out, none of its messages, harmless ones included, has had a newer one accepted with its key, and no batch that's out holds an older one. A replaced message that isn't done is in an ordinary batch, in a case that's out, or in quarantine.
- **Rules 10 and 11.** The step that saves an operator's allotment changes no batch, worker or message. It runs only for a request that was read as `INVESTIGATORS n`, and saves that n.
- A batch counts as confirmed only when the line that its worker answered with was its `ACK`. A message counts as discarded only when a `DISCARD` of its case was requested.

**Where the proofs stop.** They compare the saved records with a ledger of each message's key, and of how each batch and quarantine ended, which exists only in the proofs. They assume that the store library works, so that a restart finds what was saved, and that the data folder began empty and only this server has changed it. Retries from before `--trust-checks` existed were used as if it were on. They're about requests that finish: one that panics or runs out of memory saves nothing. They don't show that anything ever happens, such as a quarantine, or that what's quarantined is really at fault. The limits above and NOTES.md say when it may not be.

These are also **checked on every write**: that a quarantine has its verdict, the allotment, what an ordinary batch takes, what padding holds, and that a message's body stays as it was. That a run begins with no investigation under way is checked at startup. That a worker has no batch already, and that an ordinary batch has no message twice, are checked when it's given one.

The rest is **only tested**:
- The protocol: splitting a line into words, the rest of the parsing, that a good `PUT` isn't refused, what counts as an `ACK`, what a batch or a reply says, and that a reply waits for the disk.
- That a waiting worker is woken, that a connection's answer is applied to the batch that it was sent, which lost connections are the worker's doing, and that abandoned batches are taken back.
- That a lost batch's messages become suspects, that poison is found and innocent messages are finished, that a `--retries` above 2 is honored, and when a worker rests.
- That trials keep to their schedule in a quiet queue, that waiting for them costs next to no processor time, that a trickle of good messages reaches the workers that lost them without holding up other work, and that each option reaches the rules.
- That the saved allotment stays the number last asked for, that workers keep their batches and connections through an `INVESTIGATORS` request, and that one which gets `ERR down` never comes into force.
- That a queue which producers have filled can be drained, even after a long bad release (rule 13), that it can then be filled again (rule 14), and that machines which hang leave time for the investigations.
- The order of the line, that a key is forgotten with its last message, that a replaced suspect never goes into quarantine, and that the rest of its case are still investigated.
- That the harmless messages were all confirmed in one batch, the order of a history, and which of its entries are called trials.

Simulated fleets with dead, hanging, flaky and undersized machines, and ones that fail only on new work, and with outages, and files and allotments that keep changing, judge rules 1 to 10 and 12 from the workers' side, and compare each line of `HISTORY` with what the workers were sent. Other tests run the server through races, power failures and disk faults, and the scripts in test/ run the built program. So do those in slow/, which take minutes and are run by hand.

On a four-core machine, one producer added a million 100-byte messages in 5 seconds, using 230 MB, and one worker drained them in 16. A batch of 1,000 messages of 1 MiB went out in 2 seconds. With short keys, the million took 7 seconds, 290 MB and 26 seconds. Replacing 1,000 messages took under 20 ms, whether the queue held a thousand or a million. Each waiting worker looks for work twice a second, and 200 of them beside 3,000 suspects use 2% of a core. That grows with the number of combinations on trial that are larger than any batch they've confirmed.
