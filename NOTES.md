# Notes

## Open questions
- **What makes a worker "otherwise healthy"?** We take it to mean that it confirmed the batch just before the failure, and the one just after. So a worker has to come back under the same name after a crash.
- **May a confirmed message be delivered again?** We assume so, since mixing in harmless messages and finding a combination both need it. Workers have to be idempotent.
- **What happens when a retry allowance runs out?** We take that to be the quarantine. There's no other way for the server to give up on a message.
- **Who may connect?** The spec names no sign-in, so there is none. Anyone who can reach the port can read, add and discard messages.

## Rules that must always hold
1. A message is quarantined only after it, or its combination, has failed on two otherwise healthy workers.
2. An innocent message never uses up its retry allowance because of the batch that it was in.
3. Investigations never occupy more than their allotted number of workers.
4. Healthy work keeps flowing at full size, and never shares a batch with a suspect.
5. A message that was accepted is never lost. It stays until a worker confirms it or an operator discards it, even through a power failure.
6. Every quarantine comes with the deliveries that point to it.
