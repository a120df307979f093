# Notes

## Open questions
- **How should an extension or an ending reach the gateway?** SPEC.md gives the console a feed to
  read, and no way to answer it. So the operator's actions change only this console's replay, and
  are gone when it quits.
- **What does the gateway's real feed look like?** SPEC.md gives no format, so README.md defines one.
- **What counts as activity?** If all traffic did, a session could never run out of quota and pass
  its idle limit on the same tick. So only bytes that the device sends count as activity, while
  bytes in both directions count against the quota.

## Rules that must always hold
1. A guest who runs out of quota on the tick that their idle limit passes is told "quota-exhausted",
   and not "expired".
2. An expired or exhausted session never comes back without a fresh sign-in, not even when its quota
   is extended.
3. Byte counters only grow.
4. Nobody is cut off early, and nobody stays online past their quota.
5. A search finds the same sessions in any case, and with or without colons.
6. Every device shown belongs to a session that still exists.
7. Extending or ending a session changes the one that the operator opened, and no other.
