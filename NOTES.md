# Notes

## Rules that must always hold
1. A guest who runs out of quota on the tick that their idle limit passes is told "quota-exhausted",
   and not "expired".
2. An expired or exhausted session never comes back without a fresh sign-in by its own guest on its own
   device, not even when its quota is extended.
3. Byte counters only grow, across sign-ins too.
4. Nobody is cut off early, and nobody stays online past their quota.
5. A search finds every session whose address or username has the typed text, and finds the same
   sessions in any case, and with or without colons.
6. Every device shown belongs to a session that still exists.
7. Extending, ending or taking back changes the session that the operator opened, and no other.
8. The quota that a guest is told of is the one that their sign-in had, with the extensions that
   weren't taken back, whatever they used before it.
9. A history is in order of time, each reason fits its state, and the reason under the list explains
   the present state.
10. A late copy of a line that was already used changes nothing, with or without fractions of a second.
11. A line that's skipped, or still waiting, changes no session and doesn't move the clock.
12. A feed ends in the same sessions and histories at any speed, and whether it's read at once or as it
    grows.
13. A restart on the same feed and actions file shows exactly the sessions, figures and histories that
    the last console showed, or would have shown with the lines added since, even if it was killed. So
    does the end of a replay at any speed.
14. With an actions file, an action is shown as done only if it's saved, and is never taken twice.
15. A complete line in the actions file is never changed or removed.
16. An extension is taken back once at most, and by just its own amount.
17. What a sign-in granted is never taken back, and that includes bytes that were kept for it.
18. With no dialog open, typing a name that doesn't begin with `e`, `u` or `x` changes no session. Spaces
    before a name aren't a part of it.
19. The console still starts after a kill or a power cut, with every action that was shown as done. The
    limit is a power cut that leaves older bytes, other than zeros, among the first seven of the file's
    first action. That file can't be told from someone else's, so it's refused. No action in it was
    shown as done, so it's safe to empty.

## Other rules
- A session is one guest on one device. When another guest signs in there, the first one's session
  expires and stays listed, and it's used again if they come back.
- A quota belongs to a session, and isn't shared among a guest's devices.
- A sign-in's quota is what it granted, including bytes that were kept for it, plus extensions given
  while it was online and not taken back. It replaces whatever was left of the last sign-in's.
- The reason for running out names that quota. Later sign-ins, extensions and take-backs don't change
  an earlier reason.
- The open session shows the bytes used since its latest sign-in against that quota. Traffic after a
  cut-off counts too, so the first figure can pass the second. The running counters are on a line of
  their own, "Total", which is the only one of the two for a session that has never signed in.
- The lists' "Total" column is the running total, across sign-ins.
- A size from 1 GB up that's halfway between two thousandths is rounded up.
- An extension that's typed with no unit is in megabytes.
- An extension never puts a cut-off guest back online. The bytes are kept for that session's next
  sign-in.
- A take-back removes the latest extension that still counts, whoever gave it. While the session is
  online, those were given since its latest sign-in. Otherwise they're the ones kept for its next.
- A take-back that leaves no more than the guest has used makes the session quota-exhausted, after a
  warning. Its history has the take-back, and then the reason for running out, with the smaller quota.
- A take-back is refused if the latest extension that counts no longer has the amount that was offered.
  That's checked at `y`, and again after "Why?". A saved one that has another amount doesn't fit.
- Extensions and take-backs show in the history, and not on the line under the list.
- Traffic is counted in every state, and in both directions against the quota. Only bytes that the
  device sends are activity, and an extension or a take-back isn't.
- Without `--actions`, the operator's actions change only this console, and are gone when it quits.
  Each dialog says that the gateway doesn't change.
- `--operator` needs `--actions` even with `--speed`, where the name isn't used.
- A line of the actions file isn't an action if it's blank, has a field that actions don't have, is an
  ending with `bytes`, or is an extension or a take-back without them.
- Nothing is saved while another program has added to the actions file, cut it or put another in its
  place, since a restart would show something else. Saving goes on if the file is moved back, and
  `touch` doesn't stop it. An edit in place that keeps its size is looked for only at a console's first
  action.
- If the disk fails just as a line is confirmed, the line is taken back and the action isn't taken.
  If the disk refuses that too, a restart before the next action can find the line, and take it.
- The warning about saved actions that don't fit begins when the feed has first been read to its end,
  or played to it with `--speed`. Its count falls if their lines arrive later.
- The feed's format is the one in README.md.
- A session that signs out or that the operator ends is "expired", and its history says why. One that
  isn't online can't be ended.
- If the time limit and the idle limit fall on one tick, the time limit is given as the reason.
- Any `connect`, `sign_in` or `traffic` line can be the first to mention a device. A `sign_out` or a
  `forget` for an unknown device only moves the clock.
- Usernames that are spelled differently, even just in case, are different guests.
- A search also ignores dashes, dots, spaces and accents.
- In both lists, the highlight stays on its session as the feed moves the rows. If that's forgotten,
  it goes to the top of the search list, or to the open session among a guest's devices. A search
  that had no matches highlights the first one to arrive.
- While a search matches nothing, no session is highlighted, explained or opened. Page Up and Page
  Down still scroll the dimmed rows.
- On an open session or in a y-or-n dialog, a capital `E`, `U`, `X`, `Y` or `N` starts a search like any
  other character. A paste, or a letter with Ctrl or Alt, doesn't.
- The clock is the feed's, so it stops when the feed does, and it never goes back.
- With `--speed`, a gap of more than a day is played like any other, once the next line has agreed.
- A line that's dated exactly at the feed's time, fraction and all, isn't late. So it's used even if it
  repeats another, and it settles a line that's waiting.
- With `--speed`, a line is played at the start of its second, whatever its fraction.
- A late sign-in that's used is a fresh one, even if the operator ended that session after its date.
- A last line isn't used until its line break arrives.
- If the feed's file is cut short, overwritten, moved or replaced, the console keeps what it has, and
  asks to be started again. An edit in place isn't noticed if it leaves the last 4 KB that were read
  just where they were.
