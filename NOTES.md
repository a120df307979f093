# Notes

## Rules that must always hold
1. A guest who runs out of quota on the tick that their idle limit passes is told "quota-exhausted",
   and not "expired".
2. An expired or exhausted session never comes back without a fresh sign-in by its own guest on its own
   device, not even when its quota is extended.
3. Byte counters only grow, across sign-ins too.
4. Nobody is cut off early, and nobody stays online past their quota.
5. A search finds every session whose address or username has the typed text, and finds the same
   sessions in any case, and with or without colons.
6. Every device shown belongs to a session that still exists.
7. Extending, ending or taking back changes the session that the operator opened, and no other.
8. The quota that a guest is told of is the one that their sign-in had, with the extensions that
   weren't taken back, whatever they used before it. Nothing later changes an earlier reason.
9. A history is in order of time, each reason fits its state, and the reason under the list explains
   the present state.
10. A late copy of a line that was already used changes nothing, with or without fractions of a second.
11. A line that's skipped, or still waiting, changes no session and doesn't move the clock.
12. A feed ends in the same sessions and histories at any speed, and whether it's read at once or as it
    grows.
13. A restart on the same feed and actions file shows exactly the sessions, figures and histories that
    the last console showed, or would have shown with the lines added since, even if it was killed. So
    does the end of a replay at any speed.
14. With an actions file, an action is shown as done only if it's saved, and is never taken twice.
15. A complete line in the actions file is never changed or removed.
16. An extension is taken back once at most, and by just its own amount.
17. What a sign-in granted is never taken back, and that includes bytes that were kept for it.
18. With no dialog open, typing a name that doesn't begin with `e`, `u` or `x` changes no session. Spaces
    before a name aren't a part of it.
19. The console still starts after a kill or a power cut, with every action that was shown as done. The
    limit is a power cut that leaves older bytes, other than zeros, among the first seven of the file's
    first action. That file can't be told from someone else's, so it's refused. No action in it was
    shown as done, so it's safe to empty.

## Other rules
**Sessions and quotas**
- When another guest signs in on a device, the first one's session stays listed, and is used again if they
  come back. Usernames that are spelled differently, even just in case, are different guests.
- A quota belongs to a session, and isn't shared among a guest's devices. A sign-in replaces whatever was
  left of the last one's.
- Traffic is counted in every state, and in both directions against the quota. So "Used" can pass the
  quota after a cut-off.
- If the time limit and the idle limit fall on one tick, the time limit is given as the reason.
- A session that has never signed in has no "Used" line.
- A size from 1 GB up that's halfway between two thousandths is rounded up.

**The operator's actions**
- A session that isn't online can't be ended.
- A take-back is refused if the latest extension that counts doesn't have the amount that was offered or
  saved. That's checked at `y`, again after "Why?", and at a restart.
- A take-back that cuts a guest off is followed in the history by the reason for running out, with the
  smaller quota.
- Extensions and take-backs show in the history, and not on the line under the list.
- Each dialog says that the gateway doesn't change.

**The actions file**
- `--operator` needs `--actions` even with `--speed`, where the name isn't used.
- A line isn't an action if it's blank, has a field that actions don't have, is an ending with `bytes`, or
  is an extension or a take-back without them.
- Nothing is saved while another program has added to the file, cut it or put another in its place, since
  a restart would show something else. Saving goes on if the file is moved back, and `touch` doesn't stop
  it. An edit in place that keeps its size is looked for only at a console's first action.
- If the disk fails just as a line is confirmed, the line is taken back and the action isn't taken.
  If the disk refuses that too, a restart before the next action can find the line, and take it.
- The warning about saved actions that don't fit begins when the feed has first been read to its end,
  or played to it with `--speed`. Its count falls if their lines arrive later.

**The search**
- In both lists, the highlight stays on its session as the feed moves the rows. If that's forgotten,
  it goes to the top of the search list, or to the open session among a guest's devices. A search
  that had no matches highlights the first one to arrive.
- While a search matches nothing, Page Up and Page Down still scroll the dimmed rows.
- On an open session or in a y-or-n dialog, a capital `E`, `U`, `X`, `Y` or `N` starts a search like any
  other character. A paste, or a letter with Ctrl or Alt, doesn't.

**The feed**
- The clock is the feed's, so it stops when the feed does.
- Any `connect`, `sign_in` or `traffic` line can be the first to mention a device. A `sign_out` or a
  `forget` for an unknown device only moves the clock.
- With `--speed`, a line is played at the start of its second, whatever its fraction. A gap of more than a
  day is played like any other, once the next line has agreed. The gap up to a report that would overflow
  a counter isn't played.
- A line that's dated exactly at the feed's time, fraction and all, isn't late. So it's used even if it
  repeats another, and it settles a line that's waiting.
- A late sign-in that's used is a fresh one, even if the operator ended that session after its date.
- A last line isn't used until its line break arrives.
- If the file is cut short, overwritten, moved or replaced, the console keeps what it has, and asks to be
  started again. An edit in place isn't noticed if it leaves the last 4 KB that were read just where they
  were.
