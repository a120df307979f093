# Reviews

## January 7, 2027, at 2f4180a
I ran the built program in a terminal, and found one small bug. I saw no panic and no lost action.

**Tried**
- Huge limits, quotas and speeds, and dates from the year 0 to 9999. Odd usernames, searches, notes and
  amounts. Pasted text, bursts of keys, tiny screens, and a device that's forgotten during a dialog.
- An actions file that's a link, a pipe or the feed, that can't grow, or that's moved, cut, replaced or
  added to while in use. A feed that's moved, cut or replaced.
- 25 random feeds, with late lines, copies and wrong dates arriving during the dialogs, and 151 saved
  actions. A restart and a replay each showed what the live console had.
- Large feeds: a million lines, 100,000 devices for one guest, and a line of 200 MB. Each started in
  about a second or less. Only 100,000 guests on one device was slow, at 12 s, and 20,000 took 0.4 s.

In the cases below, a sign-in has 500 MB and an idle limit of 30 minutes.

### Bug
**Touching the actions file stops a console from saving anything (minor).**
- Input: ann signs in, and the console starts with `--actions FILE --operator desk1`. Before its first
  action, another program runs `touch FILE`, as a script that passes actions on might before it follows
  the file. FILE may be new or have lines. The operator opens ann's session and adds 5.
- Right answer: it's saved, and she has 505.0 MB. NOTES.md stops saving only when FILE has been added to,
  cut or replaced, "since a restart would show something else", and no byte of it has changed. The same
  `touch` after the console's first action does no harm.
- What it did: "Not saved, so nothing changed: FILE was moved, removed or changed by another program".
  Trying again gets the same answer, and the screen doesn't say to start the console again.

### For the owner to decide
Each of these follows a rule in a ticket, README.md or NOTES.md, but could hurt a user. I saw each one.
The first five give no warning of what went wrong.

1. **A copy of a line that's dated at the feed's time is used again.** Ann's report of 300 MB comes twice
   in a row, and she's shown as quota-exhausted, at 600.0 MB. With 200 MB kept for her, her sign-in comes
   twice in a row. The first gives her 700.0 MB and the second 500.0 MB, so the extension is lost. Should
   an exact copy be skipped, or warned of?
2. **A search can offer a stranger.** With no room214 in the feed, `214` says "1 match" and highlights
   room305, whose address 02:aa:1b:cc:4d:ee has those digits in order. The reason under the list is
   room305's. Should scattered characters count as a match in an address?
3. **An actions file that has no line break is overwritten.** Given a file that holds just
   `my precious notes`, the console starts, and its first action replaces that text. Should it refuse a
   last line that can't be the start of an action?
4. **A late sign-in undoes a later ending.** The operator ends ann's session at 09:00:10, and then a
   sign-in arrives that's dated 09:00:07. She's active again.
5. **A shared device's traffic goes on the last guest.** Ann signs out, the device connects again, and it
   receives 600 MB. She's shown with "600.0 MB of 500.0 MB since sign-in".
6. **Of a device's late lines from one second, only the first is used.** After a tick at 09:01:01 come a
   `connect` and a `sign_in` for one device, both dated 09:01:00. The sign-in is skipped, with a warning,
   and the device stays unauthenticated. Should only true copies be skipped?
7. **One date that's wrong by a day or less stops the console.** After a tick that's 23 hours ahead, ann is
   expired, and the lines that follow are skipped, with a warning. A wrong time zone could do that.
8. **A late report can lose the tie with the idle limit.** Ann's report of 500 MB is dated 09:30:00, her
   limit's tick, but follows a tick at 09:30:01. It's skipped, with a warning, and she's "expired".
9. **Emptying the feed, as log rotation does, strands saved actions.** The console asks to be started
   again, but still saves an extension and says "Added 5.0 MB." After the restart, the session is gone, and
   the action "doesn't fit this feed". Should it refuse actions once the feed has been cut or replaced?
10. **A take-back can cut a guest off.** It does, after its warning. That's the open question in NOTES.md.

### What's called proved
In a scratch copy, I made these slips, and all 238 claims were still proved. README.md now says that
those jobs are only tested. The program as committed has none of the slips.
- An extension restarts the idle limit.
- A sign-out is recorded as "Another guest signed in on this device".
- A restart adds a saved extension twice, or takes a line's first saved action in place of each other one.
