# Reviews

## January 7, 2027, at 2f4180a
I ran the built program in a terminal, and found one small bug. I saw no panic and no lost action.

**Tried**
- Huge limits, quotas and speeds, and dates from the year 0 to 9999. Odd usernames, searches, notes and
  amounts. Pasted text, bursts of keys, tiny screens, and a device that's forgotten during a dialog.
- An actions file that's a link, a pipe or the feed, that can't grow, or that's moved, cut, replaced or
  added to while in use. A feed that's moved, cut or replaced.
- 25 random feeds, with late lines, copies and wrong dates arriving during the dialogs, and 151 saved
  actions. A restart and a replay each showed what the live console had.
- Large feeds: a million lines, 100,000 devices for one guest, and a line of 200 MB. Each started in
  about a second or less. Only 100,000 guests on one device was slow, at 12 s, and 20,000 took 0.4 s.

In the cases below, a sign-in has 500 MB and an idle limit of 30 minutes.

### Bug
**Touching the actions file stops a console from saving anything (minor).**
- Input: ann signs in, and the console starts with `--actions FILE --operator desk1`. Before its first
  action, another program runs `touch FILE`, as a script that passes actions on might before it follows
  the file. FILE may be new or have lines. The operator opens ann's session and adds 5.
- Right answer: it's saved, and she has 505.0 MB. NOTES.md stops saving only when FILE has been added to,
  cut or replaced, "since a restart would show something else", and no byte of it has changed. The same
  `touch` after the console's first action does no harm.
- What it did: "Not saved, so nothing changed: FILE was moved, removed or changed by another program".
  Trying again gets the same answer, and the screen doesn't say to start the console again.

### For the owner to decide
Each of these follows a rule in a ticket, README.md or NOTES.md, but could hurt a user. I saw each one.
The first five give no warning of what went wrong.

1. **A copy of a line that's dated at the feed's time is used again.** Ann's report of 300 MB comes twice
   in a row, and she's shown as quota-exhausted, at 600.0 MB. With 200 MB kept for her, her sign-in comes
   twice in a row. The first gives her 700.0 MB and the second 500.0 MB, so the extension is lost. Should
   an exact copy be skipped, or warned of?
2. **A search can offer a stranger.** With no room214 in the feed, `214` says "1 match" and highlights
   room305, whose address 02:aa:1b:cc:4d:ee has those digits in order. The reason under the list is
   room305's. Should scattered characters count as a match in an address?
3. **An actions file that has no line break is overwritten.** Given a file that holds just
   `my precious notes`, the console starts, and its first action replaces that text. Should it refuse a
   last line that can't be the start of an action?
4. **A late sign-in undoes a later ending.** The operator ends ann's session at 09:00:10, and then a
   sign-in arrives that's dated 09:00:07. She's active again.
5. **A shared device's traffic goes on the last guest.** Ann signs out, the device connects again, and it
   receives 600 MB. She's shown with "600.0 MB of 500.0 MB since sign-in".
6. **Of a device's late lines from one second, only the first is used.** After a tick at 09:01:01 come a
   `connect` and a `sign_in` for one device, both dated 09:01:00. The sign-in is skipped, with a warning,
   and the device stays unauthenticated. Should only true copies be skipped?
7. **One date that's wrong by a day or less stops the console.** After a tick that's 23 hours ahead, ann is
   expired, and the lines that follow are skipped, with a warning. A wrong time zone could do that.
8. **A late report can lose the tie with the idle limit.** Ann's report of 500 MB is dated 09:30:00, her
   limit's tick, but follows a tick at 09:30:01. It's skipped, with a warning, and she's "expired".
9. **Emptying the feed, as log rotation does, strands saved actions.** The console asks to be started
   again, but still saves an extension and says "Added 5.0 MB." After the restart, the session is gone, and
   the action "doesn't fit this feed". Should it refuse actions once the feed has been cut or replaced?
10. **A take-back can cut a guest off.** It does, after its warning. That's the open question in NOTES.md.

### What's called proved
In a scratch copy, I made these slips, and all 238 claims were still proved. README.md now says that
those jobs are only tested. The program as committed has none of the slips.
- An extension restarts the idle limit.
- A sign-out is recorded as "Another guest signed in on this device".
- A restart adds a saved extension twice, or takes a line's first saved action in place of each other one.

## January 7, 2027, second review, at 94c1d71
I ran the built program in a terminal, looking where the review above didn't, and found one small bug. I
saw no panic and no lost action. The cases have the same sign-in as above.

**Tried**
- 35 ways that a gateway might write a line, such as with a byte order mark, CRLF, nulls, repeated fields,
  offsets or fractions of a second. 11 settings of `TZ`, and the night that the clocks go back.
- 39 searches in 11 scripts, 20 spellings of an amount, the mouse, a 1,000-character note, and four
  warnings at once at 80 by 24.
- Ctrl-Z, a resize and a closed terminal during "Why?". Stopping the program for six seconds while it was
  reading. `chmod`, a hard link and a renamed folder for the actions file.
- 240 saved actions while 300,000 lines arrived in pieces. Memory stayed under 7 MB, and a restart showed
  the same figures.
- 400,000 devices that come and go, a history of 600,000 changes, and a million unreadable lines. Each
  started in under a second. With 300,000 sessions listed, a key of a search takes about 0.3 s.

### Bug
**With fractions of a second in the feed, the rules on late lines give wrong answers (minor).** The console
accepts such dates, and README.md and NOTES.md judge a late line by the date that's written on it. They say
that a tick is one second, but not that a date is rounded. Each case comes out right once its lines are
moved to fall in different seconds.
- Input: ann signs in at 09:01:00.100 and signs out at 09:01:00.900, and then a copy of her sign-in arrives.
  - Right answer: it's skipped, with a warning, and she stays expired. By rules 2 and 10, a late copy changes
    nothing, and only a fresh sign-in brings her back.
  - What it did: she's active, with no warning. Likewise, a copy of her 300 MB report of 09:01:00.100 that
    follows a tick at 09:01:00.900 makes her quota-exhausted, at 600.0 MB.
- Input: her device connects at 09:01:00.100, there's a tick at 09:01:01.050, and then her sign-in arrives,
  dated 09:01:00.900.
  - Right answer: she's active. It's 0.15 s late, and dated after every line that was used for her device.
  - What it did: it's skipped, with a warning, and the device stays unauthenticated.

Items 1 and 6 above are the same harms with equal dates, where the rules allow them. If the owner wants
dates rounded down, as a test in the project expects, then it's README.md and NOTES.md that have to say so.

### For the owner to decide
These go on from the ten above. I saw each one. None breaks a written rule, but each could hurt a user.

11. **Typing the next guest's name while a session is open acts on that session.** With ann open, `roxy` and
    Enter end her session, and that's saved and can't be undone. Without `--actions`, `suite214` and Enter
    give her 214 MB, and `lucy` takes back her extension. Should another key cancel a y-or-n dialog?
12. **Deleting a bad line from the feed moves the saved actions.** Line 2 is unreadable, ann receives 490 MB,
    and the operator adds 200. With line 2 deleted and the console restarted, the extension "doesn't fit".
    If a report of 20 MB had followed in the same second, there's no warning: she's quota-exhausted, and the
    200 MB is kept for her next sign-in. Deleting is the obvious cure for item 7. Leaving a blank line in its
    place is safe, but README.md doesn't say so.
13. **A search for a shared device can highlight a guest who has left it.** In sample.jsonl, `5e71` highlights
    room214, expired, and gives that reason, though room305 is online there. Should the present guest be first?
14. **`x`, `e` and `u` act on the open device, and not the highlighted one.** Open ann's first device, press
    Down to her second, and then `x` and `y`. The first is ended. Only the address in the dialog says which.
15. **A failure to save is easy to miss.** One more Enter after "Why?" clears "Not saved, so nothing changed"
    at once, and no warning remains. Should one stay for as long as saving fails?
16. **A line that's in the actions file twice is taken twice,** with no warning: 200 MB becomes 400 MB. Nothing
    tells it from two real extensions at the same feed line, for the console or for a script that passes them on.
17. **A misspelled optional field is ignored.** With `"timelimit":60`, ann is still active after two minutes,
    with no warning. And `"idle_after":null` or `"name":null` has its whole line skipped, with a warning, though
    `"time_limit":null` is accepted.
18. **Times have no year and no zone.** After a first line that's wrongly dated 2072, the title has "Jan  7
    09:00:00", which looks right, while the lines are skipped. In Berlin on October 31, a history has a sign-in
    at 02:40:00 and then its expiry at 02:10:00.
