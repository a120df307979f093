# Captive portal operator console

This is a full-screen console for staff who run guest Wi-Fi. When a guest asks "why did my laptop get
cut off?", you find their session, read why, and can extend its quota or end it. The console learns
about sessions from the gateway's feed, which is a file that it follows as it grows.

A session is one guest on one device. It's always in one of five states.

| State | Meaning |
|-|-|
| unauthenticated | The device has joined, but nobody has signed in on it. |
| active | The guest is signed in and online. |
| idle | The guest is still online, but the device has sent nothing for a while. |
| expired | The session passed its idle limit or time limit, the guest signed out, another guest signed in on the device, or the operator ended it. |
| quota-exhausted | The guest has used up their quota. |

Only a fresh sign-in brings an expired or quota-exhausted session back.

## Helping a guest
Start the console on the sample feed. It shows times in your own time zone, so `TZ=UTC` makes them match
the ones below.

    stet build
    TZ=UTC tmp/main sample.jsonl

**Find the guest.** Type part of a username or a MAC address, in any case and with or without colons.
Here, type `ann`. The screen says "2 matches in 8 sessions", and her laptop is highlighted at the top.

**Read why they were cut off.** Press Enter to open the session. Among other things, the screen says:

    ann.lee on aa:bb:cc:10:20:30 (Ann's laptop)
    State    quota-exhausted
    Used     500.0 MB of 500.0 MB since sign-in

    Jan  7 09:00:00  unauthenticated  Joined the network
    Jan  7 09:00:40  active           Signed in, with 500.0 MB to use
    Jan  7 09:10:00  idle             Sent nothing for 5 minutes
    Jan  7 09:35:00  quota-exhausted  Used up the quota of 500.0 MB

**Extend the quota.** Press `e`, type `200` for 200 MB, and press Enter. The screen says "Added 200.0 MB.
The guest has to sign in to use it." She's offline, so the bytes are kept for her next sign-in. A guest
who is online gets them at once.

**End a session.** Type `room305` and press Enter to open that guest. Press `x`, and then `y`. The screen
says "Ended the session.", and the history ends with "Ended by the operator". Ctrl-Q quits.

**The gateway isn't told of anything that you do.** Nothing is saved either, unless you use `--actions`.

## Reference
### Options
- `--actions FILE --operator NAME` saves the operator's actions in FILE.
- `--speed N` plays the feed from its start, N times as fast as it happened. N is a whole number from 1 up.

### Keys
| Screen | Keys |
|-|-|
| The search | Up and Down select, Enter opens, and Esc clears the search. |
| A session | `e` extends the quota, `u` takes an extension back, `x` ends the session, and Esc goes back. Up, Down and Enter open another of the guest's devices. Tab moves to the history, to scroll it. |

On a session, any character but `e`, `u`, `x` or a space starts a new search. In a y-or-n dialog, any but
`y`, `n` or a space cancels the action and does the same. **Press Esc first if the next name or address
begins with `e`, `u` or `x`.**

### Searching
An address matches only if it has the typed text in a row, while a username may have it scattered, as
`room306` has `rm306`. Whole matches come first, then usernames that have it in a row, then such
addresses, and then scattered usernames. The other sessions are dimmed. The line under the list explains
the highlighted session's state. If nothing matches, it says so, no row is highlighted, and Enter, Up and
Down do nothing.

### Quotas
"Used" has the bytes used since the latest sign-in, against that sign-in's quota, and what's left while
the session is online. "Total" is all that the session has ever used. Sizes from 1 GB up have as many as
three decimals, except in the lists.

`u` offers the latest extension that still counts, whoever gave it, and `y` takes all of it back. While
the session is online, those that count were given since its latest sign-in. Otherwise they're the ones
kept for its next. **A guest who has already used what would be left is cut off at once,** and the dialog
warns of that.

### Saved actions
With `--actions`, the console asks "Why?" after an amount or a `y`, and the note is optional. Enter takes
the action, on the session as it is by then, and Esc cancels it. The history says who took it and why,
and so does the line under the list for an ending.

Each action adds a line to FILE, which is created if it's missing, so a script can pass it on:

    {"at":"2027-01-07T09:01:00Z","after_line":2,"action":"extend","mac":"aa:bb:cc:00:00:01","user":"ann","bytes":200000000,"by":"desk1","note":"video call"}

`at` is the feed's time, and `after_line` is the feed line that was used most recently. `action` is
`extend`, `take_back` or `end`, and an ending has no `bytes`. `user` is left out if the session has no
guest, and `note` if it's empty. If the line can't be saved, nothing changes, and the screen says why. A
last line with no line break was never confirmed, so a script has to ignore it, as the console does. The
next action replaces it.

**Restarting.** Each saved action is taken again just after its feed line is used, in FILE's order. It
isn't taken if the feed's time then differs from `at`, the session doesn't exist, or it would be refused.
Such actions stay in FILE, and a warning counts them.

**Replaying.** With `--speed`, FILE has to exist and is only read, once, so no `--operator` is needed.
Actions appear as their lines are played, and no new ones can be taken.

**A bad FILE.** The console says why and exits with 1, leaving FILE as it was, if FILE can't be opened,
is the feed itself, has a line that isn't an action, or is being saved to by another console. A replay
may read it meanwhile.

A FILE that has no line break is bad too, unless it's empty, begins with `{"at":"` or is a first part of
that. A zero byte stands for any character. Only those seven bytes are looked at, so **another file that
has no line break is overwritten if it begins that way,** as one line of a feed does.

A power cut during a file's first action can leave older bytes, other than zeros, among those seven. The
console then refuses the file. No action in it was shown as done, so it's safe to empty.

### The feed
The feed has a JSON object on each line, in order of time:

    {"at":"2027-01-07T09:00:40Z","event":"sign_in","mac":"aa:bb:cc:10:20:30","user":"ann","quota":500000000,"idle_limit":1800}

| `event` | Fields besides `at` | Meaning |
|-|-|-|
| `connect` | `mac`, and optionally `name` | A device joined. A known one keeps its state. |
| `sign_in` | `mac`, `user`, `quota`, `idle_limit`, and optionally `idle_after` and `time_limit` | The session is active, with `quota` bytes to use. |
| `traffic` | `mac`, `sent`, `received` | The device has used these bytes since its last report. |
| `sign_out` | `mac` | The session expires. |
| `forget` | `mac` | The device and its sessions are removed. |
| `tick` | | Only the time has changed. |

A session whose device sends nothing goes idle after `idle_after` seconds (300 by default), and expires
after `idle_limit`. It also expires `time_limit` seconds after its sign-in. A tick is one second, and its
traffic is counted before its limits are. A device's traffic between guests goes on the last guest's
figures, even after a `connect`.

A line that can't be read is skipped, with a warning. **To get rid of it, blank it, and don't delete it,**
since saved actions name feed lines by their numbers. Then start the console again.

**Late lines.** A line dated up to five seconds before the feed's time is used as if it were dated at
the feed's time. It's skipped, with a warning, if it's older than that, or if its date is at or before
either of these:
- the date written on a line that was already used for its device, even a `forget`
- the last instant of the second in which a limit expired that device's session

**Wrong dates.** A line dated more than 24 hours after the latest line used waits for the next line
that can be read and isn't late. Meanwhile the clock stays, the screen says so, and late lines are used
or skipped as usual. If that next line is dated more than five seconds before it, the waiting line is
skipped. Otherwise it's used. With `--speed`, the gap up to a line that's skipped or still waiting isn't
played.

A wrong first line, a jump of 24 hours or less, and a wrong line that the next agrees with are all
believed. The clock never goes back, so the lines that follow are then skipped until their dates catch up.

The rules on late lines and wrong dates go by the dates as written, to the nanosecond. Limits, the times
shown and a saved `at` are in whole seconds, rounded down.

### Limits
- Once the feed has been emptied, as by log rotation, the console asks to be started again but still
  saves actions, and those won't fit the feed after the restart.
- A search for a shared device can highlight a guest who has left it, as `5e71` does in the sample.
- `e`, `u` and `x` act on the open device, and not on the one that's highlighted under "Devices".
- A failure to save is easy to miss, since one more Enter clears its notice and no warning remains.
- A line that's in the actions file twice is taken twice, with no warning.
- A misspelled optional field in the feed is ignored with no warning, while a null `idle_after` or `name`
  has its whole line skipped, though a null `time_limit` is accepted.
- Times are shown with no year and no zone, so a wrong year looks right, and a history can seem out of
  order when the clocks go back.

## What's proved
The proofs begin once a line has been parsed, and end before anything is put into words. They don't
rule out a crash. They count only the lines that are used, so a report that's skipped as too late uses up
no quota.

**Being cut off**
- A session whose quota is used up by the end of its idle limit's tick is quota-exhausted, unless its
  time limit, a sign-out, another guest or the operator ended it first. That holds however many reports
  it takes, of bytes sent or received.
- No session is online once its quota is used up, or is listed as online once one of its limits has
  passed. Sending restarts the idle limit, and receiving doesn't. That the operator's actions don't
  restart it is only tested.
- Traffic or a take-back cuts a guest off only if it leaves their quota used up. Time cuts them off only
  after a limit.
- An expired or exhausted session stays that way until the feed has a sign-in by its own guest on its
  own device. No other line and no key brings it back.

**Bytes**
- Byte counters only grow, across sign-ins too, whatever lines arrive and whatever keys are pressed.
- A sign-in's quota is what it granted, including bytes that were kept for it, plus extensions given
  while it was online and not taken back, whatever the guest used before. A reason for running out
  names that quota.
- A take-back removes the latest extension that still counts, and just its amount, so none is taken
  back twice. A quota is never less than its sign-in granted, and the bytes that are kept are the sum of
  the extensions that still count for the next.
- The bytes used since a sign-in start at 0, and count all of the session's traffic until the next.

**Lines**
- A sign-in makes its guest active on its device, unless their quota is 0. A report is counted in full
  against the session that's online there, and a sign-out leaves none online. No line is applied to
  another device's sessions.
- A line that's more than a day ahead is believed only if the next readable line that isn't late
  agrees with it. Until then, it changes no session, and doesn't move the clock. At any speed, the clock
  never runs ahead of the lines that have been believed.
- A line whose date is believed is skipped if, and only if, it's too late by the rules above or would
  overflow a counter. Skipping it changes no session, and doesn't move the clock.
- A late line never moves the clock, and a late copy of a line that was already used changes no session.
  A copy that's dated exactly at the feed's time, fraction and all, isn't late, so it's used again.
- A session keeps its device and its guest, and is removed only by a `forget` line for that device.

**The history**
- It's in order of time, nothing in it is dated after the feed's time, and it's only ever added to.
- Each reason is one that can cause its change of state. An expiry by a limit names the one that fell
  first, and is dated at that limit. That any other expiry names the right cause (a sign-out, another
  guest or the operator) is only tested.
- The reason that's picked for the line under the list is the latest that isn't an extension or a
  take-back, and it explains the present state.

**The search and the operator**
- The list has every session once. If a session's address or username has the typed text in a row,
  ignoring case, colons, dashes, dots and spaces, it's among the matches at the top. That's proved
  where the typed text and that name are ASCII, and it stays true as the feed changes.
- Two searches that differ only in colons or in the case of A to Z list the same sessions in the
  same order.
- The search list, the open session and the list of a guest's devices hold only sessions that still
  exist.
- While a search has no matches, its screen opens no session.
- Extending, taking back or ending acts on the session that's open, unless it's refused or can't be
  saved, and leaves every other as it was.
- A take-back is refused if no extension counts, or if the latest that does has another amount. It then
  changes no session, and saves nothing. Otherwise it goes through, unless it can't be saved.

**Saved actions**
- With an actions file, the operator's action changes nothing unless it has been saved first. It's
  saved only if it can be taken, and with the open session's device and guest, the feed's time, the
  kind of action and the amount.
- A save succeeds only once its whole line has been synced. It cuts the file only at the end of the
  last confirmed line. Finding that place at the start is only tested.
- On a restart or a replay, a saved action is tried only just after its own feed line has been used,
  and only takes effect if the feed's time is the one that was saved. It can change only the one session
  that has its device and guest. That it's taken just once, as the same action with the same amount, is
  only tested.
- A name and a note in a history belong to an extension, a take-back or the operator's ending, and
  never change.
- A replay of saved actions opens no dialog.

## What's checked as it runs
A sign-in's limits are longer than zero, and a session that's looked up by its id exists. The parser
refuses a line with such a limit, so only a bug could fail either check.

## What's only tested
- Reading the file, noticing that it has been cut or replaced, and the warnings about it.
- Parsing its lines, that a date keeps its fraction and is rounded down to its tick, and that a sign-in's
  quota and limits are just the ones on its line.
- That the replay applies every line that it should, in order, and no others, that `--speed` plays no
  gap up to a report that would overflow, and that a feed ends the same at any speed and however it
  arrives. These are tested against a slow model, on feeds with late lines, copies, wrong dates and
  fractions of a second.
- That a restart or a replay shows what the last console did, that every saved action that fits is
  taken, in order, and the count of those that don't. These are tested against that model too, with
  generated actions, restarts and full disks.
- Writing and parsing the actions file's lines, the line number, name and note that they're given, the
  lock, the options, the refusal of a bad file, and which changes by other programs stop saving.
- That a kill, a power cut or a failing disk loses no action that was shown as done. A power cut that
  leaves line breaks of the disk's own in the file isn't tried, since that makes it a bad file. Nor is one
  that leaves the disk's own bytes, other than zeros, at the start of the file's first action.
- Which session gets a device's traffic while none is online there, that a guest who comes back to a
  shared device gets their old session, and when an idle session wakes. These are tested against a
  slow model.
- Searches that aren't in ASCII, usernames whose characters are scattered, that nothing else matches,
  and which matches come first. These have a slow model too.
- The words and figures that the screens draw, which row is highlighted, the amount that's typed for
  an extension or offered for a take-back, the warning that it cuts a guest off, and which action each
  key asks for. That typing a name changes no session is tested with generated names.

A script runs the built program on a million lines for 20,000 devices. On a feed of that size it
starts in under a second, uses about 70 MB, and takes about 10 ms for each key of a search. The
script also saves, replays and restarts with 100,000 saved actions, which add about 20 MB.
