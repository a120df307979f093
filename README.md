# Captive portal operator console

This is a full-screen console for staff who run guest Wi-Fi. When a guest asks "why did my laptop get
cut off?", you find their session, read why, and can extend its quota or end it. The console learns
about sessions from the gateway's feed, which is a file that it follows as it grows.

A session is one guest on one device. It's always in one of five states.

| State | Meaning |
|-|-|
| unauthenticated | The device has joined, but nobody has signed in on it. |
| active | The guest is signed in and online. |
| idle | The guest is still online, but the device has sent nothing for a while. |
| expired | The session passed its idle limit or time limit, the guest signed out, another guest signed in on the device, or the operator ended it. |
| quota-exhausted | The guest has used up their quota. |

Only a fresh sign-in brings an expired or quota-exhausted session back.

## Helping a guest
Start the console on the sample feed. It shows times in your own time zone, so `TZ=UTC` makes them match
the ones below.

    stet build
    TZ=UTC tmp/main sample.jsonl

**Find the guest.** Type part of a username or a MAC address, in any case and with or without colons.
Here, type `ann`. The screen says "2 matches in 8 sessions", and her laptop is highlighted at the top.

**Read why they were cut off.** Press Enter to open the session. Among other things, the screen says:

    ann.lee on aa:bb:cc:10:20:30 (Ann's laptop)
    State    quota-exhausted
    Used     500.0 MB of 500.0 MB since sign-in

    Jan  7 09:00:00  unauthenticated  Joined the network
    Jan  7 09:00:40  active           Signed in, with 500.0 MB to use
    Jan  7 09:10:00  idle             Sent nothing for 5 minutes
    Jan  7 09:35:00  quota-exhausted  Used up the quota of 500.0 MB

**Extend the quota.** Press `e`, type `200` for 200 MB, and press Enter. The screen says "Added 200.0 MB.
The guest has to sign in to use it." She's offline, so the bytes are kept for her next sign-in. A guest
who is online gets them at once.

**End a session.** Type `room305` and press Enter to open that guest. Press `x`, and then `y`. The screen
says "Ended the session.", and the history ends with "Ended by the operator". Ctrl-Q quits.

**The gateway isn't told of anything that you do.** Nothing is saved either, unless you use `--actions`.

## Reference
### Options
- `--actions FILE --operator NAME` saves the operator's actions in FILE.
- `--speed N` plays the feed from its start, N times as fast as it happened. N is a whole number from 1 up.

### Keys
| Screen | Keys |
|-|-|
| The search | Up and Down select, Enter opens, and Esc clears the search. |
| A session | `e` extends the quota, `u` takes an extension back, `x` ends the session, and Esc goes back. Up, Down and Enter open another of the guest's devices. Tab moves to the history, to scroll it. |
| Everywhere | Ctrl-Q quits. |

On a session, any character but `e`, `u`, `x` or a space starts a new search. In a y-or-n dialog, any but
`y`, `n` or a space cancels the action and does the same. **Press Esc first if the next name or address
begins with `e`, `u` or `x`.**

### Searching
A search ignores case, accents, colons, dashes, dots and spaces.

An address matches only if it has the typed text in a row, while a username may have it scattered, as
`room306` has `rm306`. Whole matches come first, then usernames that have it in a row, then such
addresses, and then scattered usernames. The other sessions are dimmed. The line under the list explains
the highlighted session's state. If nothing matches, it says so, no row is highlighted, and Enter, Up and
Down do nothing.

### Quotas
"Used" has the bytes used since the latest sign-in, against that sign-in's quota, and what's left while
the session is online. "Total" is all that the session has ever used. Sizes from 1 GB up have as many as
three decimals, except in the lists.

An amount is in megabytes, unless it has a unit, as in `2 GB`.

`u` offers the latest extension that still counts, whoever gave it, and `y` takes all of it back. While
the session is online, those that count were given since its latest sign-in. Otherwise they're the ones
kept for its next. **A guest who has already used what would be left is cut off at once,** and the dialog
warns of that.

### Saved actions
With `--actions`, the console asks "Why?" after an amount or a `y`, and the note is optional. Enter takes
the action, on the session as it is by then, and Esc cancels it. The history says who took it and why,
and so does the line under the list for an ending.

Each action adds a line to FILE, which is created if it's missing, so a script can pass it on:

    {"at":"2027-01-07T09:01:00Z","after_line":2,"action":"extend","mac":"aa:bb:cc:00:00:01","user":"ann","bytes":200000000,"by":"desk1","note":"video call"}

`at` is the feed's time, and `after_line` is the feed line that was used most recently. `action` is
`extend`, `take_back` or `end`, and an ending has no `bytes`. `user` is left out if the session has no
guest, and `note` if it's empty. If the line can't be saved, nothing changes, and the screen says why. A
last line with no line break was never confirmed, so a script has to ignore it, as the console does. The
next action replaces it.

**Restarting.** Each saved action is taken again just after its feed line is used, in FILE's order. It
isn't taken if the feed's time then differs from `at`, the session doesn't exist, or it would be refused.
Such actions stay in FILE, and a warning counts them.

**Replaying.** With `--speed`, FILE has to exist and is only read, once, so no `--operator` is needed.
Actions appear as their lines are played, and no new ones can be taken.

**A bad FILE.** The console says why and exits with 1, leaving FILE as it was, if FILE can't be opened,
is the feed itself, has a line that isn't an action, or is being saved to by another console. A replay
may read it meanwhile.

A FILE that has no line break is bad too, also for a replay, unless it's empty, begins with `{"at":"` or is
a first part of that. A zero byte stands for any character. Only those seven bytes are looked at, so **another
file that has no line break is overwritten if it begins that way,** as one line of a feed does.

A power cut during a file's first action can leave older bytes, other than zeros, among those seven. The
console then refuses the file. No action in it was shown as done, so it's safe to empty.

### The feed
The feed has a JSON object on each line, in order of time:

    {"at":"2027-01-07T09:00:40Z","event":"sign_in","mac":"aa:bb:cc:10:20:30","user":"ann","quota":500000000,"idle_limit":1800}

| `event` | Fields besides `at` | Meaning |
|-|-|-|
| `connect` | `mac`, and optionally `name` | A device joined. A known one keeps its state. |
| `sign_in` | `mac`, `user`, `quota`, `idle_limit`, and optionally `idle_after` and `time_limit` | The session is active, with `quota` bytes to use. |
| `traffic` | `mac`, `sent`, `received` | The device has used these bytes since its last report. |
| `sign_out` | `mac` | The session expires. |
| `forget` | `mac` | The device and its sessions are removed. |
| `tick` | | Only the time has changed. |

A session whose device sends nothing goes idle after `idle_after` seconds (300 by default), and expires
after `idle_limit`. It also expires `time_limit` seconds after its sign-in. A tick is one second, and its
traffic is counted before its limits are. A device's traffic between guests goes on the last guest's
figures, even after a `connect`.

A line that can't be read is skipped, with a warning. **To get rid of it, blank it, and don't delete it,**
since saved actions name feed lines by their numbers. Then start the console again.

**Late lines.** A line dated up to five seconds before the feed's time is used as if it were dated at
the feed's time. It's skipped, with a warning, if it's older than that, or if its date is at or before
either of these:
- the date written on a line that was already used for its device, even a `forget`
- the last instant of the second in which a limit expired that device's session

**Wrong dates.** A line dated more than 24 hours after the latest line used waits for the next line
that can be read and isn't late. Meanwhile the clock stays, the screen says so, and late lines are used
or skipped as usual. If that next line is dated more than five seconds before it, the waiting line is
skipped. Otherwise it's used. With `--speed`, the gap up to a line that's skipped or still waiting isn't
played.

A wrong first line, a jump of 24 hours or less, and a wrong line that the next agrees with are all
believed. The clock never goes back, so the lines that follow are then skipped until their dates catch up.

The rules on late lines and wrong dates go by the dates as written, to the nanosecond. Limits, the times
shown and a saved `at` are in whole seconds, rounded down.

### Limits
- Once the feed has been emptied, as by log rotation, the console asks to be started again but still
  saves actions, and those won't fit the feed after the restart.
- A search for a shared device can highlight a guest who has left it, as `5e71` does in the sample.
- `e`, `u` and `x` act on the open device, and not on the one that's highlighted under "Devices".
- A failure to save is easy to miss, since one more Enter clears its notice and no warning remains.
- A line that's in the actions file twice is taken twice, with no warning.
- A misspelled optional field in the feed is ignored with no warning, while a null `idle_after` or `name`
  has its whole line skipped, though a null `time_limit` is accepted.
- Times are shown with no year and no zone, so a wrong year looks right, and a history can seem out of
  order when the clocks go back.

## What's proved
The proofs begin once a line has been parsed, and end before anything is put into words. They count only
the lines that are used, and they don't rule out a crash.

**Being cut off**
- A session whose quota is used up by the end of its idle limit's tick is quota-exhausted, unless
  something other than that limit ended it first.
- Nobody is online past their quota, or listed as online past a limit. Traffic or a take-back cuts a guest
  off only if their quota is used up, and time only after a limit. Sending restarts the idle limit, and
  receiving doesn't.
- Only its own guest's sign-in on its own device brings an expired or exhausted session back.

**Bytes and histories**
- Counters only grow, and the bytes used since a sign-in count all of the session's traffic since then.
- A quota, and the reason that names it, is what the sign-in granted, kept bytes included, plus the
  extensions given while online and not taken back. A take-back removes just the latest one that counts.
- A history is only added to, is in order and never passes the feed's time. Each reason can cause its change
  of state, and an expiry by a limit has the name and time of the one that fell first. The change that's
  picked for the line under the list explains the present state.

**Lines**
- A sign-in makes its guest active unless their quota is 0, a report is counted in full against the
  session that's online, and a sign-out leaves none online. No line is applied to another device's
  sessions. A session keeps its device and guest, and only a `forget` removes it.
- A line that's more than a day ahead is believed only if the next readable line that isn't late agrees
  with it. Until then it changes no session, and the clock never runs ahead of the believed lines.
- A believed line is skipped if, and only if, it's too late or would overflow a counter. Skipping it
  changes no session and doesn't move the clock, and the same goes for a late copy of a used line.

**The search and the operator**
- The list has every session once, and no screen holds one that's gone. A search with no matches opens none.
- A session whose address or username has the typed text in a row is a match, if both are ASCII. That
  ignores case, colons, dashes, dots and spaces. Colons and the case of A to Z never change the list.
- An action changes no session but the open one. Unless it can't be saved, an extension that fits is added,
  an ending leaves the session offline, and a take-back goes through if, and only if, the latest extension
  that counts has its amount.
- With an actions file, an action changes nothing unless its whole line has been synced first. It's saved
  only if it can be taken, with its own device, guest, time, kind and amount. A save cuts the file only at
  the end of the last confirmed line.
- A saved action is tried only just after its own feed line. It takes effect only at its saved time, and
  only on the session with its device and guest. A replay of saved actions opens no dialog.

Two things are checked as the program runs instead: a sign-in's limits are longer than zero, and a session
that's looked up by its id exists. Only a bug could fail either check.

## What's only tested
These are tested against slow models, on generated feeds, actions and searches.
- Every line that should be used is used, in order, and a feed ends the same at any speed.
- A restart or a replay shows what the last console did. It takes each action that fits once, as it was
  saved, and counts the rest.
- An idle session wakes when it sends, and the operator's actions don't restart its idle limit. Traffic
  and returning guests go to the right session on a shared device.
- Scattered and non-ASCII searches match, nothing else does, and the matches are in the right order.

These have other tests.
- Both files are read and parsed correctly, bad ones are refused, and other programs' changes are noticed.
- The options and the lock work, a saved line has the right line number, name and note, and the end of the
  last confirmed line is found at the start.
- A kill, a power cut or a failing disk loses no action that was shown as done. The power cuts that are
  tried leave only zeros in place of lost bytes.
- An expiry by a sign-out, another guest or the operator names the right one of those.
- The screens have the right words, figures, warnings and highlight. Each key asks for the right action and
  amount, and typing a name changes no session.

## Speed
test/run.stet runs the built program on a feed of 20,000 devices with consecutive addresses, which sign in
once each and then send a million reports in turn. On that feed, the console starts in 1 to 1.5 s, uses
about 75 MB, and takes under 20 ms for each key of a search. Its 100,000 saved actions add about 20 MB.
Other feeds can cost more: a million lines with random addresses and repeated sign-ins took 1.7 to 2.0 s
and 85 MB.
