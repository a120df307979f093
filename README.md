# Captive portal operator console

A full-screen console for staff who run guest Wi-Fi. It replays the gateway's session feed, so that
you can find a guest's session and tell them why it was cut off.

    stet build
    tmp/main sample.jsonl              # catches up at once, and follows the file as it grows
    tmp/main sample.jsonl --speed 60   # plays it from the start, a minute each second
    tmp/main sample.jsonl --actions actions.jsonl --operator desk1   # saves what the operator does

Type part of a MAC address or a username, such as `AABB`, `aa:bb` or `ann`. The matches rise to the
top, and the rest are dimmed. If nothing matches, the line under the list says so, no row is
highlighted, and Enter, Up and Down do nothing. Times are shown in your own time zone.

An address matches only if it has the typed text in a row, while a username may have it scattered, as
`room306` has `rm306`. Whole matches come first, then usernames that have it in a row, then such
addresses, and then scattered usernames.

| Screen | Keys |
|-|-|
| Search | Up and Down select, Enter opens, and Esc clears the search |
| A session | `e` extends the quota, `u` takes an extension back, `x` ends the session, and Esc goes back. Up, Down and Enter open another of the guest's devices, and Tab moves to the history to scroll it |
| Both | Ctrl-Q quits |

To find the next guest while a session is open, just type. Any character but `e`, `u`, `x` or a space
goes back to the search, with that character as its text. In a y-or-n dialog, any but `y`, `n` or a space
cancels the action and does the same. **Press Esc first if the name or address begins with `e`, `u` or
`x`,** since that's read as the key.

An open session's "Used" line has the bytes used since its latest sign-in, against that sign-in's
quota, and ends with what's left while the session is online. "Total", there and in the lists, is all
that the session has ever used. Sizes from 1 GB up have as many as three decimals, except in the lists'
"Total" column.

`u` offers the latest extension that still counts, whoever gave it, and `y` takes all of it back. While
the session is online, those that count were given since its latest sign-in. Otherwise they're the ones
kept for its next. Press `u` again for the one before. **A guest who has already used what would be left
is cut off at once,** and has to sign in again. The dialog warns of that.

**The gateway isn't told of an extension, a take-back or an ending.** Without `--actions`, nothing is
saved either.

## Saved actions
With `--actions FILE --operator NAME`, the console asks "Why?" after an amount or a `y`. The note is
optional. Enter takes the action, on the session as it is by then, and Esc cancels it. The history says
who took it and why, and so does the line under the list for an ending.

Each action adds a line to FILE, which is created if it's missing, so a script can pass it on:

    {"at":"2027-01-07T09:01:00Z","after_line":2,"action":"extend","mac":"aa:bb:cc:00:00:01","user":"ann","bytes":200000000,"by":"desk1","note":"video call"}

`at` is the feed's time, and `after_line` is the feed line that was used most recently. An ending has
`"action":"end"` and no `bytes`, and a take-back has `"action":"take_back"` and the extension's `bytes`.
`user` is left out if the session has no guest, and `note` if it's empty. The line is on the disk before
the screen shows the change. If it can't be saved, nothing changes, and the screen says why. A last line
with no line break was never confirmed, so a script has to ignore it, as the console does. The next
action replaces it.

**Restarting.** Each saved action is taken again just after its feed line is used, in FILE's order. It
isn't taken if the feed's time then differs from `at`, the session doesn't exist, or it would be
refused, as a take-back is unless the latest extension that counts has its amount. Once the feed is
caught up, a warning counts those that haven't been taken. They stay in FILE.

**Replaying.** With `--speed`, FILE has to exist and is only read, once, so no `--operator` is needed.
Actions appear as their lines are played, and no new ones can be taken.

**A bad FILE.** The console says why and exits with 1, leaving FILE as it was, if FILE can't be opened,
is the feed itself, has a line that isn't an action, or is being saved to by another console. A replay
may read it meanwhile.

A FILE that has no line break is bad too, also for a replay, unless it's empty, begins with `{"at":"` or
is a first part of that. A zero byte, as a power cut can leave, stands for any character. That rule has a
limit: it looks only at the first seven bytes. So **another file that has no line break is still
overwritten if it begins that way,** as one line of a feed does, or a file that begins with seven zero bytes.

A power cut during a file's first action can leave older bytes, other than zeros, among those seven. The
console then refuses the file. No action in it was shown as done, so it's safe to empty.

## The feed
The feed is a file with a JSON object on each line, in order of time:

    {"at":"2027-01-07T09:00:40Z","event":"sign_in","mac":"aa:bb:cc:10:20:30","user":"ann","quota":500000000,"idle_limit":1800}

| `event` | Fields besides `at` | Meaning |
|-|-|-|
| `connect` | `mac`, and optionally `name` | A device joined. A new one is unauthenticated, and a known one keeps its state |
| `sign_in` | `mac`, `user`, `quota`, `idle_limit`, and optionally `idle_after` and `time_limit` | The session is active, with `quota` bytes to use |
| `traffic` | `mac`, `sent`, `received` | The device's bytes since its last report |
| `sign_out` | `mac` | The session expires |
| `forget` | `mac` | The device and its sessions are removed |
| `tick` | | Only the time has changed |

A session whose device sends nothing goes idle after `idle_after` seconds (300 by default), and
expires after `idle_limit`. It also expires `time_limit` seconds after its sign-in. A tick is one
second, and its traffic is counted before its limits are. A line that can't be read is skipped, and
the screen says so.

**To get rid of a bad line, blank it, and don't delete it.** Saved actions name feed lines by their
numbers, so after a deletion they don't fit, or are taken after the wrong line. Start the console again
afterward.

**Shared devices.** A device's traffic between guests goes on the last guest's figures, even after a
`connect`, since the feed can't say who is using it.

**Late lines.** A line dated up to five seconds before the feed's time is used as if it were dated at
the feed's time. It's skipped, with a warning, if it's older than that, or if its date is at or before
either of these:
- the date written on a line that was already used for its device, even a `forget`
- the last instant of the second in which a limit expired that device's session

**Fractions of a second.** Whether a line is late, by how much, and whether it's after its device's other
lines go by the dates as written, to the nanosecond. So do the rules below. Limits, the times shown and
a saved `at` are in whole seconds, rounded down.

**Wrong dates.** A line dated more than 24 hours after the latest line used waits for the next line
that can be read and isn't late. Meanwhile the clock stays, the screen says so, and late lines are used
or skipped as usual. If that next line is dated more than five seconds before it, the waiting line is
skipped. Otherwise the gap is real, and it's used. With `--speed`, the gap up to a line that's skipped
or still waiting isn't played.

That's a guess, and it has limits. A wrong first line, a jump of 24 hours or less, and a wrong line
that the next agrees with are all believed. The clock never goes back, so the lines that follow are
then skipped until their dates catch up.

## What's proved
The proofs begin once a line has been parsed, and end before anything is put into words. They don't
rule out a crash. They count only the lines that are used, so a report that's skipped as too late uses up
no quota.

**Being cut off**
- A session whose quota is used up by the end of its idle limit's tick is quota-exhausted, unless its
  time limit, a sign-out, another guest or the operator ended it first. That holds however many reports
  it takes, of bytes sent or received.
- No session is online once its quota is used up, or is listed as online once one of its limits has
  passed. Sending restarts the idle limit, and receiving doesn't. That the operator's actions don't
  restart it is only tested.
- Traffic or a take-back cuts a guest off only if it leaves their quota used up. Time cuts them off only
  after a limit.
- An expired or exhausted session stays that way until the feed has a sign-in by its own guest on its
  own device. No other line and no key brings it back.

**Bytes**
- Byte counters only grow, across sign-ins too, whatever lines arrive and whatever keys are pressed.
- A sign-in's quota is what it granted, including bytes that were kept for it, plus extensions given
  while it was online and not taken back, whatever the guest used before. A reason for running out
  names that quota.
- A take-back removes the latest extension that still counts, and just its amount, so none is taken
  back twice. A quota is never less than its sign-in granted, and the bytes that are kept are the sum of
  the extensions that still count for the next.
- The bytes used since a sign-in start at 0, and count all of the session's traffic until the next.

**Lines**
- A sign-in makes its guest active on its device, unless their quota is 0. A report is counted in full
  against the session that's online there, and a sign-out leaves none online. No line is applied to
  another device's sessions.
- A line that's more than a day ahead is believed only if the next readable line that isn't late
  agrees with it. Until then, it changes no session, and doesn't move the clock. At any speed, the clock
  never runs ahead of the lines that have been believed.
- A line whose date is believed is skipped if, and only if, it's too late by the rules above or would
  overflow a counter. Skipping it changes no session, and doesn't move the clock.
- A late line never moves the clock, and a late copy of a line that was already used changes no session.
  A copy that's dated exactly at the feed's time, fraction and all, isn't late, so it's used again.
- A session keeps its device and its guest, and is removed only by a `forget` line for that device.

**The history**
- It's in order of time, nothing in it is dated after the feed's time, and it's only ever added to.
- Each reason is one that can cause its change of state. An expiry by a limit names the one that fell
  first, and is dated at that limit. That any other expiry names the right cause (a sign-out, another
  guest or the operator) is only tested.
- The reason that's picked for the line under the list is the latest that isn't an extension or a
  take-back, and it explains the present state.

**The search and the operator**
- The list has every session once. If a session's address or username has the typed text in a row,
  ignoring case, colons, dashes, dots and spaces, it's among the matches at the top. That's proved
  where the typed text and that name are ASCII, and it stays true as the feed changes.
- Two searches that differ only in colons or in the case of A to Z list the same sessions in the
  same order.
- The search list, the open session and the list of a guest's devices hold only sessions that still
  exist.
- While a search has no matches, its screen opens no session.
- Extending, taking back or ending acts on the session that's open, unless it's refused or can't be
  saved, and leaves every other as it was.
- A take-back is refused if no extension counts, or if the latest that does has another amount. It then
  changes no session, and saves nothing. Otherwise it goes through, unless it can't be saved.

**Saved actions**
- With an actions file, the operator's action changes nothing unless it has been saved first. It's
  saved only if it can be taken, and with the open session's device and guest, the feed's time, the
  kind of action and the amount.
- A save succeeds only once its whole line has been synced. It cuts the file only at the end of the
  last confirmed line. Finding that place at the start is only tested.
- On a restart or a replay, a saved action is tried only just after its own feed line has been used,
  and only takes effect if the feed's time is the one that was saved. It can change only the one session
  that has its device and guest. That it's taken just once, as the same action with the same amount, is
  only tested.
- A name and a note in a history belong to an extension, a take-back or the operator's ending, and
  never change.
- A replay of saved actions opens no dialog.

## What's checked as it runs
A sign-in's limits are longer than zero, and a session that's looked up by its id exists. The parser
refuses a line with such a limit, so only a bug could fail either check.

## What's only tested
- Reading the file, noticing that it has been cut or replaced, and the warnings about it.
- Parsing its lines, that a date keeps its fraction and is rounded down to its tick, and that a sign-in's
  quota and limits are just the ones on its line.
- That the replay applies every line that it should, in order, and no others, that `--speed` plays no
  gap up to a report that would overflow, and that a feed ends the same at any speed and however it
  arrives. These are tested against a slow model, on feeds with late lines, copies, wrong dates and
  fractions of a second.
- That a restart or a replay shows what the last console did, that every saved action that fits is
  taken, in order, and the count of those that don't. These are tested against that model too, with
  generated actions, restarts and full disks.
- Writing and parsing the actions file's lines, the line number, name and note that they're given, the
  lock, the options, the refusal of a bad file, and which changes by other programs stop saving.
- That a kill, a power cut or a failing disk loses no action that was shown as done. A power cut that
  leaves line breaks of the disk's own in the file isn't tried, since that makes it a bad file. Nor is one
  that leaves the disk's own bytes, other than zeros, at the start of the file's first action.
- Which session gets a device's traffic while none is online there, that a guest who comes back to a
  shared device gets their old session, and when an idle session wakes. These are tested against a
  slow model.
- Searches that aren't in ASCII, usernames whose characters are scattered, that nothing else matches,
  and which matches come first. These have a slow model too.
- The words and figures that the screens draw, which row is highlighted, the amount that's typed for
  an extension or offered for a take-back, the warning that it cuts a guest off, and which action each
  key asks for. That typing a name changes no session is tested with generated names.

A script runs the built program on a million lines for 20,000 devices. On a feed of that size it
starts in under a second, uses about 70 MB, and takes about 10 ms for each key of a search. The
script also saves, replays and restarts with 100,000 saved actions, which add about 20 MB.
