# Captive portal operator console

A full-screen console for staff who run guest Wi-Fi. It replays the gateway's session feed, so that
you can find a guest's session and tell them why it was cut off.

    stet build
    tmp/main sample.jsonl              # catches up at once, and follows the file as it grows
    tmp/main sample.jsonl --speed 60   # plays it from the start, a minute each second

Type part of a MAC address or a username, such as `AABB`, `aa:bb` or `ann`. The matches rise to the
top, and the rest are dimmed. Times are shown in your own time zone.

| Screen | Keys |
|-|-|
| Search | Up and Down select, Enter opens, and Esc clears the search |
| A session | `e` extends the quota, `x` ends the session, and Esc goes back. Up, Down and Enter open another of the guest's devices, and Tab moves to the history to scroll it |
| Both | Ctrl-Q quits |

An open session's "Used" line has the bytes used since its latest sign-in, against that sign-in's
quota. "Total", there and in the lists, is all that the session has ever used.

**Extending or ending a session changes only this console.** The gateway isn't told, and nothing is
saved.

## The feed
The feed is a file with a JSON object on each line, in order of time:

    {"at":"2027-01-07T09:00:40Z","event":"sign_in","mac":"aa:bb:cc:10:20:30","user":"ann","quota":500000000,"idle_limit":1800}

| `event` | Fields besides `at` | Meaning |
|-|-|-|
| `connect` | `mac`, and optionally `name` | A device joined, and is unauthenticated |
| `sign_in` | `mac`, `user`, `quota`, `idle_limit`, and optionally `idle_after` and `time_limit` | The session is active, with `quota` bytes to use |
| `traffic` | `mac`, `sent`, `received` | The device's bytes since its last report |
| `sign_out` | `mac` | The session expires |
| `forget` | `mac` | The device and its sessions are removed |
| `tick` | | Only the time has changed |

A session whose device sends nothing goes idle after `idle_after` seconds (300 by default), and
expires after `idle_limit`. It also expires `time_limit` seconds after its sign-in. A tick is one
second, and its traffic is counted before its limits are. A line that can't be read, or that's out
of order, is skipped, and the screen says so.

## What's proved
- A session that runs out of quota on the tick of its idle limit ends as quota-exhausted.
- Nothing but a sign-in line changes the state of an expired or exhausted session.
- Byte counters only grow, across sign-ins too.
- A sign-in's quota is what it granted, including bytes that were kept for it, plus extensions given
  while it was online, whatever the guest used before. A reason for running out names that quota, and
  nothing changes an earlier reason.
- The bytes used since a sign-in start at 0, and count all of the session's traffic until the next.
- No session is online once its quota is used up. Traffic cuts one off only then, and time does only
  when one of its limits has passed.
- Two searches that differ only in colons or in the case of A to Z list the same sessions in the
  same order.
- The search list, the open session and the list of a guest's devices hold only sessions that still
  exist.
- Extending or ending a session leaves every other session as it was.

## What's only tested
Reading the feed, getting each line to the right session, going idle, and the history's times and
which reason it gives are tested, much of that against a slow model. So are which sessions a search
finds, the words and figures that the screens draw, and that a key acts on the session that's open.
A script runs the built program on a million lines for 20,000 devices. On a feed of that size it
starts in about 2 seconds, uses about 70 MB, and takes about 25 ms for each key of a search.
