import file_details
import system { FakeDisk, FileTime }
import ./action { NotAnAction }
import ./action_lines { torn, video_call }

with Fs, Disk, FileInfo, FileControl = FakeDisk.new()

fn noted(note: Str) -> Action { Action { ..action.parse_all(video_call)[0], note } }

fn notes() -> List<Text> { read("actions").map(saved => saved.note else "") }

fn opened() -> ActionFile {
  (file, _) = ActionFile.open("actions")
  file
}

test "a missing file is created, and each action adds a line" {
  var file = opened()
  expect io.read_text("actions") == ""
  for _ in 0..2 { file.save(noted("video call")) }
  expect io.read_text("actions") == video_call + video_call
}

test "a last line with no line break stays until the next action replaces it" {
  unconfirmed = each(torn, video_call.trim(), "x".repeat(999))
  io.save("actions", video_call + unconfirmed)
  (file, saved) = ActionFile.open("actions")
  expect saved.size == 1 and io.read_text("actions") == video_call + unconfirmed

  var open = take file
  open.save(noted("video call"))
  expect io.read_text("actions") == video_call + video_call
}

test "a file with a bad line is refused, and left as it was" {
  contents = "{video_call}{torn}\n{torn}"
  io.save("actions", contents)
  expect opened() fails NotAnAction { line_number: 2, .. }
  expect read("actions") fails NotAnAction { line_number: 2, .. }
  expect io.read_text("actions") == contents
}

test "one console saves at a time, and a replay can read meanwhile" {
  var first = opened()
  expect opened() fails io.Error { reason: :busy, .. }
  first.save(noted("one"))
  expect notes() == ["one"]

  _ = take first
  var second = opened()
  second.save(noted("two"))
  expect notes() == ["one", "two"]
}

test "a replay needs a file that's there" {
  expect read("actions") fails io.Error { reason: :missing, .. }
  expect not io.exists("actions")
  io.make_folders("actions")
  expect read("actions") fails io.Error { reason: :is_folder, .. }
}

test "a full disk leaves no part of a line, and saving goes on once there's room" {
  var file = opened()
  file.save(noted("video call"))
  Fs.free_bytes = each(0, 20, video_call.size - 1)
  expect file.save(noted("video call")) fails io.Error { reason: :full, .. }
  expect io.read_text("actions") == video_call

  Fs.free_bytes = 1000
  file.save(noted("later"))
  expect notes() == ["video call", "later"]
}

type Meddling = moves | removes | replaces | adds | cuts

test "nothing is saved or removed once another program has meddled with the file" {
  io.save("actions", video_call + each("", torn))
  var file = opened()
  if each(false, true) { touch(1) }
  if each(false, true) { file.save(noted("first")) }
  match each(Meddling.all) {
    :moves => io.rename("actions", "elsewhere")
    :removes => io.remove("actions")
    :replaces => io.save("actions", io.read("actions"))
    :adds => io.open_to_write("actions").add(video_call)
    :cuts => io.open_to_write("actions").resize(0)
  }

  before = copy Fs.files
  for _ in 0..2 {
    expect file.save(noted("lost")) fails io.Error { reason: :changed, .. }
  }

  expect Fs.files == before
}

// None of these is a reason to stop saving.
type Step = saves | finds_disk_full | restarts | is_touched(second: u32) | has_mode_changed

test "saving goes on until another program changes the file's bytes, whatever else happens" (
  lines: u8,
  is_torn: Bool,
  steps: List<Step>,
) {
  var expected = video_call.repeat(lines % 3)
  io.save("actions", expected + if is_torn { torn } else { "" })
  var file = opened()
  for step in steps.first_items(12) + [Step.saves] {
    match step {
      :saves => {
        file.save(noted("video call"))
        expected.add(video_call)
        expect io.read_text("actions") == expected
      }
      :finds_disk_full => {
        room = replace(edit Fs.free_bytes, 0)
        expect file.save(noted("lost".repeat(99))) fails io.Error { reason: :full, .. }
        Fs.free_bytes = room
      }
      :restarts => {
        _ = take file
        file = opened()
      }
      :is_touched(second) => touch(second)
      :has_mode_changed => file_details.chmod("actions", 0o600)
    }
  }
}

fn touch(second: Int) {
  file_details.set_times("actions", FileTime.from_seconds(second), FileTime.from_seconds(second))
}

// `cp` does this. The size is all that's looked at after the first save.
test "a file that's overwritten before the first save isn't saved to, even if it keeps its size" {
  contents = each(video_call, torn, video_call + torn)
  io.save("actions", contents)
  var file = opened()
  io.open_to_write("actions").write_at(each(0, contents.size - 1), "x")
  touch(1)

  before = copy Fs.files
  for _ in 0..2 {
    expect file.save(noted("lost")) fails io.Error { reason: :changed, .. }
  }

  expect Fs.files == before
}

test "saving goes on once the file is moved back" {
  var file = opened()
  io.rename("actions", "elsewhere")
  expect file.save(noted("lost")) fails io.Error { reason: :changed, .. }
  io.rename("elsewhere", "actions")
  file.save(noted("kept"))
  expect notes() == ["kept"]
}

test "whichever write or sync fails, the file has just the actions that were confirmed" {
  io.save("actions", video_call + each("", torn))
  var file = opened(), confirmed: List<Text> = ["video call"]
  Fs.failing_changes = [each(0..10)]
  for note in ["one", "two", "three"] {
    file.save(noted(note)) catch _ {
      expect notes() == confirmed
      continue
    }

    confirmed.push(note)
  }

  Disk.restart(each(0..10))
  expect notes() == confirmed and confirmed.size == 3
}

// Writes are torn, and their lost parts read as zeros. A disk that put line breaks of its own there
// would leave a bad file, which has to be refused.
test "a power cut at any point loses no confirmed action, and leaves a file that opens" {
  if each(false, true) { io.save("actions", video_call + torn) }
  var file = opened(), confirmed = notes()
  Disk.power_loss_after = each(0..10)

  // These are long enough to cross the disk's blocks.
  var interrupted = List<Text>()
  for note in ["one".repeat(3000), "two".repeat(3000)] {
    file.save(noted(note)) catch _ {
      interrupted.push(note)
      break
    }

    confirmed.push(note)
  }

  Disk.restart(each(0..10))
  expect notes() == confirmed or notes() == confirmed + interrupted
}

// What becomes of a byte of a line: a power cut can zero it, but can't make it something else.
type Damage = kept | zeroed | other(u8)

test "a file with no line break is used only if it begins as an unconfirmed action could" (
  first: Action,
  damage: List<Damage>,
  size: u8?,
) {
  var contents = copy first.line().bytes, is_foreign = false
  if size is some(bytes) { contents.truncate(bytes % 12) }
  for at, change in damage.first_items(contents.size) {
    if change is :zeroed { contents[at] = 0 }
    if change is :other(byte) and byte != 0 and byte != '\n' and byte != contents[at] {
      contents[at] = byte
      if at < `{"at":"`.size { is_foreign = true }
    }
  }

  io.save("actions", contents)
  if is_foreign {
    expect read("actions") fails NotAnAction { line_number: 1, .. }
    expect opened() fails NotAnAction { line_number: 1, .. }
    expect io.read("actions") == contents
  } else {
    expect notes().is_empty()
    var file = opened()
    file.save(noted("video call"))
    expect io.read_text("actions") == video_call
  }
}

test "a power cut during a file's first action leaves a file that the next console saves to" {
  io.save("actions", each("", `{"a`, torn, "\0".repeat(5000)))
  var file = opened(), is_confirmed = true
  Disk.power_loss_after = each(0..6)
  note = "one".repeat(3000)
  file.save(noted(note)) catch _ { is_confirmed = false }
  _ = take file
  Disk.restart(each(0..10))

  var next = opened()
  next.save(noted("two"))
  expect notes() == [note, "two"] or (not is_confirmed and notes() == ["two"])
}
