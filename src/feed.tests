import system { FakeDisk }
import ./feed_lines { tick }

with Fs, Disk, FileInfo, FileControl = FakeDisk.new()

test "a file is followed as it grows" {
  io.save("feed", "one\n")
  var feed = FeedFile.open("feed")
  expect feed.read() == :bytes(copy "one\n".bytes)
  expect feed.read() is :caught_up
  io.append_lines("feed", "two\n")
  expect feed.read() == :bytes(copy "two\n".bytes)
}

test "a file that was cut short isn't read again, even once it has grown" {
  io.save("feed", "one\n")
  var feed = FeedFile.open("feed")
  _ = feed.read()
  io.open_to_write("feed").resize(0)
  expect feed.read() is :broken(why) and why.contains("cut short")
  io.append_lines("feed", "a longer line\n")
  expect feed.read() is :broken(_)
}

test "a file that was overwritten between two reads isn't taken for more of the old one" {
  io.save("feed", "one\n")
  var feed = FeedFile.open("feed")
  _ = feed.read()

  // As `cp` does, this keeps the file and replaces what's in it.
  file = io.open_to_write("feed")
  file.resize(0)
  file.add(each("two\n", "two\nthree\n"))
  expect feed.read() is :broken(why) and why.contains("start the console again")
}

test "a file that was moved is read to its end, and then reported" {
  io.save("feed", "one\n")
  var feed = FeedFile.open("feed")
  io.rename("feed", "feed.1")
  if each(true, false) { io.save("feed", "two\n") }
  expect feed.read() == :bytes(copy "one\n".bytes)
  expect feed.read() is :broken(why) and why.contains("moved or replaced")
}

test "a folder isn't a feed" {
  io.make_folders("feed")
  expect FeedFile.open("feed") fails io.Error { reason: :not_file, .. }
}

type Step = adds(lines: u8) | cuts(bytes: u16) | reads

test "the feed gives just what its file has, until any of that is taken back" (steps: List<Step>) {
  io.save("feed", "")
  file = io.open_to_write("feed")
  var feed = FeedFile.open("feed"), given = List<u8>(), second = 0, is_lost = false
  for step in steps.first_items(30) + [Step.reads] {
    match step {
      // The lines differ only in their times, so new ones often fall where old ones were.
      :adds(lines) => {
        file.add(List.filled_by(lines, at => tick(second + at)).join(""))
        second += lines
      }
      :cuts(bytes) => file.resize(max(file.size() - bytes, 0))
      :reads => {
        contents = file.read_all()
        is_lost = is_lost or not contents.starts_with(given)
        match feed.read() {
          :bytes(chunk) => {
            given.extend(chunk)
            expect not is_lost and not chunk.is_empty() and contents.starts_with(given)
          }
          :caught_up => expect not is_lost and given == contents
          else => expect is_lost
        }
      }
    }
  }
}
