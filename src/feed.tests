import system { FakeDisk }

with Fs, Disk, FileInfo, FileControl = FakeDisk.new()

test "a file is followed as it grows" {
  io.save("feed", "one\n")
  var feed = FeedFile.open("feed")
  expect feed.read() == :bytes(copy "one\n".bytes)
  expect feed.read() is :caught_up
  io.append_lines("feed", "two\n")
  expect feed.read() == :bytes(copy "two\n".bytes)
}

test "a file that was cut short isn't read again, even once it has grown" {
  io.save("feed", "one\n")
  var feed = FeedFile.open("feed")
  _ = feed.read()
  io.open_to_write("feed").resize(0)
  expect feed.read() is :broken(why) and why.contains("cut short")
  io.append_lines("feed", "a longer line\n")
  expect feed.read() is :broken(_)
}

test "a file that was overwritten between two reads isn't taken for more of the old one" {
  io.save("feed", "one\n")
  var feed = FeedFile.open("feed")
  _ = feed.read()

  // As `cp` does, this keeps the file and replaces what's in it.
  file = io.open_to_write("feed")
  file.resize(0)
  file.add(each("two\n", "two\nthree\n"))
  expect feed.read() is :broken(why) and why.contains("start the console again")
}

test "a file that was moved is read to its end, and then reported" {
  io.save("feed", "one\n")
  var feed = FeedFile.open("feed")
  io.rename("feed", "feed.1")
  if each(true, false) { io.save("feed", "two\n") }
  expect feed.read() == :bytes(copy "one\n".bytes)
  expect feed.read() is :broken(why) and why.contains("moved or replaced")
}

test "a folder isn't a feed" {
  io.make_folders("feed")
  expect FeedFile.open("feed") fails io.Error { reason: :not_file, .. }
}
