// Where the operator's actions are saved.
import crc
import io
import ./action { Action }

// It's locked until it's dropped or the program ends, so only one console saves to it.
pub type ActionFile {
  log: io.Appender,
  // Where the last confirmed line ends.
  end: Size,
  // The checksum of the file as it was opened, until the first save has found it the same.
  opened_as: u64?,
}

// Also returns the actions that the file has. Fails with `busy` if another console has it.
pub fn ActionFile.open(path: Path) -> (ActionFile, List<Action>) {
  var log = io.open_appender(path, wait: 0s)

  // Until its first write, an Appender takes any change to the file's time for an overwrite, even
  // one by `touch`. So this writes nothing, and the first save looks at the bytes instead.
  log.add("")
  contents = log.file.read_all()
  saved = action.parse_all(contents)

  // The last console may have been killed before its last line reached the disk.
  log.sync()
  end = (contents.find_last('\n') else -1) + 1
  (ActionFile { log, end, opened_as: crc.crc64(0, contents) }, saved)
}

// Returns a file's actions without locking, creating or changing it.
pub fn read(path: Path) -> List<Action> {
  // Reading a pipe or a device might never end.
  if io.stat(path) is some(found) and found.kind is not :file | :folder {
    fail io.error(path, :not_file)
  }

  action.parse_all(io.read(path))
}

fn checksum_of(file: io.File) -> u64 {
  var checksum: u64 = 0
  file.read_with(piece => { checksum = crc.crc64(checksum, piece) })
  checksum
}

// Once this returns, the action survives a power cut. If it fails, a restart won't find the action,
// unless the disk also refused to take it back.
pub fn ActionFile.save(edit self, new: Action) {
  // It never cuts into a line that was confirmed.
  claim before io.Appender.cut_to(_, size) { size == old @end }
  claim if succeeds { @end == old @end + new.line().size + 1 } else { @end == old @end }

  // The whole line has been synced.
  claim if succeeds { @log.synced_size == @end }

  if @opened_as is some(checksum) and checksum_of(@log.file) != checksum {
    fail @log.file.error(:changed)
  }

  @opened_as = none

  // A crash or a failed save may have left part of a line.
  @log.cut_to(@end)
  {
    // The line break confirms the line, so it mustn't reach the disk first. After a power cut, that
    // could leave a whole line with holes in it, and no console would start.
    @log.add(new.line())
    @log.sync()
    @log.add("\n")
    @log.sync()
  } catch e {
    @log.cut_to(@end) catch _ {}  // If this fails too, the next save tries again.
    fail e
  }

  @end = @log.size
}
