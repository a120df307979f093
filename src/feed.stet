// Where the gateway's lines come from.
import io

pub port Feed {
  // Returns the next bytes, which may end partway through a line.
  read() within 5s -> bytes(List<u8>) | caught_up | broken(Text)
}

// Each line has its time, so no other feed has the same few dozen lines in the same place.
const remembered_bytes = 4096

// A file that the gateway may still be adding to.
pub type FeedFile {
  path: Path,
  file: io.File,
  offset: Int = 0,
  // The bytes that were read from just before `offset`.
  tail: List<u8> = [],
  was_rewritten: Bool = false,
}

pub fn FeedFile.open(path: Path) -> FeedFile {
  file = io.open(path)

  // Reading a pipe would freeze the screen whenever the gateway had nothing to say.
  if file.stat().kind is not :file { fail io.error(path, :not_file) }
  FeedFile { path, file }
}

fn FeedFile.read_more(edit self) -> Feed.read {
  var chunk = List<u8>()
  has_more = @file.read_more(@offset, edit chunk)

  // A file that was cut may have grown again, and then `offset` is among unrelated lines. This
  // comes after the read, so that the file can't be rewritten unseen between the two.
  if @file.read_exact(@offset - @tail.size, @tail.size) != @tail { @was_rewritten = true }
  if @was_rewritten {
    return :broken("its file was cut short or overwritten, so start the console again")
  }

  if has_more {
    @offset += chunk.size
    @tail = (@tail + chunk).last_items(remembered_bytes)
    return :bytes(chunk)
  }

  if io.stat(@path) is some(named) and named.is_same_file(@file.stat()) { return :caught_up }
  :broken("its file was moved or replaced, so start the console again")
}

pub FeedFile is Feed {
  fn read(edit self) -> Feed.read {
    @read_more() catch e { :broken(e.unquoted()) }
  }
}
