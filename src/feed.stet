// Where the gateway's lines come from.
import io

pub port Feed {
  // Returns the next bytes, which may end partway through a line.
  read() within 5s -> bytes(List<u8>) | caught_up | broken(Text)
}

// A file that the gateway may still be adding to.
pub type FeedFile { path: Path, file: io.File, offset: Int = 0, was_cut: Bool = false }

pub fn FeedFile.open(path: Path) -> FeedFile {
  file = io.open(path)

  // Reading a pipe would freeze the screen whenever the gateway had nothing to say.
  if file.stat().kind is not :file { fail io.error(path, :not_file) }
  FeedFile { path, file }
}

fn FeedFile.read_more(edit self) -> Feed.read {
  // If it grew again after a cut, `offset` would be in the middle of unrelated lines.
  opened = @file.stat()
  if opened.size < @offset { @was_cut = true }
  if @was_cut {
    return :broken("its file was cut short, so start the console again")
  }

  var chunk = List<u8>()
  if @file.read_more(@offset, edit chunk) {
    @offset += chunk.size
    return :bytes(chunk)
  }

  if io.stat(@path) is some(named) and named.is_same_file(opened) { return :caught_up }
  :broken("its file was moved or replaced, so start the console again")
}

pub FeedFile is Feed {
  fn read(edit self) -> Feed.read {
    @read_more() catch e { :broken(e.unquoted()) }
  }
}
