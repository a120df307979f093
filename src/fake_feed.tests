// Stands in for the gateway in tests.
import ./feed { Feed }

pub shared type FakeFeed { chunks: Deque<List<u8>> = Deque() }

pub fn FakeFeed.new() -> FakeFeed { FakeFeed {} }

// Each of these is returned by one read.
pub fn FakeFeed.send(edit self, chunks: [Text]) {
  for chunk in chunks { @chunks.push_back(copy chunk.bytes) }
}

pub FakeFeed is Feed {
  fn read(edit self) -> Feed.read { :bytes(@chunks.pop_front() else return :caught_up) }
}
