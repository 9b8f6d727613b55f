// Lines from standard input, which can be collected without waiting for more.
import io
import system { Stdin }
import tasks

// How long to look for input that has already arrived.
const glance = 200us

pub type Input {
  pub lines: Deque<List<u8>> = Deque(),  // Each has its line break, unless the input ended first.
  partial: List<u8> = [],
  is_closed: Bool = false,
}

pub fn Input.new() -> Input { Input {} }
pub fn Input.empty() -> Input { Input { is_closed: true } }

pub fn Input.is_finished(self) -> Bool { @is_closed and @lines.is_empty() }

pub fn Input.wait_for_line(edit self, patience: Duration) { @read_until(1, patience) }

// Reads what has arrived, until there are `wanted` lines.
pub fn Input.collect(edit self, wanted: Int) { @read_until(wanted, glance) }

fn Input.read_until(edit self, wanted: Int, patience: Duration) {
  while @lines.size < wanted and not @is_closed {
    if not tasks.limit_waits(patience, () => @read_chunk()) { return }
  }
}

// Returns false if nothing came in time.
fn Input.read_chunk(edit self) -> Bool {
  match Stdin.read(1 << 16) {
    :ok(chunk) => for piece in chunk.split_inclusive('\n') {
      @partial.extend(piece)
      if piece.ends_with("\n") { @lines.push_back(@partial.take()) }
    }
    :closed => {
      @is_closed = true
      if not @partial.is_empty() { @lines.push_back(@partial.take()) }
    }
    :timed_out | :canceled => return false
    :failed(reason) => fail io.Error { path: "standard input", reason }
    :malformed => fail io.Error { path: "standard input", reason: :invalid }
  }

  true
}
