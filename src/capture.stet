// Copies what a command writes, from its two pipes into its recording.
import net
import tasks
import ./recording { Chunk, Recorder, Stream }

const chunk_bytes = 64 << 10

// Reads both streams to their ends, and returns why any of it was lost. It reads on after a failed
// write, since a full disk is no reason to stop an order halfway.
pub fn record_streams(output: net.ConnId, errors: net.ConnId, edit recorder: Recorder) -> Text? {
  claim if result is none { Recorder.add never failed }

  var open: List<Stream> = [:output, :error], lost: Text? = none
  while not open.is_empty() {
    invariant if lost is none { Recorder.add never failed }

    (from_output, from_errors) = tasks.race(
      () => read_piece(output, open.has(:output)),
      () => read_piece(errors, open.has(:error)),
    )
    for (stream, piece) in [(Stream.output, from_output), (Stream.error, from_errors)] {
      match piece {
        :bytes(bytes) => if lost is none {
          recorder.add(Chunk { stream, bytes }) catch e { lost = "{e}" }
        }
        :nothing_yet => {}
        :ended => open.retain(other => other != stream)
        :broken => return "its pipe broke"
      }
    }

    if tasks.is_canceled() { return "the runner stopped waiting for it" }
  }

  lost
}

type Piece = bytes(List<u8>) | nothing_yet | ended | broken

// One side of a race. A canceled read consumes nothing.
fn read_piece(pipe: net.ConnId, is_open: Bool) -> Piece {
  if not is_open {
    _ = tasks.sleep(forever)
    return :nothing_yet
  }

  var bytes = List<u8>()
  match Net.read(pipe, edit bytes, chunk_bytes) {
    :ok(_) => :bytes(bytes)
    :timed_out | :canceled => :nothing_yet
    :closed => :ended
    :malformed => :broken
  }
}
