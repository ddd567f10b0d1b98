// A request's input. All of it is read first, since it decides whether the call is a duplicate. The
// command then reads it from a file, so it never sees input that a crash has cut short.
import file_changes
import file_details
import io
import unix
import ./sealing { Sealer }

// `file` is none if the input is empty, so that a replay needs no room on the disk.
pub type Input {
  pub readonly file: io.File?,
  pub readonly digest: Text,
  pub readonly contents: ProofOnly<List<u8>>,
}
  claim sealing.is_digest_of(@digest, @contents)
  claim if @file is none { @contents == [] }

pub fn empty() -> Input {
  claim result.file is none

  Input { file: none, digest: Sealer.new().seal().digest, contents: proof_only([]) }
}

// All that has been read from standard input.
spec fn received() -> [u8] {
  io.read_stdin_chunk.calls.flat_map(call => if call.result is some(some(chunk)) {
    chunk
  } else {
    []
  })
}

// The writes so far have put all of `contents` in this file, and nothing else.
spec fn has_filled(file: io.File, contents: [u8]) -> Bool {
  (every io.File.write_at(target, at, bytes) returned _ {
    identical(target, file)
      and 0 <= at
      and at + bytes.size <= contents.size
      and contents[at..at + bytes.size] == bytes
  })
    and every i in 0..contents.size {
      any io.File.write_at(_, at, bytes) returned _ { at <= i < at + bytes.size }
    }
}

fn stdin_path() -> Path { "/dev/stdin" }

// Whether standard input is /dev/null, which nohup opens only for writing. So does Stet's runtime,
// in place of a closed input. One that can't be examined isn't, and so has to be read.
fn is_null() -> Bool {
  claim if result {
    last file_details.metadata(path, true) returned some(found)
      and path == stdin_path()
      and found.kind is :char_device
      and found.major == 1
      and found.minor == 3
  }

  device = (file_details.metadata(stdin_path(), follow: true) catch _ { none }) else return false
  device.kind is :char_device and (device.major, device.minor) == (1, 3)
}

// A read of a pipe's writing end would wait for good. The link's mode shows how it was opened.
fn is_write_only() -> Bool {
  link = file_details.metadata("/proc/self/fd/0", follow: false) catch _ { none }
  link is some(found) and (found.mode & 0o600) == 0o200
}

// Copies standard input to a nameless file in `folder`. A terminal or /dev/null counts as empty.
pub fn from_stdin(folder: Path) -> Input {
  claim if succeeds { result.contents == received() }
  claim if succeeds {
    Terminal.is_terminal(:input) returned true
      or is_null returned true
      or last io.read_stdin_chunk returned none
  }

  claim if succeeds and result.file is some(file) { has_filled(file, result.contents) }
  claim never uses files except [
    file_details.metadata,
    file_changes.create_unnamed,
    io.File.write_at,
  ]

  if Terminal.is_terminal(:input) or is_null() { return empty() }
  if is_write_only() { fail io.Error { path: "standard input", reason: :other } }
  first = io.read_stdin_chunk() else return empty()

  file = file_changes.create_unnamed(folder)
  var sealer = Sealer.new()
  sealer.write(file, first)
  while io.read_stdin_chunk() is some(chunk) {
    invariant sealer.contents == received()
    invariant has_filled(file, sealer.contents)

    sealer.write(file, chunk)
  }

  Input { file, digest: sealer.seal().digest, contents: sealer.contents }
}
