// A request's input. All of it is read first, since it decides whether the call is a duplicate. The
// command then reads it from a file, so it never sees input that a crash has cut short.
import codec
import file_changes
import io
import sha256 { Sha256 }
import unix

// `file` is none if the input is empty, so that a replay needs no room on the disk.
pub type Input { pub readonly file: io.File?, pub readonly digest: Text }

pub fn empty() -> Input {
  Input { file: none, digest: codec.hex(Sha256.new().digest()) }
}

// Copies standard input to a nameless file in `folder`. A terminal counts as empty.
pub fn from_stdin(folder: Path) -> Input {
  if Terminal.is_terminal(:input) { return empty() }
  first = io.read_stdin_chunk() else return empty()

  file = file_changes.create_unnamed(folder)
  var hash = Sha256.new()
  hash.add(first)
  file.add(first)
  while io.read_stdin_chunk() is some(chunk) {
    hash.add(chunk)
    file.add(chunk)
  }

  Input { file, digest: codec.hex(hash.digest()) }
}
