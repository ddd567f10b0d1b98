// A command's output and errors in one file, in the order that they arrived. Each chunk is a byte
// for its stream, its size as four little-endian bytes, and then its contents.
import codec
import io
import sha256 { Sha256 }
import ./history { Seal }
import ./store { Damaged }

const header_size = 5

pub table Stream | tag: u8 {
  output         | 1
  error          | 2
}

pub data Chunk { stream: Stream, bytes: List<u8> }

pub type Recorder { file: read io.File, hash: Sha256 = Sha256.new(), pub readonly size: Size = 0 }

pub fn Recorder.new(empty_file: io.File) -> Recorder { Recorder { file: empty_file } }

pub fn Recorder.add(edit self, chunk: Chunk) {
  frame = concat([[chunk.stream.tag], u32(chunk.bytes.size).le_bytes(), chunk.bytes])
  @file.write_at(@size, frame)
  @hash.add(frame)
  @size += frame.size
}

// Makes the recording durable.
pub fn Recorder.seal(self) -> Seal {
  @file.sync()
  Seal { size: @size, digest: codec.hex(@hash.digest()) }
}

// Reads a recording, which may still be growing.
pub type Player { file: io.File, position: Size = 0 }

pub fn Player.open(path: Path) -> Player { Player { file: io.open(path) } }

pub fn Player.has_played(self) -> Bool { @position > 0 }

// Returns the next chunk, or none if it hasn't all been written.
pub fn Player.next(edit self) -> Chunk? {
  header = try @file.read_exact(@position, header_size)
  stream = Stream.all.first_where(known => known.tag == header[0])
    else fail Damaged { path: @file.name }
  size = Int(header.le32(1) else panic("the header is whole"))
  start = @position + header_size

  // A damaged size mustn't choose how much memory is allocated.
  if size > @file.size() - start { return none }
  bytes = try @file.read_exact(start, size)
  @position = start + size
  Chunk { stream, bytes }
}

// Fails unless the file is exactly what its recorder sealed.
pub fn Player.verify(self, seal: Seal) {
  var hash = Sha256.new()
  @file.read_with(piece => hash.add(piece))
  if hash.size() != seal.size or codec.hex(hash.digest()) != seal.digest {
    fail Damaged { path: @file.name }
  }
}

// Fails unless it has played just this much. To `next`, a file that was cut looks unfinished.
pub fn Player.check_end(self, size: Size) {
  if @position != size { fail Damaged { path: @file.name } }
}
