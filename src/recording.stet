// A command's output and errors in one file, in the order that they arrived. Each chunk is a byte
// for its stream, its size as four little-endian bytes, and then its contents.
import io
import ./history { Seal }
import ./problem { Problem }
import ./sealing { Sealer }

const header_size = 5
const buffer_size = 64 << 10

pub table Stream | tag: u8 {
  output         | 1
  error          | 2
}

pub data Chunk { stream: Stream, bytes: List<u8> }

// The bytes of one stream, in the whole chunks that `frames` begins with.
pub spec fn stream_in(frames: [u8], stream: Stream) -> [u8] {
  decreases frames.size

  size = frames.le32(1) else return []
  end = 5 + Int(size)
  if end > frames.size { return [] }
  (if frames[0] == stream.tag { frames[5..end] } else { [] }) + stream_in(frames[end..], stream)
}

pub spec fn Chunk.part_of(self, stream: Stream) -> [u8] {
  if @stream == stream { @bytes } else { [] }
}

spec fn Chunk.frame(self) -> [u8] {
  [@stream.tag] + u32.wrap(@bytes.size).le_bytes()[..] + @bytes
}

proof fn plays_back(chunks: [Chunk], stream: Stream) {
  require every chunk in chunks { chunk.bytes.size < 1 << 32 }
  claim stream_in(chunks.flat_map(chunk => chunk.frame()), stream)
    == chunks.flat_map(chunk => chunk.part_of(stream))

  if not chunks.is_empty() {
    plays_back(chunks[1..], stream)
    plays_first(chunks[0], chunks[1..].flat_map(chunk => chunk.frame()), stream)
    prove chunks == [chunks[0]] + chunks[1..]
  }
}

proof fn plays_first(chunk: Chunk, rest: [u8], stream: Stream) {
  require chunk.bytes.size < 1 << 32
  claim stream_in(chunk.frame() + rest, stream) == chunk.part_of(stream) + stream_in(rest, stream)
}

pub type Recorder {
  file: read io.File,
  sealer: Sealer = Sealer.new(),
  chunks: ProofOnly<List<Chunk>> = proof_only([]),
}
  claim @sealer.contents == @chunks.flat_map(chunk => chunk.frame())
  claim every chunk in @chunks { chunk.bytes.size < 1 << 32 }

pub fn Recorder.new(empty_file: io.File) -> Recorder { Recorder { file: empty_file } }

pub fn Recorder.add(edit self, chunk: Chunk) {
  claim io.File.write_at.calls.size <= 1
  claim if succeeds {
    @chunks == old @chunks + [chunk] and any io.File.write_at(file, at, bytes) returned _ {
      identical(file, @file)
        and at == old @sealer.size
        and @sealer.contents == old @sealer.contents + bytes
    }
  }

  frame = concat([[chunk.stream.tag], u32(chunk.bytes.size).le_bytes(), chunk.bytes])
  @sealer.write(@file, frame)
  @chunks = proof_only(@chunks + [chunk])
}

// The seal of what has been written, which may not be durable.
pub fn Recorder.written(self) -> Seal { @sealer.seal() }

// Makes the recording durable.
pub fn Recorder.seal(self) -> Seal {
  claim if succeeds {
    sealing.is_seal_of(result, @sealer.contents) and io.File.sync returned _
  }

  @file.sync()
  @sealer.seal()
}

// Each stream of what a recorder has written is exactly the bytes that it was given for that
// stream.
pub proof fn Recorder.keeps_every_byte(self) {
  claim every stream: Stream {
    stream_in(@sealer.contents, stream) == @chunks.flat_map(chunk => chunk.part_of(stream))
  } by {
    plays_back(@chunks, stream)
  }
}

// Whether the reads so far fit a file that only grew, and held `contents` by the time that it was
// verified. `io.holds` would be false of any file that a follower saw grow, and so claim nothing.
pub spec fn grows_into(name: Str, contents: [u8]) -> Bool {
  (every io.File.read_exact(file, at, size) returned got {
    if file.name == name and got is some(bytes) {
      0 <= at <= at + size <= contents.size and bytes == contents[at..at + size]
    }
  })
    and every io.File.read_at(file, at, into) returned count {
      if file.name == name {
        0 <= at <= contents.size
          and count == min(into.size, contents.size - at)
          and into[..count] == contents[at..at + count]
      }
    }
}

// Reads a recording, which may still be growing. It keeps the seal of the very bytes that it has
// handed out, since the file could change between two reads.
pub type Player {
  pub readonly file: io.File,
  pub readonly sealer: Sealer = Sealer.new(),
  pub readonly chunks: ProofOnly<List<Chunk>> = proof_only([]),
}
  claim @sealer.contents == @chunks.flat_map(chunk => chunk.frame())
  claim every chunk in @chunks { chunk.bytes.size < 1 << 32 }

pub fn Player.open(path: Path) -> Player { Player { file: io.open(path) } }

pub fn Player.has_played(self) -> Bool { @sealer.size > 0 }

// All that it has handed out of one stream.
pub spec fn Player.played(self, stream: Stream) -> [u8] {
  @chunks.flat_map(chunk => chunk.part_of(stream))
}

// Returns the next chunk, or none if it hasn't all been written.
pub fn Player.next(edit self) -> Chunk? {
  claim never uses files except [files.read]
  claim if succeeds and result is none { identical(self, old self) }
  claim if succeeds and result is some(chunk) {
    @chunks == old @chunks + [chunk] and old @sealer.size < @sealer.size
  }

  header = try @file.read_exact(@sealer.size, header_size)
  stream =
    Stream.all.first_where(known => known.tag == header[0]) else fail Problem.damaged(@file.name)
  size = Int(header.le32(1) else panic("the header is whole"))
  start = @sealer.size + header_size

  // A damaged size mustn't choose how much memory is allocated.
  if size > @file.size() - start { return none }
  bytes = try @file.read_exact(start, size)
  chunk = Chunk { stream, bytes }
  @sealer.add(header)
  @sealer.add(chunk.bytes)
  @chunks = proof_only(@chunks + [chunk])
  chunk
}

// Fails unless the file is exactly what its recorder sealed.
pub fn Player.verify(self, seal: Seal) {
  claim never uses files except [files.read]
  claim every contents: List<u8> {
    if succeeds and grows_into(@file.name, contents) { sealing.is_seal_of(seal, contents) }
  }

  var found = Sealer.new(), buffer = List.filled(buffer_size, u8(0))
  loop {
    invariant every contents: List<u8> {
      if grows_into(@file.name, contents) {
        found.size <= contents.size and found.contents == contents[..found.size]
      }
    }

    count = @file.read_at(found.size, edit buffer)
    found.add(buffer[..count])
    if count < buffer.size { break }
  }

  if found.seal() != seal { fail Problem.damaged(@file.name) }
}

// Fails unless what it has played is exactly what the recorder sealed.
pub fn Player.check_end(self, seal: Seal) {
  claim if succeeds { sealing.is_seal_of(seal, @sealer.contents) }

  if @sealer.seal() != seal { fail Problem.damaged(@file.name) }
}

// Each stream that a player has handed out is that stream of the bytes that it has sealed.
pub proof fn Player.keeps_every_byte(self) {
  claim every stream: Stream { @played(stream) == stream_in(@sealer.contents, stream) } by {
    plays_back(@chunks, stream)
  }
}
