import system { FakeDisk }

with Fs, Disk, FileInfo, FileControl = FakeDisk.new()

fn record(chunks: [Chunk]) -> Seal {
  file = io.create_new("whole", replacing: none)
  var recorder = Recorder.new(file)
  for chunk in chunks { recorder.add(chunk) }
  recorder.seal()
}

test "a follower gets every chunk once, wherever it catches up with the writer" (
  chunks: List<Chunk>,
  cut: u16,
) {
  seal = record(chunks)
  whole = io.read("whole")
  middle = Int(cut) % (whole.size + 1)
  growing = io.create_new("growing", replacing: none)
  var player = Player.open("growing"), played = List<Chunk>()
  for piece in [whole[..middle], whole[middle..]] {
    growing.add(piece)
    while player.next() is some(chunk) { played.push(chunk) }
  }

  expect played == chunks
  player.verify(seal)
  player.check_end(seal)
}

test "a recording that was changed, cut or extended doesn't pass for the original" {
  seal =
    record([Chunk { stream: :output, bytes: ['o', 'k'] }, Chunk { stream: :error, bytes: [0] }])
  var bytes = io.read("whole")
  at = each(0..bytes.size)
  match each(0..3) {
    0 => bytes[at] = bytes[at] ^ 3
    1 => bytes.truncate(at)
    else => bytes.insert(at, 0)
  }

  io.save("whole", bytes)
  expect Player.open("whole").verify(seal) fails :damaged(_)
}
