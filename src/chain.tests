fn encode_all(entries: [Entry]) -> List<Text> {
  List.filled_by(entries.size, at => encode("key", entries[..at], entries[at]))
}

fn decode_all(texts: [Text]) -> List<Entry>? {
  var link = Link.first("key"), entries = List<Entry>()
  for text in texts { entries.push(try link.decode(text)) }
  entries
}

test "entries read back as they were saved" (entries: List<Entry>) {
  expect decode_all(encode_all(entries)) == entries
}

// One of each kind, as the first release saved them.
const unchecked_events: List<Text> = [
  `{"started":{"request":{"key":"é\n","command":["a"],"input_digest":""},"id":"4f"}}`,
  `{"completed":{"exit_status":3,"seal":{"size":0,"digest":"e3"}}}`,
  `{"happened":["operator",{"exit_status":4,"output":"aGkK"}]}`,
  `{"no_effect":{"check":"true"}}`,
  `"retired"`,
]

fn unchecked_texts() -> List<Text> {
  unchecked_events.map(event => `{"at":"2027-01-06T07:01:26.613400Z","event":` + event + `}`)
}

fn samples() -> List<Entry> {
  unchecked_texts().map(text => json.try_decode<Entry>(text) else panic("it's an entry"))
}

test "an entry with no checksum is damaged, wherever it is" {
  (old_texts, new_texts) = (unchecked_texts(), encode_all(samples()))
  expect decode_all(new_texts) == samples()
  expect decode_all(old_texts) is none
  expect decode_all(old_texts[..2] + new_texts[2..]) is none
  expect decode_all(new_texts[..2] + old_texts[2..]) is none
}

// If this fails, every saved history would read as damaged. Python's hashlib gave the value.
test "checksums stay as they were released" {
  expect encode_all(samples())[4]
    .contains("bbf6535be8cf2d44ea940e6113c6bb26d82da63a8d06856c6b114b95fbb53a0c")
}

test "no flipped bit or cut makes an entry read as another" {
  for entry in samples() {
    text = encode("key", [], entry)
    for at in 0..text.size {
      var damaged: List<List<u8>> = [copy text.bytes[..at]]
      for bit in 0..8 {
        var flipped = copy text.bytes
        flipped[at] = flipped[at] ^ u8(1 << bit)
        damaged.push(flipped)
      }

      for bytes in damaged {
        var link = Link.first("key")
        expect (link.decode(bytes) else entry) == entry
      }
    }
  }
}

// What a rewritten entry has in place of its checksum.
type Checksum = original | absent | other(Text)

test "a rewritten history reads as the original, or not at all" (
  first: Entry,
  rewrites: List<(Entry, Checksum)>,
) {
  originals = List.filled(rewrites.size, first)
  var link = Link.first("key"), texts = List<Text>()
  for (entry, checksum) in rewrites {
    link.digest = link.checksum_of(first)
    texts.push(json.encode(SavedEntry {
      at: entry.at,
      event: entry.event,
      checksum: match checksum {
        :original => link.digest
        :absent => none
        :other(text) => text
      },
    }))
  }

  expect (decode_all(texts) else originals) == originals
}
