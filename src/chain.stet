// How a history's entries are written. Each has a checksum of itself, the entries before it and its
// key, so one that was changed, or came from another place, isn't believed.
import codec
import json { Json }
import sha256
import ./history { Entry, Event }

// The first release wrote no checksums, so its entries count as damaged.
data SavedEntry { at: Moment, event: Event, checksum: Text? }

SavedEntry is Json { is_saved = true }

// Stands for the entries so far.
pub data Link { digest: Text }

pub fn Link.first(folder_name: Str) -> Link { Link { digest: folder_name } }

fn Link.checksum_of(self, entry: Entry) -> Text {
  codec.hex(sha256.sha256("{@digest}\n{json.encode(entry)}"))
}

// Returns the text of the entry that follows `earlier`.
pub fn encode(folder_name: Str, earlier: [Entry], entry: Entry) -> Text {
  var link = Link.first(folder_name)
  for before in earlier { link.digest = link.checksum_of(before) }
  saved = SavedEntry { at: entry.at, event: entry.event, checksum: link.checksum_of(entry) }
  "{json.encode(saved)}\n"
}

// Reads the next entry, and moves past it. Returns none if it's damaged.
pub fn Link.decode(edit self, text: [u8]) -> Entry? {
  // An entry is only believed if its text has the checksum of that entry, in that place.
  claim if result is some(entry) {
    last json.decode_saved<SavedEntry> returned found
      and found.checksum == (old self).checksum_of(entry)
  }

  saved = json.decode_saved<SavedEntry>(text) catch _ { return none }
  entry = Entry { at: saved.at, event: saved.event }
  digest = @checksum_of(entry)
  if saved.checksum != digest { return none }

  @digest = digest
  entry
}
