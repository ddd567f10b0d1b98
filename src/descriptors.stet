// The command gets none of its caller's descriptors, since what came through one could be neither
// compared nor replayed. A command that names one, as `<(...)` does, might send an empty order.

const folders: List<Text> = ["/dev/fd/", "/proc/self/fd/"]
const digit = ascii_set("0123456789")

// Returns the first path of a descriptor above 2, from anywhere in any word.
pub fn named_in(words: [Text]) -> Text? {
  for word in words {
    for at in 0..word.size {
      if path_at_start(word.bytes[at..]) is some(path) { return path }
    }
  }

  none
}

fn path_at_start(text: [u8]) -> Text? {
  for folder in folders {
    rest = text.strip_prefix(folder) else continue
    number = rest[..rest.skip(0, digit)]

    // One that's too long to parse is above 2 as well.
    if not number.is_empty() and number.parse_digits(10) is not some(0..=2) {
      return "{folder}{number.utf8_lossy()}"
    }
  }

  none
}
