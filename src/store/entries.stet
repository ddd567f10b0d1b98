// A key's history on the disk: reading its entries, and adding the next.
part of store

pub fn Slot.entry_path(self, number: Int) -> Path { "{@path}/{number}.json" }

fn Slot.stub_path(self, number: Int) -> Path { "{@path}/{number}.saved" }

// Returns the number of the entry that a file is, or is the stub of.
fn entry_number(name: Str) -> Int? {
  (try (name.strip_suffix(".json") else name.strip_suffix(".saved"))).to_int()
}

pub fn Slot.read(self) -> History {
  // Going by the highest number shows up a missing entry, even if it was the last.
  numbers = io.list_names(@path).filter_map(name => entry_number(name))
  var known = History.new(), link = Link.first(@name)
  for number in 1..=(numbers.max() else 0) {
    path = @entry_path(number)
    damaged = Problem.damaged("{path.display()}")
    saved = io.read(path) catch io.Error { reason: :missing, .. } { fail damaged }
    entry = link.decode(saved) else fail damaged
    if not known.add(entry) { fail damaged }
  }

  // The last entry's writer may not have synced it yet, and nobody may act on an entry that a power
  // cut could still take back.
  io.sync(@path)
  known
}

// Whether an entry has been added since `known` was read.
pub fn Slot.has_moved_on(self, known: History) -> Bool {
  io.exists(@entry_path(known.entries.size + 1))
}

// Durably adds an event after `known`. Returns the new history, or none if another process has
// added one first.
pub fn Slot.append(self, known: History, event: Event) -> History? {
  proved require known.allows(event)
  claim if succeeds and result is some(longer) {
    longer.entries.last() is some(added)
      and added.event == event
      and longer.entries == known.entries + [added]
      // This very call created the next entry's file, which `save_new` only does if there's none.
      and any io.save_new(path, text, _) returned _ {
        path == @entry_path(longer.entries.size)
          and text == chain.encode(@name, known.entries, added).bytes
      }
  }

  // It only gives way if that name was taken, and it never replaces a file.
  claim if succeeds and result is none { io.save_new failed io.Error { reason: :exists, .. } }
  claim io.save_new.calls.size <= 1
  claim never uses files except [io.save_new, io.create_new, io.sync]

  entry = Entry { at: Clock.now(), event }
  var longer = copy known
  if not longer.add(entry) { panic("the caller proves that the event is allowed") }
  io.save_new(
    @entry_path(known.entries.size + 1),
    chain.encode(@name, known.entries, entry),
  ) catch io.Error { reason: :exists, .. } {
    return none
  }

  // An attempt's files can't stand in for the stub, since a caller that lost the race or was killed
  // leaves those too. A start's has to be durable before the command can have its effect.
  _ = io.create_new(@stub_path(longer.entries.size), replacing: none)
  if event is :started(_) { io.sync(@path) }
  longer
}
