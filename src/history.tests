const order = Request { key: "order-1", command: ["send", "pens"], input_digest: "" }

table Kind    | event: Event {
  start       | :started(Attempt { request: order, id: "a" })
  other_start | :started(Attempt { request: Request { ..order, command: ["send"] }, id: "b" })
  complete    | :completed(Completion { exit_status: 1, seal: Seal { size: 0, digest: "" } })
  happen      | :happened(:operator, Substitute { exit_status: 0, output: [] })
  clear       | :no_effect(:operator)
  retire      | :retired
}

// Returns the kinds of event that are allowed after these.
fn allowed_after(kinds: [Kind]) -> List<Kind> {
  var history = History.new()
  for kind in kinds {
    expect history.add(Entry { at: Moment.epoch(), event: kind.event })
  }

  Kind.all.filter(kind => history.allows(kind.event))
}

test "what may follow each event" {
  expect allowed_after([]) == [:start, :other_start]
  expect allowed_after([:start]) == [:complete, :happen, :clear]
  expect allowed_after([:start, :complete]) == [:retire]
  expect allowed_after([:start, :happen]) == [:retire]
  expect allowed_after([:start, :clear]) == [:start, :retire]
  expect allowed_after([:start, :clear, :start]) == [:complete, :happen, :clear]
  expect allowed_after([:start, :clear, :retire]) == []
}
