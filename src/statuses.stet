// A list of failing exit statuses, as in "7,22-28".

data Span { first: u8, last: u8 } where 1 <= first <= last

pub type Statuses { spans: List<Span> }

pub fn Statuses.has(self, status: u8) -> Bool {
  // No list can put a success in doubt.
  claim if result { status != 0 }

  @spans.any(span => span.first <= status <= span.last)
}

pub Statuses is Shown {
  fn text(self) -> Text { @spans.map(span => "{span.first}-{span.last}").join(",") }
}

pub Statuses is FromText {
  misfit = "has to be numbers or ranges from 1 to 255, such as 7,22-28"

  fn read(text: Str) -> Statuses? {
    var spans = List<Span>()
    for part in text.split(',') { spans.push(try span_in(part)) }
    Statuses { spans }
  }
}

fn span_in(text: Str) -> Span? {
  (from, to) = text.cut('-')
  first = try u8.of(try from.parse_digits(10))
  last = try u8.of(try (to else from).parse_digits(10))
  if 1 <= first <= last { Span { first, last } } else { none }
}
