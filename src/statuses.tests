fn members(text: Str) -> List<u8>? {
  statuses = try Statuses.read(text)
  List.filled_by(256, status => u8(status)).filter(status => statuses.has(status))
}

test "a list has its numbers, and both ends of its ranges" {
  expect members("7,22-25") == [7, 22, 23, 24, 25]
  expect members("255,5-5,1-2,2") == [1, 2, 5, 255]
  expect members("1-255")?.size == 255
}

test "anything else isn't a list" {
  for text in ["0", "0,7", "0-3", "256", "1-256", "9-3", "18446744073709551623"] {
    expect members(text) is none
  }

  for text in ["", ",", "7,", ",7", "7,,8", "-7", "7-", "1-2-3", "+7", "7, 8", "0x7", "1_0"] {
    expect members(text) is none
  }
}

test "any two numbers make a range just if they're in order from 1 to 255" (first: u8, last: u8) {
  found = members("{first}-{last}")
  expect (found is not none) == (1 <= first <= last)
  if found is some(all) {
    expect all.first() == first and all.last() == last and all.size == Int(last) - first + 1
  }
}
