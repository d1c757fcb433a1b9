test "numbers go by value, and ties by their characters" {
  ordered: List<Text> = [
    "7",
    "10",
    "B",
    "B 3",
    "B-",
    "B-0",
    "B-00",
    "B-2",
    "B-2-9",
    "B-2-10",
    "B-2A",
    "B-٣",
    "B-012",
    "B-12",
    "B-100",
    "B-99999999999999999999",
    "B-100000000000000000000",
    "B-A",
    "B1",
    "BA",
  ]
  expect ordered.reversed().sorted_by(id => sort_key(id)) == ordered
}

test "any two numbers go by value, whatever zeros lead them" (a: u32, b: u32, width: u8) {
  if a != b {
    expect (sort_key("B-{a.zero_pad(width)}/9") < sort_key("B-{b}/1")) == (a < b)
  }
}

test "IDs with no numbers go by their characters" (first: Text, second: Text) {
  if "{first}{second}".char_list().any(char => unicode.is_digit(char)) { return }
  expect (sort_key(first) < sort_key(second)) == (first < second)
}
