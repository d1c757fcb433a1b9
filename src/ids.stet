// The order of building IDs, which goes by the values of the numbers in them.
import unicode

// A number is its digits, without leading zeros, so it can be of any length.
type Part = number(Text) | other(Char)

fn parts(id: Str) -> List<Part> {
  var found = List<Part>()
  for char in id.chars {
    digit = unicode.digit_value(char) else {
      found.push(:other(char))
      continue
    }

    if found.last() is not some(:number(_)) { found.push(:number("")) }
    if edit found[found.size - 1] is :number(digits) and (digit > 0 or not digits.is_empty()) {
      digits.add_int(digit)
    }
  }

  found
}

// IDs that tie, such as B-012 and B-12, go by their characters.
pub fn sort_key(id: Str) -> (List<Int>, Text) {
  var key = List<Int>()
  for part in parts(id) {
    match part {
      // A number goes where any digit would among other characters, and a longer one is larger.
      :number(digits) => {
        key.extend([Int('0'), digits.size])
        for digit in digits.bytes { key.push(digit) }
      }
      :other(char) => key.push(Int(char))
    }
  }

  (key, id)
}

pub fn in_order(all: [Text]) -> List<Text> { all.sorted_by(id => sort_key(id)) }
