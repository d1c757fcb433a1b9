// Reads the numbers in building IDs, to sort the IDs and to tell which look alike.
import unicode

// A number is its digits, without leading zeros, so it can be of any length.
type Part = number(Text) | other(Char)

fn parts(id: Str) -> List<Part> {
  var found = List<Part>()
  for char in id.chars {
    digit = unicode.digit_value(char) else {
      found.push(:other(char))
      continue
    }

    if found.last() is not some(:number(_)) { found.push(:number("")) }
    if edit found[found.size - 1] is :number(digits) and (digit > 0 or not digits.is_empty()) {
      digits.add_int(digit)
    }
  }

  found
}

// IDs that tie, such as B-012 and B-12, go by their characters.
pub fn sort_key(id: Str) -> (List<Int>, Text) {
  var key = List<Int>()
  for part in parts(id) {
    match part {
      // A number goes where any digit would among other characters, and a longer one is larger.
      :number(digits) => {
        key.extend([Int('0'), digits.size])
        for digit in digits.bytes { key.push(digit) }
      }
      :other(char) => key.push(Int(char))
    }
  }

  (key, id)
}

pub fn in_order(all: [Text]) -> List<Text> {
  claim every id: Text { result.has(id) == all.has(id) }

  all.sorted_by(id => sort_key(id))
}

// IDs give the same text if they differ only in spaces, punctuation and leading zeros.
pub fn letters_and_numbers(id: Str) -> Text {
  var text = ""
  for part in parts(id) {
    match part {
      :number(digits) => text.add("({digits})")
      :other(char) => if not char.is_space() and not unicode.is_punctuation_or_symbol(char) {
        text.push_char(char)
      }
    }
  }

  text
}
