// The order of machines and slots.

const digits = ascii_set("0123456789")

// Some words and the number after them. The number has no zeros in front, so a longer one is
// larger.
pub data Part { words: List<u8>, number_size: Int, number: List<u8> }
pub Part is Ordered

// Returns a key that sorts names as people count, with A2 before A10. Different names have
// different keys, so a sorted list never depends on the order that it came in.
pub fn sort_key(name: Str) -> (List<Part>, Text) {
  claim terminates
  claim never panics
  claim result.1 == name

  var parts = List<Part>(), at = 0
  while at < name.size {
    words_end = if name.bytes[at..].find_in(digits) is some(offset) {
      at + offset
    } else {
      name.size
    }

    number_start = name.bytes.skip(words_end, "0")
    end = name.bytes.skip(number_start, digits)
    parts.push(Part {
      words: name.bytes[at..words_end].lower_ascii(),
      number_size: end - number_start,
      number: name.bytes[number_start..end],
    })

    at = end
  }

  (parts, name)
}

test "names are sorted as people count" {
  sorted: List<Text> = [
    "9", "10", "A", "A1", "A02", "A2", "a3", "A10", "A10b", "B1", "Café 2", "Café 11",
  ]
  expect sorted.reversed().sorted_by(name => sort_key(name)) == sorted
}

test "of two different names, just one comes first" (a: Text, b: Text) {
  expect (sort_key(a) < sort_key(b) or sort_key(b) < sort_key(a)) == (a != b)
}
