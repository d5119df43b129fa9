// Which names are one name, and the order of machines and slots.
//
// Two names are one if they're the same after two steps. `as_seen` evens out how a name was typed,
// and gives the name that's printed. `caseless` then takes away its capitals, just to compare it.
import unicode

const digits = ascii_set("0123456789")

// This is the accent under the Greek ᾳ. Unicode folds it to a letter, which would make ᾳ match αι.
const iota_below: Char = '\u{345}'

// Returns a cell as a person sees it: with no invisible characters, one plain space between words
// and none at the ends, plain apostrophes and hyphens, and one way to write each accent. The files'
// headings, numbers and dates go through this too.
pub fn as_seen(cell: Str) -> Text {
  // This is only for speed.
  if cell.bytes.is_ascii() and not cell.contains("  ") { return unicode.trim(cell) }

  var seen = ""
  for c in cell.chars {
    if c.is_unsafe_to_print() {
      seen.push_char(c)  // It's kept so that `inputs` can refuse the name.
    } else if c.is_space() {
      if not seen.ends_with(" ") { seen.push(' ') }
    } else if not unicode.is_default_ignorable(c) {
      seen.push_char(plain_mark(c))
    }
  }

  unicode.nfc(unicode.trim(seen))
}

// Phones and word processors put these marks in place of a typed ' or -, so one name turns up with
// either. Other look-alikes, such as a Cyrillic А, a backtick or an em dash, are left alone on
// purpose. They may be what tells two names apart, and merging those would pack the wrong product.
table plain_mark(c: Char) -> Char {
  '\u{2018}' or '\u{2019}'               => '\''
  '\u{2010}' or '\u{2011}' or '\u{2013}' => '-'
  else                                   => c
}

// Returns a key that two names share if they differ only by capitals, letter for letter.
pub fn caseless(name: Str) -> Text {
  if name.bytes.is_ascii() { return name.lower_ascii() }  // This is only for speed.

  // Accents are taken apart first, since some are joined to the small letter alone, as in ǰ.
  var key = ""
  for c in unicode.nfd(name).chars {
    key.push_char(if c == iota_below { c } else { unicode.fold_char(c) })
  }

  key
}

// Some words and the number after them. The number has no zeros in front, so a longer one is
// larger.
pub data Part { words: List<u8>, number_size: Int, number: List<u8> }
pub Part is Ordered

// Returns a key that sorts names as people count, with A2 before A10. Different names have
// different keys, so a sorted list never depends on the order that it came in.
pub fn sort_key(name: Str) -> (List<Part>, Text) {
  claim terminates
  claim never panics
  claim result.1 == name

  var parts = List<Part>(), at = 0
  while at < name.size {
    words_end = if name.bytes[at..].find_in(digits) is some(offset) {
      at + offset
    } else {
      name.size
    }

    number_start = name.bytes.skip(words_end, "0")
    end = name.bytes.skip(number_start, digits)
    parts.push(Part {
      words: name.bytes[at..words_end].lower_ascii(),
      number_size: end - number_start,
      number: name.bytes[number_start..end],
    })

    at = end
  }

  (parts, name)
}
