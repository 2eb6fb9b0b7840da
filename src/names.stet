// The names of versions, such as "ESXi 8.0" or "3.2": how they're compared and ordered.
import unicode

pub type Name = Text where 1 <= it.size <= 100

// A name that's fit to print in the public table.
pub type TidyName = Name
  where is_tidy(it), "must be printable, with single spaces between its words and none around them"

fn is_tidy(name: Str) -> Bool {
  name.split(' ').all(word => not word.is_empty())
    and name.char_list().all(c => c == ' ' or is_visible(c))
}

fn is_visible(c: Char) -> Bool {
  not (c.is_space() or c.is_unsafe_to_print() or unicode.is_default_ignorable(c))
}

pub fn shows_anything(text: Str) -> Bool { text.char_list().any(c => is_visible(c)) }

// Leaves out the characters that are neither visible nor spacing, such as controls.
pub fn without_invisibles(name: Str) -> Text {
  unicode.split_where(name, c => not (is_visible(c) or c.is_space())).join("")
}

// Two spellings name the same version if they differ only in case, spacing or invisible characters.
// A space counts only between two digits, so that "3.1 1" isn't "3.11". spellings.stet says where
// names are compared by this key.
pub fn key_of(name: Str) -> Text {
  folded = unicode.name_key(without_invisibles(name))
  var key = ""
  for word in unicode.words(folded) {
    if key.bytes.last() is some(last) and last.is_digit() and word[0].is_digit() { key.push(' ') }
    key.add(word)
  }

  key
}

pub fn are_same(a: Name, b: Name) -> Bool { a == b or key_of(a) == key_of(b) }

// A key that sorts numbers by value, so that 3.9 comes before 3.10. A number is written as its
// count of digits and then those digits, so none is too large. The spelling breaks a tie, as
// between 22.04 and 22.4.
pub fn order_of(name: Name) -> (List<u8>, Text) {
  key = key_of(name)
  var order = List<u8>()
  for run in key.bytes.chunks_by(byte => byte.is_digit()) {
    if run[0].is_digit() {
      digits = run[run.skip(0, "0")..]
      order.extend(['0', u8(digits.size)])
      order.extend(digits)
    } else {
      // A word after a number sorts as if a space came first, so "8.0 U2" is before "8.0.1".
      if not order.is_empty() and run[0] > '9' { order.push(' ') }
      order.extend(run)
    }
  }

  (order, key)
}

pub fn in_order(names: [Name]) -> List<Name> { names.sorted_by(name => order_of(name)) }

// The system that a version is of, which is what comes before its first digit.
pub fn system_of(name: Str) -> Text {
  key = key_of(name)
  key[..key.bytes.find_where(byte => byte.is_digit()) else key.size]
}

// Whether `next` is `name` with its last number one higher, as "RHEL 8.10" is for "RHEL 8.9".
pub fn counts_up_to(name: Name, next: Name) -> Bool {
  key = key_of(name)
  last_digit = key.bytes.find_last_where(byte => byte.is_digit()) else return false
  stem = key[..last_digit + 1]
  counted_up(stem) + key[stem.size..] == key_of(next)
}

// Adds one to the number at the end. It works on the digits, so none is too large, and "22.04"
// gives "22.05" and not "22.5", which is another version.
fn counted_up(text: Str) -> Text {
  var end = text.size
  while end > 0 and text[end - 1] == '9' { end -= 1 }
  zeros = "0".repeat(text.size - end)
  if end > 0 and text[end - 1].to_digit(10) is some(digit) {
    "{text[..end - 1]}{digit + 1}{zeros}"
  } else {
    "{text[..end]}1{zeros}"
  }
}
