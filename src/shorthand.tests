import ./names { Name }
import ./rows { Row }

// A row is written as its hosts, guests and products, one letter each, as in "ab/x/12".
pub fn rows_of(text: Str) -> List<Row> {
  text.words().map(word => {
    parts = word.split('/').map(part => part.char_list().map(letter => Name("{letter}")))
    Row { hosts: parts[0], guests: parts[1], products: parts[2] }
  })
}
