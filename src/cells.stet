// Cuts an answer into cells: a box for each letter, and the signs that are printed between them.
import unicode
import ./characters { capitals, is_letter }
import ./words { Word }

// One place in a written answer. A sign is anything but a letter, such as a digit or a whole emoji.
pub type Cell = letter(Char) | sign(Text)

pub fn cells_of(text: Str) -> List<Cell> {
  var cells = List<Cell>()
  for grapheme in unicode.graphemes(text) {
    chars = capitals(grapheme).char_list()
    if chars.any(is_letter) {
      for c in chars {
        cells.push(if is_letter(c) { :letter(c) } else { :sign("{c}") })
      }
    } else if not chars.is_empty() {
      cells.push(:sign(grapheme))
    }
  }

  cells
}

// Returns the letters of text as it was typed, such as an answer, in capitals and one for each box.
pub fn letters_of(text: Str) -> Word {
  cells_of(text).filter_map(cell => if cell is :letter(letter) { letter } else { none })
}
