// Words a puzzle, or the reason that there isn't one, for the teacher.
import unicode
import ./rows { Row }
import ./supply { Obstacle }
import ./words { spell }

// Returns a line for each row, with its scramble and its word. Circled letters are in parentheses,
// and a review word has a star.
pub fn summary(rows: [Row]) -> Text {
  unicode.format_table(rows.map(row => [spell(row.scramble), marked(row)]), [:left, :left])
}

fn marked(row: Row) -> Text {
  var text = ""
  for i, letter in row.word {
    text.add(if row.circles[i] { "({letter})" } else { "{letter}" })
  }

  if row.is_review { text.add(" *") }
  text
}

pub const unsettled = "there may be a sheet with fewer review words: raise --max-steps"

pub fn explain(obstacle: Obstacle) -> Text {
  match obstacle {
    :lacks_letters(letters) => {
      list = letters.map(letter => "{letter}").join(", ")
      "the answer needs letters that the usable words can't supply: {list}"
    }
    :needs_more_words => "so few words can't supply the answer's letters: raise --max-words"
    :no_spelling_word => "the sheet would have none of the spelling words"
    :search_too_long => {
      "gave up looking for so few words: raise --max-words, or --max-steps to look for longer"
    }
  }
}
