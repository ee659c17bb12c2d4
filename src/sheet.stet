// Draws a puzzle on one page, as the pupil's worksheet or the teacher's key.
import markup
import unicode
import ./cells { cells_of }
import ./drawing { Drawing, flow, number, paragraph, stack }
import ./rows { Row }
import ./words { spell }

// The page is US Letter, in points.
const page_width = 612.0
const page_height = 792.0
const margin = 42.0
const inner_width = page_width - 2.0 * margin
const section_gap = 20.0
const box = 30.0

const instructions = """
  Unscramble each word and write it in the boxes.
  Then arrange the circled letters to answer the riddle.
  """

const hint_note = "An underlined letter is already in its place."
const star_note = "A starred word is a review word."

pub data Sheet {
  title: Text,
  riddle: Text,
  answer: Text,
  rows: List<Row>,
  explains_hints: Bool = false,  // A hinted sheet does so even if none of its words could have one.
}

pub type Version = worksheet | key

pub fn Sheet.svg(self, version: Version) -> Text {
  var page = Drawing { width: page_width, height: page_height }
  page.parts.push(masthead(version))

  var directions: Text = instructions
  if @explains_hints { directions.add("\n{hint_note}") }
  if @rows.any(row => row.is_review) { directions.add("\n{star_note}") }

  // The heading and the riddle take what they need, within limits, and the words get the rest.
  heading = stack(
    [paragraph(@title, 26.0, inner_width, "bold"), paragraph(directions, 12.5, inner_width)],
    6.0,
  )
  heading_top = margin + 34.0
  heading_scale = heading.scale_to_fit(inner_width, 120.0)
  page.place_centered(heading, heading_top, heading_scale)

  panel = riddle_panel(@riddle, @answer, version)
  panel_top = page_height - margin - panel.height
  page.place_centered(panel, panel_top)

  top = heading_top + heading.height * heading_scale + section_gap
  room = panel_top - section_gap - top
  grid = word_grid(@rows, version, room)
  scale = grid.scale_to_fit(inner_width, room, limit: 1.25)
  page.place_centered(grid, top + (room - grid.height * scale) / 2.0, scale)

  document: Html = """
    <svg xmlns="http://www.w3.org/2000/svg" width="8.5in" height="11in" viewBox="0 0 {number(page_width)} {number(page_height)}" font-family="Helvetica, Arial, sans-serif" text-anchor="middle">
    <rect width="100%" height="100%" fill="white"/>
    {page.parts}</svg>

    """
  document.xml()
}

fn masthead(version: Version) -> Html {
  (left, right, y) = (number(margin), number(page_width - margin), number(margin + 12.0))
  match version {
    :worksheet => """
      <g font-size="12"><text x="{left}" y="{y}" text-anchor="start">Name ________________________________</text><text x="{right}" y="{y}" text-anchor="end">Date ______________</text></g>

      """
    :key => """
      <text x="{left}" y="{y}" text-anchor="start" font-size="14" font-weight="bold" fill="#b3261e">ANSWER KEY</text>

      """
  }
}

// This is the only function that's given a letter of the solution to draw.
fn letter_box(letter: Char, is_circled: Bool, version: Version) -> Drawing {
  (side, middle) = (number(box), number(box / 2.0))
  var parts: List<Html> = ["<rect width='{side}' height='{side}' fill='white' stroke='black'/>\n"]
  if is_circled {
    parts.push(
      "<circle cx='{middle}' cy='{middle}' r='{number(box / 2.0 - 1.5)}' fill='#fff3c4' stroke='black'/>\n"
    )
  }

  if version is :key {
    parts.push(
      "<text class='solution' x='{middle}' y='21.5' font-size='18' font-weight='bold' fill='#b3261e'>{letter}</text>\n"
    )
  }

  Drawing { width: box, height: box, parts }
}

fn side_by_side(items: [Drawing]) -> Drawing { flow(items, F64.infinity(), 0.0, 0.0) }

fn scramble_text(row: Row) -> Html {
  if row.has_hint {
    "<tspan text-decoration='underline'>{row.scramble[0]}</tspan>{spell(row.scramble[1..])}"
  } else {
    "{spell(row.scramble)}"
  }
}

// Draws a row's number, with a star for a review word, its scramble, and its boxes below that.
fn word_cell(position: Int, row: Row, version: Version) -> Drawing {
  (indent, label_height) = (26.0, 23.0)
  star = if row.is_review { "*" } else { "" }
  boxes = side_by_side(
    List.filled_by(row.word.size, i => letter_box(row.word[i], row.circles[i], version))
  )
  var cell = Drawing { width: indent + boxes.width, height: label_height + boxes.height }
  cell.parts.push("""
    <text x="{number(indent - 7.0)}" y="16" text-anchor="end" font-size="12" fill="#555">{star}{position}.</text>
    <text class="scramble" x="{number(indent)}" y="16" text-anchor="start" font-size="18" font-weight="bold" letter-spacing="4">{scramble_text(row)}</text>

    """)
  cell.place(boxes, indent, label_height)
  cell
}

// Arranges the words in however many columns let them be drawn largest in this height.
fn word_grid(rows: [Row], version: Version, height: F64) -> Drawing {
  cells = List.filled_by(rows.size, i => word_cell(i + 1, rows[i], version))
  grids = List.filled_by(rows.size.isqrt(), i => in_columns(cells, i + 1))
  grids.max_by(grid => grid.scale_to_fit(inner_width, height)) else panic("a puzzle has a word")
}

fn in_columns(cells: [Drawing], count: Int) -> Drawing {
  (column_gap, row_gap) = (28.0, 16.0)
  var grid = Drawing { width: 0.0, height: 0.0 }, x = 0.0
  for column in cells.chunks(cells.size.ceil_div(count)) {
    for i, cell in column {
      y = F64(i) * (cell.height + row_gap)
      grid.place(cell, x, y)
      grid.width = max(grid.width, x + cell.width)
      grid.height = max(grid.height, y + cell.height)
    }

    x = grid.width + column_gap
  }

  grid
}

fn riddle_panel(riddle: Str, answer: Str, version: Version) -> Drawing {
  padding = 16.0
  width = inner_width - 2.0 * padding
  groups = unicode.words(answer).map(word => answer_word(word, version))
  content = stack([paragraph(riddle, 17.0, width, "bold"), flow(groups, width, 20.0, 10.0)], 12.0)
  scale = content.scale_to_fit(width, 220.0)

  var panel = Drawing { width: inner_width, height: content.height * scale + 2.0 * padding }
  panel.parts.push(
    "<rect width='{number(panel.width)}' height='{number(panel.height)}' rx='12' fill='#f3f6fa' stroke='#556'/>\n"
  )
  panel.place_centered(content, padding, scale)
  panel
}

// Letters get circled boxes. Anything else, such as punctuation, is printed as it is.
fn answer_word(word: Str, version: Version) -> Drawing {
  side_by_side(cells_of(word).map(cell => match cell {
    :letter(letter) => letter_box(letter, true, version)
    :sign(sign) => unboxed(sign)
  }))
}

fn unboxed(sign: Str) -> Drawing {
  text = paragraph(sign, 22.0, box, "bold")
  var padded = Drawing { width: text.width + 7.0, height: box }
  padded.place_centered(text, 0.0)
  padded
}
