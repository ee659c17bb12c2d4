// Pieces of SVG that know their size, so that they can be stacked and fitted to a page.
import markup
import unicode
import unicode/wrapping
import ./cells { letters_of }
import ./characters

// The markup's origin is its top left corner. Sizes are in points.
pub data Drawing { width: F64, height: F64, parts: List<Html> = [] }

pub fn number(value: F64) -> Text { value.to_fixed(3).without_trailing_zeros() }

// Draws `other` with its top left corner at (x, y).
pub fn Drawing.place(edit self, other: Drawing, x: F64, y: F64, scale: F64 = 1.0) {
  @parts.push("""
    <g transform="translate({number(x)} {number(y)}) scale({scale})">
    {other.parts}</g>

    """)
}

// Returns the largest scale, up to `limit`, at which this fits in a space of the given size.
pub fn Drawing.scale_to_fit(self, width: F64, height: F64, limit: F64 = 1.0) -> F64 {
  min(limit, min(width / @width, height / @height))
}

// Draws `other` at this scale, centered from left to right, with its top at y.
pub fn Drawing.place_centered(edit self, other: Drawing, y: F64, scale: F64 = 1.0) {
  @place(other, (@width - other.width * scale) / 2.0, y, scale)
}

// Puts the drawings one below another, centered.
pub fn stack(items: [Drawing], gap: F64) -> Drawing {
  var whole = Drawing { width: items.map(item => item.width).max() else 0.0, height: 0.0 }
  for i, item in items {
    if i > 0 { whole.height += gap }
    whole.place_centered(item, whole.height)
    whole.height += item.height
  }

  whole
}

// Puts the drawings from left to right, and starts a new centered line at `max_width`.
pub fn flow(items: [Drawing], max_width: F64, gap: F64, line_gap: F64) -> Drawing {
  var lines = List<Drawing>()
  for item in items {
    if edit lines.last() is some(line) and line.width + gap + item.width <= max_width {
      line.place(item, line.width + gap, 0.0)
      line.width += gap + item.width
      line.height = max(line.height, item.height)
    } else {
      lines.push(item)
    }
  }

  stack(lines, line_gap)
}

// Draws centered lines of text, broken at spaces. A word that's too long makes the drawing wider.
// The text's first letter decides the direction of every line.
pub fn paragraph(text: Str, size: F64, max_width: F64, weight: Str = "normal") -> Drawing {
  rows = wrapping.at_spaces(text, max_width, piece => text_width(piece, size))
  is_right_to_left = letters_of(text).first() is some(first) and characters.is_right_to_left(first)
  stack(rows.map(row => text_line(row, size, weight, is_right_to_left)), 0.0)
}

fn text_line(text: Str, size: F64, weight: Str, is_right_to_left: Bool) -> Drawing {
  width = text_width(text, size)
  (x, y) = (number(width / 2.0), number(size))
  direction: Str? = if is_right_to_left { "rtl" } else { none }  // With none, there's no attribute.
  line: Html = """
    <text x="{x}" y="{y}" font-size="{number(size)}" font-weight="{weight}" direction="{direction}">{text}</text>

    """

  Drawing { width, height: size * 1.3, parts: [line] }
}

fn text_width(text: Str, size: F64) -> F64 { size * text.char_list().sum(char_width) }

// The viewer chooses the font, so this is a generous estimate for bold Helvetica. An accent adds no
// width, and a character that isn't known here may be as wide as any, as Æ and Ж are.
fn char_width(c: Char) -> F64 {
  match unicode.nfd("{c}").char_list()[0] {
    ' ' | 'i' | 'j' | 'l' | 'I' | '.' | ',' | '\'' | '’' => 0.3
    'm' | 'w' | 'M' | 'W' | '@' | '%' => 1.0
    'A'..='Z' | '&' => 0.78
    '\u{fe0f}' => 0.7  // This widens the character before it into an emoji.
    '!'..='~' | '“' | '”' => 0.6
    else => min(F64(unicode.char_width(c)), 1.2)
  }
}
