// Reads a saved page back as a person would see it. It uses none of the code that draws one.

// A rectangle on the page, in points from its top left corner.
pub data Area { left: F64, top: F64, right: F64, bottom: F64 }

// Coordinates are saved to a thousandth of a point, so edges that touch may cross by a little.
const rounding = 0.01

pub fn Area.contains(self, inner: Area) -> Bool {
  inner.left >= @left - rounding
    and inner.right <= @right + rounding
    and inner.top >= @top - rounding
    and inner.bottom <= @bottom + rounding
}

fn Area.overlaps(self, other: Area) -> Bool {
  min(@right, other.right) - max(@left, other.left) > rounding
    and min(@bottom, other.bottom) - max(@top, other.top) > rounding
}

pub data LetterBox { area: Area, is_circled: Bool = false, letter: Text = "" }

// In `text`, whatever is underlined is in brackets, as in "[C]TA".
pub data Label { area: Area, text: Text, is_scramble: Bool, is_right_to_left: Bool }

pub data Page {
  boxes: List<LetterBox> = [],
  labels: List<Label> = [],  // This is all the text that isn't in a box.
  panel: Area? = none,
}

// Where the enclosing groups put an element's origin, and how they scale it.
data Frame { x: F64, y: F64, scale: F64 }

fn Frame.area(self, left: F64, top: F64, width: F64, height: F64) -> Area {
  (x, y) = (@x + left * @scale, @y + top * @scale)
  Area { left: x, top: y, right: x + width * @scale, bottom: y + height * @scale }
}

// These stand for an underline's tags while a page is read. XML can't hold either one.
const underline_start = "\u{2}"
const underline_end = "\u{3}"

// Fails the test at an element that it doesn't know, or a circle or a letter that's outside its
// box.
pub fn read_page(svg: Str) -> Page {
  var page = Page {}, frames: List<Frame> = [Frame { x: 0.0, y: 0.0, scale: 1.0 }]
  marked = svg
    .replace("<tspan text-decoration='underline'>", underline_start)
    .replace("</tspan>", underline_end)
  for piece in marked.split('<').list()[1..] {
    (tag, some(content)) = piece.cut('>') else panic("a tag isn't closed")
    frame = frames.last() else panic("the groups nest")
    match tag.cut(' ').0 {
      "svg" => expect attribute(tag, "viewBox") == "0 0 612 792"
      "g" => frames.push(transformed(frame, tag))
      "/g" => _ = frames.pop()
      "rect" => page.add_rectangle(frame, tag)
      "circle" => page.add_circle(frame, tag)
      "text" => page.add_text(frame, tag, unescaped(content))
      else => expect tag is "/text" | "/svg"
    }
  }

  page
}

fn attribute(tag: Str, name: Str) -> Str? {
  quoted = try tag.cut_text(" {name}=").1
  quoted[1..].cut_text(quoted[..1]).0
}

fn number_in(tag: Str, name: Str) -> F64? { (try attribute(tag, name)).to_float() }

fn required(tag: Str, name: Str) -> F64 { number_in(tag, name) else panic("{tag} has no {name}") }

fn unescaped(text: Str) -> Text {
  text
    .replace("&lt;", "<")
    .replace("&gt;", ">")
    .replace("&quot;", "\"")
    .replace("&#39;", "'")
    .replace("&amp;", "&")
}

fn transformed(frame: Frame, tag: Str) -> Frame {
  transform = attribute(tag, "transform") else return frame
  parts = transform.replace("(", " ").replace(")", " ")
  ["translate", x, y, "scale", scale] = parts.words().list() else panic("can't read {transform}")
  [right, down, factor] = [x, y, scale].filter_map(n => n.to_float()) else panic("bad {transform}")
  expect factor > 0.0
  origin = frame.area(right, down, 0.0, 0.0)
  Frame { x: origin.left, y: origin.top, scale: frame.scale * factor }
}

fn Page.add_rectangle(edit self, frame: Frame, tag: Str) {
  if attribute(tag, "width") == "100%" { return }  // This is the paper.
  (left, top) = (number_in(tag, "x") else 0.0, number_in(tag, "y") else 0.0)
  area = frame.area(left, top, required(tag, "width"), required(tag, "height"))
  if attribute(tag, "rx") is none {
    @boxes.push(LetterBox { area })
  } else {
    // The panel is filled, so it would hide anything that was drawn under it earlier.
    expect @panel is none and @boxes.is_empty()
    @panel = area
  }
}

fn Page.add_circle(edit self, frame: Frame, tag: Str) {
  (x, y, radius) = (required(tag, "cx"), required(tag, "cy"), required(tag, "r"))
  edit box = @boxes.last() else panic("a circle has a box")
  expect box.area.contains(frame.area(x - radius, y - radius, 2.0 * radius, 2.0 * radius))
  expect not box.is_circled and box.letter == ""
  box.is_circled = true
}

fn Page.add_text(edit self, frame: Frame, tag: Str, marked: Str) {
  bare = marked.replace(underline_start, "").replace(underline_end, "")
  text = marked.replace(underline_start, "[").replace(underline_end, "]")
  size = number_in(tag, "font-size") else 12.0  // The masthead's text has its group's size.
  spacing = number_in(tag, "letter-spacing") else 0.0
  width = bare.char_list().sum(c => size * bold_width(c) + spacing)
  left = required(tag, "x") - match attribute(tag, "text-anchor") {
    some("start") => 0.0
    some("end") => width
    else => width / 2.0
  }

  // An accented capital rises 0.9 of the size above the baseline, and a tail or an underline drops
  // 0.21 below it.
  area = frame.area(left, required(tag, "y") - 0.9 * size, width, 1.11 * size)
  class = attribute(tag, "class")
  if class == "solution" {
    edit box = @boxes.last() else panic("a letter has a box")
    expect box.area.contains(area)
    box.letter.add(text)
  } else if not text.is_blank() {
    is_right_to_left = attribute(tag, "direction") == "rtl"
    @labels.push(Label { area, text, is_scramble: class == "scramble", is_right_to_left })
  }
}

// Bold Arial's widths in thousandths of the size, as a browser measured them. Helvetica's match.
const bold_widths: List<(Int, Text)> = [
  (224, "י"),
  (238, "'"),
  (272, "ו"),
  (278, " ,./I\\ijlÍ’"),
  (280, "|"),
  (333, "!()-:;[]`ft¡"),
  (389, "*r\{}"),
  (474, "\""),
  (500, "z“”"),
  (537, "ך"),
  (546, "ד"),
  (556, "#$0123456789J_aceksvxyé–"),
  (564, "ר"),
  (578, "ב"),
  (584, "+<=>^~×"),
  (611, "?FLTZbdghnopquñß¿"),
  (626, "ע"),
  (653, "הח"),
  (657, "ת"),
  (664, "ם"),
  (667, "EPSVXYÉ"),
  (668, "א"),
  (679, "מ"),
  (722, "&ABCDHKNRUÑ"),
  (737, "©"),
  (778, "GOQw"),
  (833, "M"),
  (889, "%mæ"),
  (904, "Ж"),
  (944, "Wœ"),
  (975, "@"),
  (1000, "ÆŒ…—™"),
]

const width_of: Map<Char, Int> =
  Map.of_pairs(bold_widths.flat_map(((width, chars)) => chars.char_list().map(c => (c, width))))

// A page can be read only if its text is made of these.
pub const measured_chars: List<Char> = width_of.keys()

fn bold_width(c: Char) -> F64 {
  F64(width_of.get(c) else panic("{c} wasn't measured")) / 1000.0
}

// Checks that nothing is in the half inch that a printer may miss, crosses the panel's edge, or
// overlaps anything else.
pub fn Page.expect_tidy(self) {
  printable = Area { left: 36.0, top: 36.0, right: 576.0, bottom: 756.0 }
  panel = @panel else panic("a page has a panel")
  expect printable.contains(panel)

  var areas = @boxes.map(box => box.area) + @labels.map(label => label.area)
  areas.sort_by(area => area.top)
  for i, area in areas {
    expect area.left < area.right and area.top < area.bottom
    expect printable.contains(area)
    expect panel.contains(area) or not panel.overlaps(area)
    for lower in areas[i + 1..] {
      if lower.top >= area.bottom { break }
      expect not area.overlaps(lower)
    }
  }
}

// Returns each scramble with the boxes that start just below it, as in "GFOR (F)(R)(O)G". An empty
// box is an underscore.
pub fn Page.rows(self) -> List<Text> {
  @labels.filter(label => label.is_scramble).map(label => {
    below = @boxes.filter(box => box.area.top >= label.area.bottom)
    first = below.filter(box => is_near(box.area.left, label.area.left)).min_by(box => box.area.top)
    var row = "{label.text} ", next = first
    while next is some(box) {
      row.add(box.shown())
      next = below.first_where(other => {
        is_near(other.area.left, box.area.right) and is_near(other.area.top, box.area.top)
      })
    }

    row
  })
}

// Returns the number that's just left of each scramble, with any star, as in "*2.".
pub fn Page.numbers(self) -> List<Text> {
  @labels.filter(label => label.is_scramble).map(scramble => {
    beside = @labels.filter(label => {
      label.area.right <= scramble.area.left
        and label.area.top >= scramble.area.top
        and label.area.bottom <= scramble.area.bottom
    })

    beside.max_by(label => label.area.right)?.text else panic("a row has a number")
  })
}

fn is_near(a: F64, b: F64) -> Bool { (a - b).abs() <= rounding }

fn LetterBox.shown(self) -> Text {
  letter = if @letter == "" { "_" } else { @letter }
  if @is_circled { "({letter})" } else { letter }
}

// Returns the panel's text and boxes in reading order, with a space wherever boxes have a gap or a
// line ends, as in "Who? (F)(O)(R) (U)(S) !".
pub fn Page.riddle(self) -> Text {
  panel = @panel else panic("a page has a panel")
  pieces =
    @boxes.map(box => (box.area, box.shown())) + @labels.map(label => (label.area, label.text))
  var left = pieces.filter(piece => panel.contains(piece.0)), text = ""
  while left.min_by(piece => piece.0.bottom)?.0 is some(highest) {
    line = left.filter(piece => piece.0.top < highest.bottom).sorted_by(piece => piece.0.left)
    for i, (area, shown) in line {
      if i == 0 or not is_near(area.left, line[i - 1].0.right) { text.add(" ") }
      text.add(shown)
    }

    left.retain(piece => piece.0.top >= highest.bottom)
  }

  text.trim()
}
