import ./words { letters_of }

fn row_of(word: Str, scramble: Str, circled: [Int]) -> Row {
  letters = letters_of(word)
  Row {
    word: letters,
    scramble: letters_of(scramble),
    circles: List.filled_by(letters.size, i => circled.has(i)),
  }
}

fn sample() -> Sheet {
  Sheet {
    title: "Week 3",
    riddle: "Who is it for?",
    answer: "For us!",
    rows: [row_of("frog", "grof", [0, 1, 2]), row_of("sun", "nsu", [0, 1])],
  }
}

fn text_of(line: Str) -> Str { line.cut('>').1?.cut('<').0 else panic("it's an element") }

// Reads a page's boxes in order: # for each box, then o if it's circled, then any letter in it.
fn boxes_in(svg: Str) -> Text {
  var boxes = ""
  for line in svg.lines() {
    if line.starts_with("<rect width='30'") { boxes.add("#") }
    if line.starts_with("<circle") { boxes.add("o") }
    if line.contains("class='solution'") { boxes.add(text_of(line)) }
  }

  boxes
}

test "the riddle's boxes and each word's are drawn with the right circles and letters" {
  expect boxes_in(sample().svg(:key)) == "#oF#oO#oR#oU#oS" + "#oF#oR#oO#G" + "#oS#oU#N"
  expect boxes_in(sample().svg(:worksheet)) == "#o#o#o#o#o" + "#o#o#o#" + "#o#o#"
}

test "the worksheet shows the title, the riddle, its punctuation and the scrambles" {
  expect sample()
    .svg(:worksheet)
    .contains(each(">Week 3<", ">Who is it for?<", ">!<", ">GROF<", ">NSU<"))
}

test "the worksheet is the same whatever the solution is" {
  other = Sheet {
    ..sample(),
    answer: "Wim ij!",
    rows: [row_of("wwww", "grof", [0, 1, 2]), row_of("iii", "nsu", [0, 1])],
  }

  expect other.svg(:worksheet) == sample().svg(:worksheet)
}

test "the key is the worksheet with its boxes filled, under another masthead" {
  key = sample().svg(:key).replace(masthead(:key).text(), masthead(:worksheet).text())
  worksheet = sample().svg(:worksheet)
  expect key.lines().filter(line => not line.contains("class='solution'")) == worksheet.lines()
}

// Checks that the tags nest, and that there's no character or entity that XML forbids.
fn expect_well_formed(svg: Str) {
  var open_tags = List<Str>()
  for piece in svg.split('<').list()[1..] {
    (tag, some(_)) = piece.cut('>') else panic("a tag isn't closed")
    if tag.strip_prefix("/") is some(name) {
      expect open_tags.pop() == name
    } else if not tag.ends_with("/") {
      open_tags.push(tag.cut(' ').0)
    }
  }

  expect open_tags.is_empty()
  expect svg.char_list()
    .all(c => (c >= ' ' or c is '\n' | '\r' | '\t') and c is not '\u{fffe}' | '\u{ffff}')
  for piece in svg.split('&').list()[1..] {
    expect ["amp;", "lt;", "gt;", "quot;", "#"].any(entity => piece.starts_with(entity))
  }
}

test "any title, riddle and answer give well-formed XML" (title: Text, riddle: Text, answer: Text) {
  svg = Sheet { ..sample(), title, riddle, answer: "a" + answer }.svg(each(Version.all))
  expect_well_formed(svg)
  for line in svg.lines().filter(line => line.starts_with("<g transform")) {
    expect not line.contains("scale(NaN)") and not line.contains("scale(-")
  }
}
