import random { Rng }
import ./cells { letters_of }
import ./helpers { WordShape, typed_list }
import ./page_reader { LetterBox, measured_chars, read_page }

fn row_of(word: Str, scramble: Str, circled: [Int]) -> Row {
  letters = letters_of(word)
  Row {
    word: letters,
    scramble: letters_of(scramble),
    circles: List.filled_by(letters.size, i => circled.has(i)),
    is_review: false,
  }
}

fn sample() -> Sheet {
  Sheet {
    title: "Week 3",
    riddle: "Who is it for?",
    answer: "For us!",
    rows: [row_of("frog", "grof", [0, 1, 2]), row_of("sun", "nsu", [0, 1])],
  }
}

fn text_of(line: Str) -> Str { line.cut('>').1?.cut('<').0 else panic("it's an element") }

// Reads a page's boxes in order: # for each box, then o if it's circled, then any letter in it.
fn boxes_in(svg: Str) -> Text {
  var boxes = ""
  for line in svg.lines() {
    if line.starts_with("<rect width='30'") { boxes.add("#") }
    if line.starts_with("<circle") { boxes.add("o") }
    if line.contains("class='solution'") { boxes.add(text_of(line)) }
  }

  boxes
}

test "the riddle's boxes and each word's are drawn with the right circles and letters" {
  expect boxes_in(sample().svg(:key)) == "#oF#oO#oR#oU#oS" + "#oF#oR#oO#G" + "#oS#oU#N"
  expect boxes_in(sample().svg(:worksheet)) == "#o#o#o#o#o" + "#o#o#o#" + "#o#o#"
}

test "the worksheet shows the title, the riddle, its punctuation and the scrambles" {
  expect sample()
    .svg(:worksheet)
    .contains(each(">Week 3<", ">Who is it for?<", ">!<", ">GROF<", ">NSU<"))
}

fn starred(sheet: Sheet, is_review: fn(Int) -> Bool) -> Sheet {
  rows = List.filled_by(sheet.rows.size, i => Row { ..sheet.rows[i], is_review: is_review(i) })
  Sheet { ..sheet, rows }
}

test "a review word has a star beside its number, and the instructions say what that means" {
  page = read_page(starred(sample(), i => i == 1).svg(each(Version.all)))
  expect page.numbers() == ["1.", "*2."]
  expect page.labels.count(label => label.text == "A starred word is a review word.") == 1
}

test "a sheet with no review word has no star, and doesn't mention one" {
  svg = sample().svg(each(Version.all))
  expect not svg.contains("*") and not svg.contains("starred")
}

fn hinted(sheet: Sheet, has_hint: fn(Int) -> Bool) -> Sheet {
  rows = List.filled_by(sheet.rows.size, i => Row { ..sheet.rows[i], has_hint: has_hint(i) })
  Sheet { ..sheet, rows, explains_hints: true }
}

// FROG and ÉTÉ have their first letters in place.
fn unhinted_sample() -> Sheet {
  rows = [row_of("frog", "fgor", [0]), row_of("egg", "geg", [0]), row_of("été", "éét", [1])]
  Sheet { ..sample(), answer: "Eft", rows }
}

// EGG can't have a hint.
fn hinted_sample() -> Sheet { hinted(unhinted_sample(), i => i != 1) }

fn scrambles_on(sheet: Sheet, version: Version) -> List<Text> {
  read_page(sheet.svg(version)).labels.filter(label => label.is_scramble).map(label => label.text)
}

test "a hinted sheet underlines the first letters of just the rows that have a hint" {
  expect scrambles_on(hinted_sample(), each(Version.all)) == ["[F]GOR", "GEG", "[É]ÉT"]
  expect boxes_in(hinted_sample().svg(:worksheet)) == "#o#o#o" + "#o###" + "#o##" + "##o#"
  expect_well_formed(hinted_sample().svg(each(Version.all)))
}

test "a plain sheet has no underline, even where a first letter happens to be in place" {
  (plain, version) = (unhinted_sample(), each(Version.all))
  expect scrambles_on(plain, version) == ["FGOR", "GEG", "ÉÉT"]
  expect not plain.svg(version).contains("underline")
}

test "the instructions explain the underline, before any line about stars" {
  has_review = each(false, true)
  page = read_page(starred(hinted_sample(), i => has_review and i == 1).svg(each(Version.all)))
  lines = page.labels.sorted_by(label => label.area.top).map(label => label.text)
  expected: List<Text> = [
    "Unscramble each word and write it in the boxes.",
    "Then arrange the circled letters to answer the riddle.",
    "An underlined letter is already in its place.",
    "A starred word is a review word.",
  ]

  expect lines.filter(line => line.ends_with(".") and line.has(' '))
    == expected[..if has_review { 4 } else { 3 }]
}

test "a picture in the answer is printed whole" {
  picture = each("🇬🇧", "👍🏽", "🐻\u{200d}❄\u{fe0f}", "1\u{fe0f}\u{20e3}")
  svg = Sheet { ..sample(), answer: "For us{picture}" }.svg(:key)
  expect svg.contains(">{picture}<") and boxes_in(svg) == boxes_in(sample().svg(:key))
}

test "the worksheet is the same whatever the solution is" {
  other = Sheet {
    ..sample(),
    answer: "Wim ij!",
    rows: [row_of("wwww", "grof", [0, 1, 2]), row_of("iii", "nsu", [0, 1])],
  }

  expect other.svg(:worksheet) == sample().svg(:worksheet)
}

test "the key is the worksheet with its boxes filled, under another masthead" {
  sheet = each(sample(), hinted_sample())
  key = sheet.svg(:key).replace(masthead(:key).text(), masthead(:worksheet).text())
  worksheet = sheet.svg(:worksheet)
  expect key.lines().filter(line => not line.contains("class='solution'")) == worksheet.lines()
}

// Checks that the tags nest, and that there's no character or entity that XML forbids.
fn expect_well_formed(svg: Str) {
  var open_tags = List<Str>()
  for piece in svg.split('<').list()[1..] {
    (tag, some(_)) = piece.cut('>') else panic("a tag isn't closed")
    if tag.strip_prefix("/") is some(name) {
      expect open_tags.pop() == name
    } else if not tag.ends_with("/") {
      open_tags.push(tag.cut(' ').0)
    }
  }

  expect open_tags.is_empty()
  expect svg.char_list()
    .all(c => (c >= ' ' or c is '\n' | '\r' | '\t') and c is not '\u{fffe}' | '\u{ffff}')
  for piece in svg.split('&').list()[1..] {
    expect ["amp;", "lt;", "gt;", "quot;", "#"].any(entity => piece.starts_with(entity))
  }
}

test "any title, riddle and answer give well-formed XML" (title: Text, riddle: Text, answer: Text) {
  svg = Sheet { ..sample(), title, riddle, answer: "a" + answer }.svg(each(Version.all))
  expect_well_formed(svg)
  for line in svg.lines().filter(line => line.starts_with("<g transform")) {
    expect not line.contains("scale(NaN)") and not line.contains("scale(-")
  }
}

// W is the widest letter, so these words need the most room for their size.
fn wide_rows(count: Int, size: Int) -> List<Row> {
  List.filled(count, row_of("w".repeat(size), "w".repeat(size), [0, size - 1]))
}

fn expect_tidy_and_complete(sheet: Sheet) {
  (worksheet, key) = (read_page(sheet.svg(:worksheet)), read_page(sheet.svg(:key)))
  solution = letters_of(sheet.answer) + sheet.rows.flat_map(row => row.word)
  expect key.boxes.map(drawn => drawn.letter) == solution.map(letter => "{letter}")
  expect worksheet.boxes == key.boxes.map(drawn => LetterBox { ..drawn, letter: "" })

  for page in [worksheet, key] {
    page.expect_tidy()

    panel = page.panel else panic("a page has a panel")
    answer_size = letters_of(sheet.answer).size
    expect page.boxes.count(box => panel.contains(box.area)) == answer_size
    expect page.boxes.size == answer_size + sheet.rows.sum(row => row.word.size)
    expect page.rows().map(row => row.cut(' ').1?.replace("(", "").replace(")", "").char_count())
      == sheet.rows.map(row => some(row.word.size))
  }
}

test "many words and long words stay apart and on the page" {
  expect_tidy_and_complete(Sheet { ..sample(), rows: wide_rows(each(1, 2, 7, 30), each(2, 9, 28)) })
  expect_tidy_and_complete(Sheet { ..sample(), rows: wide_rows(each(1, 3), 200) })
}

test "hundreds of words stay apart and on the page" {
  expect_tidy_and_complete(Sheet { ..sample(), rows: wide_rows(200, 3) })
}

test "stars stay apart and on the page, beside numbers of any width" {
  (count, size) = each((2, 2), (2, 28), (12, 8), (12, 16), (30, 9), (120, 3), (120, 40))
  sheet = starred(Sheet { ..sample(), rows: wide_rows(count, size) }, i => i > 0)
  read_page(sheet.svg(:worksheet)).expect_tidy()
}

test "a long title, riddle and answer leave the words their room" {
  long = each("Why, oh why? ".repeat(25), "W".repeat(90), "a\n".repeat(60), "w!".repeat(40))
  expect_tidy_and_complete(Sheet {
    title: long,
    riddle: long,
    answer: long,
    rows: wide_rows(12, 8),
  })
}

test "a line of any one character stays in its place" {
  line = "{each(measured_chars)}".repeat(150)
  read_page(Sheet { ..sample(), title: line, riddle: line }.svg(:key)).expect_tidy()
}

fn random_text(alphabet: Str, word_count: Int, max_size: Int, edit rng: Rng) -> Text {
  typed_list(WordShape { alphabet, max_size }.words(word_count, edit rng), between: " ")
}

test "any mix of sizes stays apart and on the page" (seed: u32) {
  var rng = random.new(seed)
  list = random_text("AIMWÉ", 1 + rng.below(25), 2 + rng.below(20), edit rng)
  sheet = Sheet {
    title: random_text(spell(measured_chars), rng.below(12), 12, edit rng),
    riddle: random_text(spell(measured_chars), 1 + rng.below(40), 12, edit rng),
    answer: "a" + random_text("aimwé'!&4-", rng.below(12), 2 + rng.below(20), edit rng),
    rows: list.words().map(word => row_of(word, word, [0])),
  }

  expect_tidy_and_complete(sheet)
  with_stars = starred(sheet, _ => rng.below(3) > 0)
  read_page(with_stars.svg(:worksheet)).expect_tidy()
  read_page(hinted(with_stars, _ => true).svg(:worksheet)).expect_tidy()
}

// Returns mixed text of up to several lines, and whether its first letter is Hebrew.
fn mixed_text(edit rng: Rng) -> (Text, Bool) {
  is_hebrew = rng.below(2) == 0
  signs = random_text("1.“(\n", rng.below(3), 3, edit rng)
  rest = random_text("אבab2?\n", rng.below(30), 8, edit rng)
  (signs + (if is_hebrew { "א" } else { "a" }) + rest, is_hebrew)
}

test "every line of a title or riddle is centered, and runs as its first letter does" (seed: u32) {
  var rng = random.new(seed)
  (title, riddle) = (mixed_text(edit rng), mixed_text(edit rng))
  page = read_page(Sheet { ..sample(), title: title.0, riddle: riddle.0 }.svg(each(Version.all)))
  turned = page.labels.filter(label => label.is_right_to_left)
  drawn = turned.map(label => label.text).join(" ")
  hebrew = [title, riddle].filter(text => text.1).map(text => text.0).join(" ")
  expect drawn.words().list() == hebrew.words().list()
  for label in turned {
    expect (label.area.left + label.area.right - 612.0).abs() < 0.02
  }

  page.expect_tidy()
}

test "the boxes below a right-to-left riddle run from left to right" {
  key = read_page(Sheet { ..sample(), title: "חידה", riddle: "איך?" }.svg(:key))
  expect key.riddle().ends_with(" (F)(O)(R) (U)(S) !")
  expect key.rows() == ["GROF (F)(R)(O)G", "NSU (S)(U)N"]
}

// A page that shrank everything to a speck would be tidy too.
test "twenty words of nine letters get boxes of at least 6 mm" {
  sheet = Sheet { ..sample(), answer: "He was outstanding in his field!", rows: wide_rows(20, 9) }
  for drawn in read_page(sheet.svg(:worksheet)).boxes {
    expect drawn.area.right - drawn.area.left >= 17.0
  }
}
