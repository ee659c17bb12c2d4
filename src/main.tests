// These tests run the real main on a simulated machine. So do those in end_to_end/, which has a
// file for each subject and shares the helpers here.
import random
import unicode
import server/scenarios { CommandResult, check_concurrent, read_file, run_command, write_file }
import ./helpers { pick }
import ./page_reader { Page, read_page }
import ./words { spell }

pub fn with_tool(scene: fn()) {
  files: List<(Str, [u8])> = [("words", "frog\nlemon\nsun\n"), ("dict", "melon golf for nut us\n")]
  scenarios.run(main, autostart: false, files: files, scene)
}

const sample_words: [u8] = embed "../samples/spelling.txt"
const sample_dictionary: [u8] = embed "../samples/dictionary.txt"

pub fn with_samples(scene: fn()) {
  with_tool(() => {
    write_file("words", sample_words)
    write_file("dict", sample_dictionary)
    scene()
  })
}

const usual = "-w words -d dict -r 'Who?' -o out"

pub fn run_with(options: Str) -> CommandResult { run_command("{usual} {options}") }

// Writes the lists, and runs the tool on them.
pub fn run_on(
  spelling: Str,
  answer: Str,
  dictionary: Str = "zebra\n",
  review: Str? = none,
  options: Str = "",
) -> CommandResult {
  write_file("words", spelling)
  write_file("dict", dictionary)
  list = review else return run_with("-a '{answer}' {options}")
  write_file("review", list)
  run_with("--review review -a '{answer}' {options}")
}

pub fn saved() -> (Text?, Text?) { (read_file("out/worksheet.svg"), read_file("out/key.svg")) }

// The test goes on once with the saved worksheet, and once with the key.
pub fn each_page() -> Text {
  read_file(each("out/worksheet.svg", "out/key.svg")) else panic("both are saved")
}

pub fn anagram_note(word: Str, other: Str) -> Text {
  "left out {word}: its letters also spell {other}\n"
}

pub fn phrase_note(phrase: Str) -> Text { "left out {phrase}: it is more than one word\n" }

pub fn character_note(word: Str) -> Text {
  "left out {word}: it has a character that isn't a letter\n"
}

pub fn useless_note(word: Str) -> Text { "left out {word}: it has none of the answer's letters\n" }

pub const garden_note: Text = anagram_note("GARDEN", "DANGER")
const lemon_note: Text = anagram_note("LEMON", "MELON")
pub const too_few = "scramble: so few words can't supply the answer's letters: raise --max-words\n"

// What's printed for the spelling word GO, alone and with the review word UP.
pub const go_row = "OG  (G)(O)\n"
pub const go_up_rows = "PU  (U)(P) *\nOG  (G)(O)\n"

// What a run gives if it leaves some words out, and then lacks these letters.
pub fn no_puzzle(notes: Str, letters: Str) -> CommandResult {
  lacking = "scramble: the answer needs letters that the usable words can't supply: {letters}\n"
  CommandResult { exit_code: 1, stderr: notes + lacking }
}

fn expect_refusal(result: CommandResult, message: Str) {
  expect result.exit_code == 2 and result.stdout == ""
  expect result.stderr.contains(message)
}

test "it prints the puzzle, and what it left out" with scenarios {
  with_tool(() => {
    expect run_with("-a 'For us!'")
      == CommandResult { stdout: "GFOR  (F)(R)(O)G\nUSN   (S)(U)N\n", stderr: lemon_note }
  })
}

test "it says why there's no puzzle" with scenarios {
  with_tool(() => {
    expect run_with("-a fools") == no_puzzle(lemon_note, "L, O")
    expect run_with("-a fun -n 1") == CommandResult { exit_code: 1, stderr: lemon_note + too_few }
    expect run_on("go\nup\n", "Go up!", options: "-n 1")
      == CommandResult { exit_code: 1, stderr: too_few }
    expect saved() == (none, none)
  })
}

test "it says when it gave up, and finds the puzzle with more steps or words" with scenarios {
  with_tool(() => {
    write_file("words", each("abde abc def cd fe", "abde\nabc\ndef\ncd\nfe\n"))
    gave_up = "scramble: gave up looking for so few words: "
      + "raise --max-words, or --max-steps to look for longer\n"
    expect run_with("-a abcdef -n 2 --max-steps 0")
      == CommandResult { exit_code: 1, stderr: gave_up }
    expect saved() == (none, none)

    expect run_with("-a abcdef -n 2").stdout.lines().size == 2
    expect run_with("-a abcdef -n 3 --max-steps 0").stdout.lines().size == 3
    expect run_with("-a abcdef --max-steps 0").stdout.lines().size == 5
  })
}

test "it refuses bad options and lists" with scenarios {
  with_tool(() => {
    expect_refusal(run_with("-a '42!'"), "--answer: has no letters")
    expect_refusal(run_with("-a fun -n 0"), "--max-words: must be at least 1")
    expect_refusal(run_with("-a fun --hint=2"), "--hint")
    expect_refusal(run_with("-a fun --max-steps=-1"), "--max-steps: can't be negative")
    expect_refusal(
      run_command("-w x -d dict -r Who -a fun -o out"),
      "\"x\": no such file or folder",
    )
    expect_refusal(run_command("-w words -d dict -r ' ' -a fun -o out"), "--riddle: is blank")

    write_file("dict", "\n")
    expect_refusal(run_with("-a fun"), "the --dictionary file has no words")
    write_file("words", [0xff, 0xfe])
    expect_refusal(run_with("-a fun"), "UTF-8")
  })
}

test "it refuses a review list that it can't read, or that has no words" with scenarios {
  with_tool(() => {
    expect_refusal(run_with("-a fun --review x"), "\"x\": no such file or folder")
    expect_refusal(run_on("go\n", "Go!", review: "1.\n2.\n"), "the --review file has no words")
    expect_refusal(run_on("go\n", "Go!", review: "u\0p\0"), "\"review\": it isn't UTF-8 text")
    expect saved() == (none, none)
  })
}

fn repeat_refusal(option: Str) -> CommandResult {
  CommandResult { exit_code: 2, stderr: "scramble: {option} was given more than once\n" }
}

test "a second dictionary or review list is refused, and nothing is saved" with scenarios {
  with_tool(() => {
    write_file("extra", "zebra\n")
    expect run_on("garden\n", "Red", dictionary: "danger\n", options: "--dictionary extra")
      == repeat_refusal("--dictionary")
    expect run_on("go\n", "Go up!", review: "up\n", options: "--review review")
      == repeat_refusal("--review")
    expect saved() == (none, none)
  })
}

// Returns every way to begin an option, up to where its value goes.
fn forms_of(long: Str, short: Str = "") -> List<Text> {
  forms: List<Text> = ["{long} ", "{long}="]
  if short == "" { forms } else { forms + ["{short} ", "{short}"] }
}

test "every list that's named is read, or the run is refused" (seed: u32) with scenarios {
  var rng = random.new(seed), arguments: List<Text> = ["-r Who", "-a Go", "-o out"]
  var repeated = List<Text>()
  for (long, short) in [("--words", "-w"), ("--review", ""), ("--dictionary", "-d")] {
    arguments.push(pick(forms_of(long, short), edit rng) + long[2..])
    if rng.below(4) == 0 {
      file = if rng.below(2) == 0 { long[2..] } else { "extra" }
      arguments.push(pick(forms_of(long, short), edit rng) + file)
      repeated.push(long)
    }
  }

  rng.shuffle(edit arguments)
  with_tool(() => {
    write_file("words", "go garden lemon")
    write_file("review", "danger")
    write_file("dictionary", "melon")
    write_file("extra", "go")
    result = run_command(arguments.join(" "))
    if repeated.first() is some(option) {
      expect result == repeat_refusal(option) and saved() == (none, none)
    } else {
      notes = garden_note + lemon_note
      expect result == CommandResult { stdout: go_row, stderr: notes }
    }
  })
}

test "of any other option, the last counts" with scenarios {
  with_tool(() => {
    options = "{usual} -a fun -t New -n 2 --max-steps 99 -s 2 --hint"
    earlier =
      each("-r Why", "-a us", "-o other", "-t Old", "-n 1", "--max-steps 0", "-s 3", "--hint")
    twice = (run_command("{earlier} {options}"), saved())
    expect twice.0.exit_code == 0 and twice == (run_command(options), saved())
  })
}

test "a value that looks like a list's option isn't a repeat" with scenarios {
  with_tool(() => {
    title = each("-t-w", "-t--review=x", "--title=-d", "--title=--words", "-t '- w -d'")
    expect run_on("go\n", "Go up!", review: "up\n", options: title)
      == CommandResult { stdout: go_up_rows }
  })
}

test "an answer that's written from right to left is refused, and nothing is saved" with scenarios {
  with_tool(() => {
    expect_refusal(run_on("שלום\n", "לו"), "letters written right to left aren't supported")
    expect saved() == (none, none)
  })
}

// Unicode's blocks for Hebrew, Arabic, Syriac, Thaana, N'Ko and Adlam. The stroke that stretches a
// word, U+0640, is among them, but belongs to no one script.
fn is_in_right_to_left_block(code: Int) -> Bool {
  code is 0x590..=0x63f | 0x641..=0x7ff | 0x860..=0x8ff | 0xfb1d..=0xfdff | 0xfe70..=0xfeff
    or code is 0x10ec0..=0x10eff | 0x1e900..=0x1e95f | 0x1ee00..=0x1eeff
}

test "of all characters, just the letters of those scripts make an answer be refused" {
  for code in 0..0x20000 {
    c = Char.of(u32(code)) else continue
    is_refused = unicode.is_letter(c) and is_in_right_to_left_block(code)
    answer = "g{c}o"
    expect Answer.of(answer) == if is_refused { none } else { answer }
  }
}

test "the title, the riddle and the lists may have any script" with scenarios {
  with_tool(() => {
    write_file("words", "שלום\ngo\n")
    write_file("dict", "سلام\n")
    expect run_command("-w words -d dict -t 'חידה' -r 'ماذا؟' -a Go -o out")
      == CommandResult { stdout: go_row, stderr: useless_note("שלום") }
  })
}

test "a Hebrew title and riddle read from right to left on both pages" with scenarios {
  with_tool(() => {
    title = "חידה"
    riddle = "איך אומרים bear בעברית?"
    expect run_on("go\n", "Up", options: "-t {title} -r '{riddle}' -a Go!")
      == CommandResult { stdout: go_row }
    svg = each_page()
    expect read_page(svg).labels.filter(label => label.is_right_to_left).map(label => label.text)
      == [title, riddle]
  })
}

test "a dictionary with a line of UTF-16 is refused" with scenarios {
  with_tool(() => {
    write_file("words", "garden")
    write_file("dict", "melon\r\nd\0a\0n\0g\0e\0r\0\r\0\n\0")
    expect_refusal(run_with("-a red"), "\"dict\": it isn't UTF-8 text")
  })
}

// Gives each character `width` bytes, as Latin-1, UTF-16 and UTF-32 do.
fn encoded(text: Str, width: Size, is_big_endian: Bool) -> List<u8> {
  text.char_list().flat_map(c => {
    unit = List.filled_by(width, i => u8.wrap(Int(c) >> (8 * i)))
    if is_big_endian { unit.reversed() } else { unit }
  })
}

test "a list in any encoding is either refused or understood" with scenarios {
  with_tool(() => {
    (file, list) = each(("words", "garden danger\n"), ("dict", "danger\n"), ("dict", "danger é\n"))
    width = each(1, 2, 4)
    mark = if width > 1 { each("", "\u{feff}") } else { "" }
    write_file("words", "garden")
    write_file(file, encoded(mark + list, width, each(false, true)))

    result = run_with("-a red")
    if width == 1 and list.is_ascii() {
      expect result.stderr.starts_with(garden_note)
    } else {
      expect_refusal(result, "\"{file}\": it isn't UTF-8 text")
    }
  })
}

test "it saves a worksheet and a key, and the same ones each time" with scenarios {
  with_tool(() => {
    expect run_with("-a 'For us!' -t 'Week 3'").exit_code == 0
    (some(worksheet), some(key)) = saved() else panic("both are saved")
    expect worksheet.contains(">Week 3<") and worksheet.contains(">Who?<")
    expect worksheet.count("<circle") == 10 and worksheet.count("'solution'") == 0
    expect key.count("<circle") == 10 and key.count("'solution'") == 12

    expect run_with("-a 'For us!' -t 'Week 3'").exit_code == 0
    expect saved() == (worksheet, key)
  })
}

test "each seed gives a sheet of its own, the same each time, and the default is 1" with scenarios {
  with_samples(() => {
    made = ["", "--seed 1", "--seed 2", "-s 2", "--seed=-7"].map(option => {
      result = run_with("-a 'A gummy bear!' -n 4 {option}")
      expect result.exit_code == 0
      (result.stdout, saved())
    })

    expect made[0] == made[1] and made[2] == made[3]
    expect Set.of(made.map(sheet => sheet.0)).size == 3
    expect Set.of(made.map(sheet => sheet.1)).size == 3
  })
}

// Returns the columns of each printed row, and the saved worksheet and key, which have to be tidy.
fn run_and_read_back(options: Str) -> (List<List<Text>>, Page, Page) {
  result = run_with(options)
  printed = result.stdout.lines().map(line => line.words().map(column => "{column}"))
  (some(worksheet_svg), some(key_svg)) = saved() else panic("both are saved")
  (worksheet, key) = (read_page(worksheet_svg), read_page(key_svg))
  worksheet.expect_tidy()
  key.expect_tidy()
  (printed, worksheet, key)
}

// Hides the letters of "(F)(R)(O)G", as a worksheet does.
fn blanked(boxes: Str) -> Text {
  spell(boxes.char_list().map(c => if c is 'A'..='Z' { '_' } else { c }))
}

test "the saved pages, read back, show the printed puzzle and the answer" (seed: u8)
    with scenarios {
  with_samples(() => {
    (printed, worksheet, key) = run_and_read_back("-a 'A gummy bear!' -s {seed} {each("", "-n 4")}")
    expect key.rows() == printed.map(row => "{row[0]} {row[1]}")
    expect worksheet.rows() == printed.map(row => "{row[0]} {blanked(row[1])}")
    answer = "(A) (G)(U)(M)(M)(Y) (B)(E)(A)(R) !"
    expect key.riddle() == "Who? {answer}" and worksheet.riddle() == "Who? {blanked(answer)}"
    expect key.boxes.size == 10 + printed.sum(row => row[0].size)

    // This solves the saved key as a pupil would, without the printed puzzle.
    var circled = List<u8>()
    for row in key.rows() {
      (scramble, some(boxes)) = row.cut(' ') else panic("a row has boxes")
      word = boxes.replace("(", "").replace(")", "")
      expect sample_words.upper_ascii().words().has(word.bytes)
      expect word != scramble and word.bytes.sorted() == scramble.bytes.sorted()
      expect boxes.contains("(")
      for piece in boxes.split('(').list()[1..] { circled.push(piece[0]) }
    }

    expect circled.sorted() == "AABEGMMRUY".bytes
  })
}

test "the hinted pages show the printed scrambles, with their first letters underlined" (seed: u8)
    with scenarios {
  with_samples(() => {
    (printed, worksheet, key) = run_and_read_back("-a 'A gummy bear!' -s {seed} --hint")
    expect key.rows() == printed.map(row => "[{row[0][..1]}]{row[0][1..]} {row[1]}")
    expect worksheet.rows() == printed.map(row => "[{row[0][..1]}]{row[0][1..]} {blanked(row[1])}")
  })
}

test "it exits with 3 if it can't save" with scenarios {
  with_tool(() => {
    write_file("out", "a file is in the way")
    result = if each(false, true) { run_on("go\n", "Go!") } else { run_with("-a fun") }
    expect result.exit_code == 3 and result.stdout == ""
  })
}

test "a failure never leaves a worksheet beside another puzzle's key" with scenarios {
  with_tool(() => {
    expect run_with("-a fun -t Old").exit_code == 0
    result = simulate(() => run_with("-a 'For us' -t New"))
    (some(worksheet), key) = saved() else panic("a worksheet is only ever replaced")
    if key is some(text) { expect text.contains(">New<") == worksheet.contains(">New<") }
    if result.exit_code == 0 { expect worksheet.contains(">New<") and key is not none }
  })
}

test "two runs into one folder act as if one ran after the other" with scenarios {
  with_tool(() => check_concurrent("{usual} -a fun", "{usual} -a 'For us'"))
}
