// These tests run the real main on a simulated machine. So do those in end_to_end/, which has a
// file for each subject and shares the helpers here.
import unicode
import server/scenarios { CommandResult, read_file, run_command, write_file }

pub fn with_tool(scene: fn()) {
  files: List<(Str, [u8])> = [("words", "frog\nlemon\nsun\n"), ("dict", "melon golf for nut us\n")]
  scenarios.run(main, autostart: false, files: files, scene)
}

pub const sample_words: [u8] = embed "../samples/spelling.txt"
const sample_dictionary: [u8] = embed "../samples/dictionary.txt"

pub fn with_samples(scene: fn()) {
  with_tool(() => {
    write_file("words", sample_words)
    write_file("dict", sample_dictionary)
    scene()
  })
}

pub const usual = "-w words -d dict -r 'Who?' -o out"

pub fn run_with(options: Str) -> CommandResult { run_command("{usual} {options}") }

// Writes the lists, and runs the tool on them.
pub fn run_on(
  spelling: Str,
  answer: Str,
  dictionary: Str = "zebra\n",
  review: Str? = none,
  options: Str = "",
) -> CommandResult {
  write_file("words", spelling)
  write_file("dict", dictionary)
  list = review else return run_with("-a '{answer}' {options}")
  write_file("review", list)
  run_with("--review review -a '{answer}' {options}")
}

pub fn saved() -> (Text?, Text?) { (read_file("out/worksheet.svg"), read_file("out/key.svg")) }

// The test goes on once with the saved worksheet, and once with the key.
pub fn each_page() -> Text {
  read_file(each("out/worksheet.svg", "out/key.svg")) else panic("both are saved")
}

pub fn anagram_note(word: Str, other: Str) -> Text {
  "left out {word}: its letters also spell {other}\n"
}

pub fn phrase_note(phrase: Str) -> Text { "left out {phrase}: it is more than one word\n" }

pub fn character_note(word: Str) -> Text {
  "left out {word}: it has a character that isn't a letter\n"
}

pub fn useless_note(word: Str) -> Text { "left out {word}: it has none of the answer's letters\n" }

pub const garden_note: Text = anagram_note("GARDEN", "DANGER")
pub const lemon_note: Text = anagram_note("LEMON", "MELON")
pub const too_few = "scramble: so few words can't supply the answer's letters: raise --max-words\n"

// What's printed for the spelling word GO, alone and with the review word UP.
pub const go_row = "OG  (G)(O)\n"
pub const go_up_rows = "PU  (U)(P) *\nOG  (G)(O)\n"

// What a run gives if it leaves some words out, and then lacks these letters.
pub fn no_puzzle(notes: Str, letters: Str) -> CommandResult {
  lacking = "scramble: the answer needs letters that the usable words can't supply: {letters}\n"
  CommandResult { exit_code: 1, stderr: notes + lacking }
}

pub fn expect_refusal(result: CommandResult, message: Str) {
  expect result.exit_code == 2 and result.stdout == ""
  expect result.stderr.contains(message)
}

// Unicode's blocks for Hebrew, Arabic, Syriac, Thaana, N'Ko and Adlam. The stroke that stretches a
// word, U+0640, is among them, but belongs to no one script.
fn is_in_right_to_left_block(code: Int) -> Bool {
  code is 0x590..=0x63f | 0x641..=0x7ff | 0x860..=0x8ff | 0xfb1d..=0xfdff | 0xfe70..=0xfeff
    or code is 0x10ec0..=0x10eff | 0x1e900..=0x1e95f | 0x1ee00..=0x1eeff
}

test "it prints the puzzle, and what it left out" with scenarios {
  with_tool(() => {
    expect run_with("-a 'For us!'")
      == CommandResult { stdout: "GFOR  (F)(R)(O)G\nUSN   (S)(U)N\n", stderr: lemon_note }
  })
}

test "it says why there's no puzzle" with scenarios {
  with_tool(() => {
    expect run_with("-a fools") == no_puzzle(lemon_note, "L, O")
    expect run_with("-a fun -n 1") == CommandResult { exit_code: 1, stderr: lemon_note + too_few }
    expect run_on("go\nup\n", "Go up!", options: "-n 1")
      == CommandResult { exit_code: 1, stderr: too_few }
    expect saved() == (none, none)
  })
}

test "it says when it gave up, and finds the puzzle with more steps or words" with scenarios {
  with_tool(() => {
    write_file("words", each("abde abc def cd fe", "abde\nabc\ndef\ncd\nfe\n"))
    gave_up = "scramble: gave up looking for so few words: "
      + "raise --max-words, or --max-steps to look for longer\n"
    expect run_with("-a abcdef -n 2 --max-steps 0")
      == CommandResult { exit_code: 1, stderr: gave_up }
    expect saved() == (none, none)

    expect run_with("-a abcdef -n 2").stdout.lines().size == 2
    expect run_with("-a abcdef -n 3 --max-steps 0").stdout.lines().size == 3
    expect run_with("-a abcdef --max-steps 0").stdout.lines().size == 5
  })
}

test "of all characters, just the letters of right-to-left scripts get an answer refused" {
  for code in 0..0x20000 {
    c = Char.of(u32(code)) else continue
    is_refused = unicode.is_letter(c) and is_in_right_to_left_block(code)
    answer = "g{c}o"
    expect Answer.of(answer) == if is_refused { none } else { answer }
  }
}
