// How the options are read, and which options and files are refused.
import random
import server/scenarios { CommandResult, run_command, write_file }
import ../helpers { pick }
import ../main {
  expect_refusal, garden_note, go_row, go_up_rows, lemon_note, run_on, run_with, saved, usual,
  with_samples, with_tool,
}

fn repeat_refusal(option: Str) -> CommandResult {
  CommandResult { exit_code: 2, stderr: "scramble: {option} was given more than once\n" }
}

// Returns every way to begin an option, up to where its value goes.
fn forms_of(long: Str, short: Str = "") -> List<Text> {
  forms: List<Text> = ["{long} ", "{long}="]
  if short == "" { forms } else { forms + ["{short} ", "{short}"] }
}

// Gives each character `width` bytes, as Latin-1, UTF-16 and UTF-32 do.
fn encoded(text: Str, width: Size, is_big_endian: Bool) -> List<u8> {
  text.char_list().flat_map(c => {
    unit = List.filled_by(width, i => u8.wrap(Int(c) >> (8 * i)))
    if is_big_endian { unit.reversed() } else { unit }
  })
}

test "it refuses bad options and lists" with scenarios {
  with_tool(() => {
    expect_refusal(run_with("-a '42!'"), "--answer: has no letters")
    expect_refusal(run_with("-a fun -n 0"), "--max-words: must be at least 1")
    expect_refusal(run_with("-a fun --hint=2"), "--hint")
    expect_refusal(run_with("-a fun --max-steps=-1"), "--max-steps: can't be negative")
    expect_refusal(
      run_command("-w x -d dict -r Who -a fun -o out"),
      "\"x\": no such file or folder",
    )
    expect_refusal(run_command("-w words -d dict -r ' ' -a fun -o out"), "--riddle: is blank")

    write_file("dict", "\n")
    expect_refusal(run_with("-a fun"), "the --dictionary file has no words")
    write_file("words", [0xff, 0xfe])
    expect_refusal(run_with("-a fun"), "UTF-8")
  })
}

test "it refuses a review list that it can't read, or that has no words" with scenarios {
  with_tool(() => {
    expect_refusal(run_with("-a fun --review x"), "\"x\": no such file or folder")
    expect_refusal(run_on("go\n", "Go!", review: "1.\n2.\n"), "the --review file has no words")
    expect_refusal(run_on("go\n", "Go!", review: "u\0p\0"), "\"review\": it isn't UTF-8 text")
    expect saved() == (none, none)
  })
}

test "a dictionary with a line of UTF-16 is refused" with scenarios {
  with_tool(() => {
    write_file("words", "garden")
    write_file("dict", "melon\r\nd\0a\0n\0g\0e\0r\0\r\0\n\0")
    expect_refusal(run_with("-a red"), "\"dict\": it isn't UTF-8 text")
  })
}

test "a list in any encoding is either refused or understood" with scenarios {
  with_tool(() => {
    (file, list) = each(("words", "garden danger\n"), ("dict", "danger\n"), ("dict", "danger é\n"))
    width = each(1, 2, 4)
    mark = if width > 1 { each("", "\u{feff}") } else { "" }
    write_file("words", "garden")
    write_file(file, encoded(mark + list, width, each(false, true)))

    result = run_with("-a red")
    if width == 1 and list.is_ascii() {
      expect result.stderr.starts_with(garden_note)
    } else {
      expect_refusal(result, "\"{file}\": it isn't UTF-8 text")
    }
  })
}

test "a second dictionary or review list is refused, and nothing is saved" with scenarios {
  with_tool(() => {
    write_file("extra", "zebra\n")
    expect run_on("garden\n", "Red", dictionary: "danger\n", options: "--dictionary extra")
      == repeat_refusal("--dictionary")
    expect run_on("go\n", "Go up!", review: "up\n", options: "--review review")
      == repeat_refusal("--review")
    expect saved() == (none, none)
  })
}

test "every list that's named is read, or the run is refused" (seed: u32) with scenarios {
  var rng = random.new(seed), arguments: List<Text> = ["-r Who", "-a Go", "-o out"]
  var repeated = List<Text>()
  for (long, short) in [("--words", "-w"), ("--review", ""), ("--dictionary", "-d")] {
    arguments.push(pick(forms_of(long, short), edit rng) + long[2..])
    if rng.below(4) == 0 {
      file = if rng.below(2) == 0 { long[2..] } else { "extra" }
      arguments.push(pick(forms_of(long, short), edit rng) + file)
      repeated.push(long)
    }
  }

  rng.shuffle(edit arguments)
  with_tool(() => {
    write_file("words", "go garden lemon")
    write_file("review", "danger")
    write_file("dictionary", "melon")
    write_file("extra", "go")
    result = run_command(arguments.join(" "))
    if repeated.first() is some(option) {
      expect result == repeat_refusal(option) and saved() == (none, none)
    } else {
      notes = garden_note + lemon_note
      expect result == CommandResult { stdout: go_row, stderr: notes }
    }
  })
}

test "of any other option, the last counts" with scenarios {
  with_tool(() => {
    options = "{usual} -a fun -t New -n 2 --max-steps 99 -s 2 --hint"
    earlier =
      each("-r Why", "-a us", "-o other", "-t Old", "-n 1", "--max-steps 0", "-s 3", "--hint")
    twice = (run_command("{earlier} {options}"), saved())
    expect twice.0.exit_code == 0 and twice == (run_command(options), saved())
  })
}

test "a value that looks like a list's option isn't a repeat" with scenarios {
  with_tool(() => {
    title = each("-t-w", "-t--review=x", "--title=-d", "--title=--words", "-t '- w -d'")
    expect run_on("go\n", "Go up!", review: "up\n", options: title)
      == CommandResult { stdout: go_up_rows }
  })
}

test "each seed gives a sheet of its own, the same each time, and the default is 1" with scenarios {
  with_samples(() => {
    made = ["", "--seed 1", "--seed 2", "-s 2", "--seed=-7"].map(option => {
      result = run_with("-a 'A gummy bear!' -n 4 {option}")
      expect result.exit_code == 0
      (result.stdout, saved())
    })

    expect made[0] == made[1] and made[2] == made[3]
    expect Set.of(made.map(sheet => sheet.0)).size == 3
    expect Set.of(made.map(sheet => sheet.1)).size == 3
  })
}
