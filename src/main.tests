// These tests run the real main on a simulated machine.
import server/scenarios { CommandResult, run_command, write_file }

fn with_tool(scene: fn()) {
  files: List<(Str, [u8])> = [("words", "frog\nlemon\nsun\n"), ("dict", "melon golf for nut us\n")]
  scenarios.run(main, autostart: false, files: files, scene)
}

fn run_with(options: Str) -> CommandResult { run_command("-w words -d dict {options}") }

const lemon_note = "left out LEMON: its letters also spell MELON\n"

test "it prints the puzzle, and what it left out" with scenarios {
  with_tool(() => {
    expect run_with("-a 'For us!'")
      == CommandResult { stdout: "GORF  (F)(R)(O)G\nUSN   (S)(U)N\n", stderr: lemon_note }
  })
}

test "it says why there's no puzzle" with scenarios {
  with_tool(() => {
    lacking = "scramble: the answer needs letters that the usable words can't supply: L, O\n"
    expect run_with("-a fools") == CommandResult { exit_code: 1, stderr: lemon_note + lacking }

    too_few = "scramble: so few words can't supply the answer's letters: raise --max-words\n"
    expect run_with("-a fun -n 1") == CommandResult { exit_code: 1, stderr: lemon_note + too_few }
  })
}

fn expect_refusal(result: CommandResult, message: Str) {
  expect result.exit_code == 2 and result.stdout == ""
  expect result.stderr.contains(message)
}

test "it refuses bad options and lists" with scenarios {
  with_tool(() => {
    expect_refusal(run_with("-a '42!'"), "--answer: has no letters")
    expect_refusal(run_with("-a fun -n 0"), "--max-words: must be at least 1")
    expect_refusal(run_command("-w x -d dict -a fun"), "\"x\": no such file or folder")

    write_file("dict", "\n")
    expect_refusal(run_with("-a fun"), "the --dictionary file has no words")
    write_file("words", [0xff, 0xfe])
    expect_refusal(run_with("-a fun"), "UTF-8")
  })
}
