// When words from the --review list are used, and what's said about them.
import server/scenarios { CommandResult, read_file, write_file }
import ../main {
  go_up_rows, no_puzzle, phrase_note, run_on, run_with, saved, too_few, useless_note, with_samples,
  with_tool,
}

test "as few review words as possible fill in the missing letters, and are starred" with scenarios {
  with_tool(() => {
    review = each("up\n", "1. us\n2. go\n3. pa\n4. up\n", "us up pa")
    expect run_on("go\n", "Go up!", review: review) == CommandResult { stdout: go_up_rows }
  })
}

test "review words stand in when the spelling words would be too many" with scenarios {
  with_tool(() => {
    expect run_on("go\nus\npa\n", "Go up!", review: "up\n", options: "-n 2")
      == CommandResult { stdout: go_up_rows }
    expect not run_on("go\nus\npa\n", "Go up!", review: "up\n", options: "-n 3").stdout
      .contains("*")

    expect run_on("go\nus\npa\n", "Go up!", review: "up\n", options: "-n 1")
      == CommandResult { exit_code: 1, stderr: too_few }
  })
}

test "a word in both lists gives its letters once" with scenarios {
  with_tool(() => {
    expect run_on("go\n", "Pop gong", review: "up\ngo\n") == no_puzzle("", "G, N, O, P")
  })
}

test "a review entry that's left out is reported only if it has a missing letter" with scenarios {
  with_tool(() => {
    expect run_on("go\n", "Go cup", review: "up\nice cream\n")
      == no_puzzle(phrase_note("ICE CREAM"), "C")

    spelling = "go\nhot dog\nice cream\n"
    review = "up\ncan't\nhot pot\nIce  Cream\ncat\nact\ncan't\nzoo\nhe\n"
    notes = phrase_note("HOT DOG") + phrase_note("ICE CREAM")
    review_notes = """
      left out CAN'T: it has a character that isn't a letter
      left out CAT: its letters also spell ACT
      left out ACT: its letters also spell CAT

      """
    expect run_on(spelling, "Go cup", review: review) == no_puzzle(notes + review_notes, "C")
    expect run_on(spelling, "Go up", review: review)
      == CommandResult { stdout: go_up_rows, stderr: notes }
    expect run_on(spelling, "Go up", review: review, options: "-n 1").stderr.count("left out") == 2
  })
}

test "a word that the spelling list can't supply is a review word" with scenarios {
  with_tool(() => {
    entry = each("U'P", "UP HIGH")
    expect run_on("go\n{entry}\n", "Go up!", review: "up\n").stdout == go_up_rows
  })
}

test "a sheet with no spelling word is refused" with scenarios {
  with_tool(() => {
    refusal = "scramble: the sheet would have none of the spelling words\n"
    expect run_on("go\n", "Up!", review: "up\n")
      == CommandResult { exit_code: 1, stderr: useless_note("GO") + refusal }
    expect run_on("us\n", "Up!", review: "up\n", options: "-n 1")
      == CommandResult { exit_code: 1, stderr: refusal }
    expect saved() == (none, none)

    // UP has all the letters, but has to share them.
    expect run_on("us\n", "Up!", review: "up\n").stdout == "PU  U(P) *\nSU  (U)S\n"
  })
}

test "it says when the steps ran out before the fewest review words were settled" with scenarios {
  with_tool(() => {
    review = "abde abc def cd fe"
    settled = run_on("gh\n", "abcdefg", review: review)
    expect settled.stdout.count("*") == 2 and settled.stderr == ""

    // The search starts with ABDE, which ends up with no circle, and has no steps to go back on it.
    hurried = run_on("gh\n", "abcdefg", review: review, options: "--max-steps 0 -t Hurried")
    expect hurried.exit_code == 0 and hurried.stdout.count("*") == 2
    expect hurried.stderr == "there may be a sheet with fewer review words: raise --max-steps\n"
    expect read_file("out/key.svg")?.contains(">Hurried<") == true

    gave_up = run_on("gh\n", "abcdefg", review: review, options: "--max-steps 0 -n 3")
    expect gave_up.exit_code == 1 and gave_up.stderr.starts_with("scramble: gave up looking")
  })
}

test "a review list that isn't needed doesn't change the sheet" (seed: u8) with scenarios {
  with_samples(() => {
    write_file("review", "gummy\nbear\nmagma\n")
    options = "-a 'A gummy bear!' -s {seed} {each("", "-n 4")}"
    alone = (run_with(options), saved())
    expect alone.0.exit_code == 0
    expect (run_with("{options} --review review"), saved()) == alone
  })
}
