// What --hint changes, and what it doesn't.
import server/scenarios { CommandResult, write_file }
import ../main {
  anagram_note, each_page, go_row, no_puzzle, run_on, run_with, saved, useless_note, with_samples,
  with_tool,
}

const sample_review: [u8] = embed "../../samples/review.txt"

// Returns the printed words, with their circles and stars, and without their scrambles.
fn solutions(result: CommandResult) -> List<Text> {
  result.stdout.lines().map(line => line.words().list()[1..].join(" "))
}

test "with --hint, each scramble begins with its word's first letter" with scenarios {
  with_tool(() => {
    (spelling, answer, options, stdout) = each(
      ("cat\n", "Cat!", "", "CTA  (C)(A)(T)\n"),
      ("cat\ndog\n", "Cat, dog", "-s 7", "DGO  (D)(O)(G)\nCTA  (C)(A)(T)\n"),
      ("eel\n", "L", "", "ELE  EE(L)\n"),
      ("été\n", "T", "", "ÉÉT  É(T)É\n"),
    )
    expect run_on(spelling, answer, options: "--hint {options}") == CommandResult { stdout }
    expect run_on("cub\ncat\ntoy\n", "At", options: "--hint -n 1")
      == CommandResult { stdout: "CTA  C(A)(T)\n", stderr: useless_note("CUB") }
  })
}

test "the pages have an underline, and a line about it, only with --hint" with scenarios {
  with_tool(() => {
    option = each("", "--hint")
    expect run_on("eel\n", "L", options: option).exit_code == 0
    page = each_page()
    expect page.count("underline") == if option == "" { 0 } else { 2 }
  })
}

test "a review word gets a hint too" with scenarios {
  with_tool(() => {
    expect run_on("cat\n", "Cat, pig", review: "pig\n", options: "--hint")
      == CommandResult { stdout: "PGI  (P)(I)(G) *\nCTA  (C)(A)(T)\n" }
  })
}

test "--hint doesn't change what's left out or refused" with scenarios {
  with_tool(() => {
    expect run_on("cat\n", "Cup", options: "--hint") == no_puzzle("", "P, U")
    expect saved() == (none, none)
    expect run_on("cat\npit\n", "It", dictionary: "act\nzebra\n", options: "--hint")
      == CommandResult { stdout: "PTI  P(I)(T)\n", stderr: anagram_note("CAT", "ACT") }
  })
}

test "a word that a hint would spell out keeps its plain scramble" (seed: u8) with scenarios {
  with_tool(() => {
    word = each("go", "egg", "zoo", "brrr")
    plain = run_on(word, word, options: "-s {seed}")
    expect plain.exit_code == 0
    expect run_on(word, word, options: "-s {seed} --hint") == plain
  })
}

test "a word that gets no hint has no message or underline, and the line about hints stays"
    with scenarios {
  with_tool(() => {
    expect run_on("go\n", "Go!", options: "--hint") == CommandResult { stdout: go_row }
    page = each_page()
    expect page.count("underline") == 1 and page.contains(">An underlined letter is")
  })
}

test "a hinted sheet has the plain one's words, order, circles and stars" (seed: u8)
    with scenarios {
  with_samples(() => {
    write_file("review", sample_review)
    riddle = each("-a 'A gummy bear!'", "-a 'A drizzly bear!' --review review -n 5")
    plain = run_with("{riddle} -s {seed}")
    hinted = run_with("{riddle} -s {seed} --hint")
    expect plain.exit_code == 0 and hinted == CommandResult { ..plain, stdout: hinted.stdout }
    expect solutions(hinted) == solutions(plain)
    for i, line in hinted.stdout.lines() {
      expect line[0] == solutions(plain)[i].trim_prefix("(")[0]
    }

    expect run_with("{riddle} -s {seed} --hint") == hinted
  })
}
