// What's read as a word of a spelling list, and what's left out.
import random { Rng }
import unicode
import server/scenarios { CommandResult, read_file, write_file }
import ../characters
import ../helpers { pick }
import ../main {
  character_note, go_row, no_puzzle, phrase_note, run_on, run_with, useless_note, with_tool,
}

// Each has one O, and no anagram, so an answer of Os counts the words that can be used.
const o_words: List<Text> = ["frog", "Pony", "COW", "go", "señor"]

const entry_ends: List<Text> = [
  "\n",
  "\r\n",
  "\r",
  "\u{b}",
  "\u{2028}",
  ",",
  ", ",
  ";",
  "、",
  "\t",
  "\n\n",
  "\n12\n",
]

// Returns an entry as a teacher might type it, and its words and signs from the first word on.
fn draw_entry(edit rng: Rng) -> (Text, List<Text>) {
  var runs: List<Text> = [pick(o_words, edit rng)]
  for _ in 0..rng.below(3) { runs.push(pick(o_words + ["3", "(٣)", "*", "--"], edit rng)) }

  var typed = pick(["", " ", "1. ", "• ", "- 2) "], edit rng)
  for run in runs {
    typed.add(run + pick([" ", "  ", "\u{a0}", "\u{3000}"], edit rng))
  }

  (if rng.below(2) == 0 { typed } else { unicode.trim(typed) }, runs.map(run => unicode.upper(run)))
}

test "a word with punctuation inside is left out whole, and no piece of it is used" with scenarios {
  with_tool(() => {
    word = each("couldn´t", "co–operate", "colo(u)r", "nap/kin")
    write_file("words", "frog {word}")
    result = run_with("-a 'No'")
    expect result.exit_code == 1 and result.stdout == ""
    expect result.stderr.starts_with(character_note(characters.capitals(word)))
  })
}

test "a word with an apostrophe is left out, and rules out its anagrams" with scenarios {
  with_tool(() => {
    result = run_on("frog girls' 'tween shouldnʼt sit", "Fʼr", dictionary: "it´s")
    expect result.stderr == """
      left out GIRLS': it has a character that isn't a letter
      left out 'TWEEN: it has a character that isn't a letter
      left out SHOULDNʼT: it has a character that isn't a letter
      left out SIT: its letters also spell ITS

      """
    expect result.stdout.words().last() == "(F)(R)OG"
    expect read_file("out/worksheet.svg")?.count("<circle") == 4
  })
}

test "a phrase or a heading is left out whole, and no piece of it is used" with scenarios {
  with_tool(() => {
    notes = ["WEEK 3 SPELLING LIST", "ICE CREAM", "NEW YORK"].map(phrase_note).join("")
    expect run_on("Week 3 spelling list\n1. ice cream\n2. New  York\n3. monkey\n", "Cry")
      == no_puzzle(notes, "C, R")
    expect run_on("Week 3\n1. go\n", "Ego") == no_puzzle(phrase_note("WEEK 3"), "E")
    expect run_on("1. hot dog\n2. go *\n", "Go!")
      == CommandResult { stdout: go_row, stderr: phrase_note("HOT DOG") }
  })
}

test "the usable words are just those that are an entry on their own" (seed: u32) with scenarios {
  var rng = random.new(seed), list = "", alone = Set<Text>(), phrases = Set<Text>()
  for _ in 0..2 + rng.below(5) {
    (typed, runs) = draw_entry(edit rng)
    list.add(typed + pick(entry_ends, edit rng))
    is_alone = runs[1..].all(run => run is "*" | "--")
    _ = if is_alone { alone.add(runs[0]) } else { phrases.add(runs.join(" ")) }
  }

  with_tool(() => {
    notes = phrases.keys().map(phrase_note).join("")
    expect run_on(list, "O".repeat(alone.size + 1)) == no_puzzle(notes, "O")
    if alone.is_empty() { return }

    rows = run_on(list, "O".repeat(alone.size)).stdout.lines()
    expect Set.of(rows.map(row => row.words().list()[1].replace("(O)", "O"))) == alone
  })
}

test "spaces separate the words of a list's only entry" with scenarios {
  with_tool(() => {
    expect run_on(each("\nup go\n\n", "1.\tup go,\n---\n2."), "Go!")
      == CommandResult { stdout: go_row, stderr: useless_note("UP") }
  })
}

test "a word loses a number after a dash, and a hyphen at its start" with scenarios {
  with_tool(() => {
    expect run_on("go–19\n-up\naa\n", "Go up!") == CommandResult {
      stdout: "PU  (U)(P)\nOG  (G)(O)\n",
      stderr: "left out AA: its letters have only one order\n",
    }
  })
}

test "an accented letter doesn't supply the plain one" with scenarios {
  with_tool(() => { expect run_on("café\n", "Face") == no_puzzle("", "E") })
}

test "a stress mark gets no box" with scenarios {
  with_tool(() => {
    expect run_on("ˈgo\nbeˈgin\n", each("Go!", "ˈGo!"))
      == CommandResult { stdout: go_row, stderr: character_note("BEˈGIN") }
    expect read_file("out/worksheet.svg")?.count("<circle") == 4
  })
}

test "a word with a raised, lowered or wide digit is left out, and shown with it" with scenarios {
  with_tool(() => {
    expect run_on("CO₂\n", "Co") == no_puzzle(character_note("CO₂"), "C, O")
    expect run_on("cm²\n", "Cm") == no_puzzle(character_note("CM²"), "C, M")
    expect run_on("{each("１．", "①")}go\n２nd\n", "Go!")
      == CommandResult { stdout: go_row, stderr: character_note("２ND") }
  })
}
