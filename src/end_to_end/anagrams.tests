// Which entries of the three lists rule out a word's use.
import server/scenarios { CommandResult }
import ../main { anagram_note, garden_note, go_row, no_puzzle, phrase_note, run_on, with_tool }

test "each part of a divided word, in either list, rules out its anagrams" with scenarios {
  with_tool(() => {
    result = run_on("frog garden listen peril/danger", "Nor", dictionary: "silent/SM")
    expect result.stderr.starts_with(garden_note + anagram_note("LISTEN", "SILENT"))
  })
}

test "a dash that's typed as two hyphens doesn't hide an anagram" with scenarios {
  with_tool(() => {
    expect run_on("garden\n", "Red", dictionary: "danger--a peril\n")
      == no_puzzle(garden_note, "D, E, R")
    expect run_on("garden\ndanger--a peril\n", "Red")
      == no_puzzle(garden_note + phrase_note("DANGER--A PERIL"), "D, E, R")
  })
}

test "a phrase rules out anagrams by each of its words, and by all its letters" with scenarios {
  with_tool(() => {
    phrase = each("danger zone", "no danger/peril", "dan/ger zone", "dan ger")
    expect run_on("garden, {phrase}\n", "Red")
      == no_puzzle(garden_note + phrase_note(phrase.upper_ascii()), "D, E, R")
    expect run_on("alto\ta lot\n", "Lo")
      == no_puzzle(anagram_note("ALTO", "ALOT") + phrase_note("A LOT"), "L, O")
  })
}

test "spaces separate the dictionary's words" with scenarios {
  with_tool(() => {
    expect run_on("alto\ngarden\n", "Log", dictionary: "a lot\ndanger zone\n")
      == no_puzzle(garden_note, "G")
  })
}

test "a dictionary word with syllable marks rules out its anagram" with scenarios {
  with_tool(() => {
    mark = each("·", "•", "*", ".", "/")
    expect run_on("garden\n", "Red", dictionary: "dan{mark}ger\nze{mark}bra\n")
      == no_puzzle(garden_note, "D, E, R")
    expect run_on("dream\n", "Red", dictionary: "ear/DM\n")
      == no_puzzle(anagram_note("DREAM", "EARDM"), "D, E, R")
  })
}

test "a stress mark doesn't hide an anagram" with scenarios {
  with_tool(() => {
    expect run_on("garden\ngo\n", "Go!", dictionary: "ˈdan-ger\n")
      == CommandResult { stdout: go_row, stderr: garden_note }
  })
}

test "a word with marks rules out its anagram when it's joined to another" with scenarios {
  with_tool(() => {
    expect run_on("garden\n", "Red", dictionary: each("dan·ger/SM\n", "danˈger--a peril\n"))
      == no_puzzle(garden_note, "D, E, R")
    expect run_on("garden\ngo\n", "Go!", dictionary: "dan·ger/SM\n")
      == CommandResult { stdout: go_row, stderr: garden_note }
  })
}

test "the review list rules out anagrams, even when none of its words is needed" with scenarios {
  with_tool(() => {
    entry = each("danger", "danger zone", "dan ger", "peril/danger", "danger--a peril")
    expect run_on("garden\ngo\n", "Go!", review: "dog\n{entry}\nago\n")
      == CommandResult { stdout: go_row, stderr: garden_note }
  })
}

test "a divided dictionary word's joined letters are named only if no other anagram is listed"
    with scenarios {
  with_tool(() => {
    expected = CommandResult { stdout: go_row, stderr: anagram_note("DREAM", "ARMED") }

    expect run_on("dream\ngo\n", "Go!", dictionary: "ear/DM\narmed/S\n") == expected
    expect run_on("dream\ngo\n", "Go!", dictionary: "ear/DM\n", review: "armed\n") == expected
  })
}
