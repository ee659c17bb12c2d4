// Answers, titles, riddles and lists in scripts that are written from right to left.
import server/scenarios { CommandResult, run_command, write_file }
import ../main { each_page, expect_refusal, go_row, run_on, saved, useless_note, with_tool }
import ../page_reader { read_page }

test "an answer that's written from right to left is refused, and nothing is saved" with scenarios {
  with_tool(() => {
    expect_refusal(run_on("שלום\n", "לו"), "letters written right to left aren't supported")
    expect saved() == (none, none)
  })
}

test "the title, the riddle and the lists may have any script" with scenarios {
  with_tool(() => {
    write_file("words", "שלום\ngo\n")
    write_file("dict", "سلام\n")
    expect run_command("-w words -d dict -t 'חידה' -r 'ماذا؟' -a Go -o out")
      == CommandResult { stdout: go_row, stderr: useless_note("שלום") }
  })
}

test "a Hebrew title and riddle read from right to left on both pages" with scenarios {
  with_tool(() => {
    title = "חידה"
    riddle = "איך אומרים bear בעברית?"
    expect run_on("go\n", "Up", options: "-t {title} -r '{riddle}' -a Go!")
      == CommandResult { stdout: go_row }
    svg = each_page()
    expect read_page(svg).labels.filter(label => label.is_right_to_left).map(label => label.text)
      == [title, riddle]
  })
}
