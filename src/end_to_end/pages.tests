// What the worksheet and the key show, and how they're saved.
import server/scenarios { check_concurrent, write_file }
import ../main { run_on, run_with, sample_words, saved, usual, with_samples, with_tool }
import ../page_reader { Page, read_page }
import ../words { spell }

// Returns the columns of each printed row, and the saved worksheet and key, which have to be tidy.
fn run_and_read_back(options: Str) -> (List<List<Text>>, Page, Page) {
  result = run_with(options)
  printed = result.stdout.lines().map(line => line.words().map(column => "{column}"))
  (some(worksheet_svg), some(key_svg)) = saved() else panic("both are saved")
  (worksheet, key) = (read_page(worksheet_svg), read_page(key_svg))
  worksheet.expect_tidy()
  key.expect_tidy()
  (printed, worksheet, key)
}

// Hides the letters of "(F)(R)(O)G", as a worksheet does.
fn blanked(boxes: Str) -> Text {
  spell(boxes.char_list().map(c => if c is 'A'..='Z' { '_' } else { c }))
}

test "it saves a worksheet and a key, and the same ones each time" with scenarios {
  with_tool(() => {
    expect run_with("-a 'For us!' -t 'Week 3'").exit_code == 0
    (some(worksheet), some(key)) = saved() else panic("both are saved")
    expect worksheet.contains(">Week 3<") and worksheet.contains(">Who?<")
    expect worksheet.count("<circle") == 10 and worksheet.count("'solution'") == 0
    expect key.count("<circle") == 10 and key.count("'solution'") == 12

    expect run_with("-a 'For us!' -t 'Week 3'").exit_code == 0
    expect saved() == (worksheet, key)
  })
}

test "the saved pages, read back, show the printed puzzle and the answer" (seed: u8)
    with scenarios {
  with_samples(() => {
    (printed, worksheet, key) = run_and_read_back("-a 'A gummy bear!' -s {seed} {each("", "-n 4")}")
    expect key.rows() == printed.map(row => "{row[0]} {row[1]}")
    expect worksheet.rows() == printed.map(row => "{row[0]} {blanked(row[1])}")
    answer = "(A) (G)(U)(M)(M)(Y) (B)(E)(A)(R) !"
    expect key.riddle() == "Who? {answer}" and worksheet.riddle() == "Who? {blanked(answer)}"
    expect key.boxes.size == 10 + printed.sum(row => row[0].size)

    // This solves the saved key as a pupil would, without the printed puzzle.
    var circled = List<u8>()
    for row in key.rows() {
      (scramble, some(boxes)) = row.cut(' ') else panic("a row has boxes")
      word = boxes.replace("(", "").replace(")", "")
      expect sample_words.upper_ascii().words().has(word.bytes)
      expect word != scramble and word.bytes.sorted() == scramble.bytes.sorted()
      expect boxes.contains("(")
      for piece in boxes.split('(').list()[1..] { circled.push(piece[0]) }
    }

    expect circled.sorted() == "AABEGMMRUY".bytes
  })
}

test "the hinted pages show the printed scrambles, with their first letters underlined" (seed: u8)
    with scenarios {
  with_samples(() => {
    (printed, worksheet, key) = run_and_read_back("-a 'A gummy bear!' -s {seed} --hint")
    expect key.rows() == printed.map(row => "[{row[0][..1]}]{row[0][1..]} {row[1]}")
    expect worksheet.rows() == printed.map(row => "[{row[0][..1]}]{row[0][1..]} {blanked(row[1])}")
  })
}

test "it exits with 3 if it can't save" with scenarios {
  with_tool(() => {
    write_file("out", "a file is in the way")
    for result in [run_with("-a fun"), run_on("go\n", "Go!")] {
      expect result.exit_code == 3 and result.stdout == ""
    }
  })
}

test "a failure never leaves a worksheet beside another puzzle's key" with scenarios {
  with_tool(() => {
    expect run_with("-a fun -t Old").exit_code == 0
    result = simulate(() => run_with("-a 'For us' -t New"))
    (some(worksheet), key) = saved() else panic("a worksheet is only ever replaced")
    if key is some(text) { expect text.contains(">New<") == worksheet.contains(">New<") }
    if result.exit_code == 0 { expect worksheet.contains(">New<") and key is not none }
  })
}

test "two runs into one folder act as if one ran after the other" with scenarios {
  with_tool(() => check_concurrent("{usual} -a fun", "{usual} -a 'For us'"))
}
