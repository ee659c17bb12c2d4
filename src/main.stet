// The command: reads the teacher's lists, makes a puzzle, and saves its worksheet and key.
import cli
import io
import system
import ./cells
import ./characters
import ./hints
import ./lists { Entry }
import ./puzzle
import ./report
import ./request { Request, WordCount }
import ./rows { Row }
import ./screening { LeftOut }
import ./sheet { Sheet }

// Makes a word scramble whose circled letters supply a riddle's answer.
data Options {
  words: cli.File,  // the spelling words
  review: cli.File?,  // words that the class already knows, to fill in missing letters
  dictionary: cli.File,  // a larger list, for ruling out anagrams and learning letter pairs
  riddle: Riddle,  // the riddle's question
  answer: Answer,  // the riddle's answer
  out: cli.File,  // the folder to save worksheet.svg and key.svg in
  title: Text = "Word Scramble",  // the sheet's heading
  // use at most this many words (default: as many as can give a letter)
  max_words: WordCount?,
  // limit the search for a tight --max-words, or few review words
  max_steps: StepCount = 50_000_000,
  seed: Int = 1,  // another number gives another sheet
  hint: Bool,     // begin each scramble with its word's first letter
}

Options is cli.Cli {
  words as "-w --words FILE",
  review as "--review FILE",
  dictionary as "-d --dictionary FILE",
  riddle as "-r --riddle TEXT",
  answer as "-a --answer TEXT",
  out as "-o --out FOLDER",
  title as "-t --title TEXT",
  max_words as "-n --max-words N",
  max_steps as "--max-steps N",
  seed as "-s --seed N",
  hint as "--hint"
}

type Riddle = Text where not it.is_blank(), "is blank"

type Answer = Text
  where not cells.letters_of(it).is_empty(), "has no letters",
    not cells.letters_of(it).any(characters.is_right_to_left),
    "letters written right to left aren't supported"

type StepCount = Int where it >= 0, "can't be negative"

table Trouble | exit_code: u8 {
  no_puzzle   | 1
  bad_input   | 2
  lost_output | 3
}

data Failure { trouble: Trouble, message: Text }

// cli keeps an option's last value, which would lose a list. It can refuse repeats only of all
// options, and its help says that a List "can be repeated". So this counts the arguments that cli
// has accepted. None of their values looks like an option, and no flag has a letter to go before
// the w or the d.
fn refuse_repeated_lists() {
  names = Env.args().map(argument => option_name(argument))
  for option in ["--words", "--review", "--dictionary"] {
    if names.count(name => name == option) > 1 {
      fail Failure { trouble: :bad_input, message: "{option} was given more than once" }
    }
  }
}

fn option_name(argument: Str) -> Text {
  if argument.starts_with("-w") { return "--words" }
  if argument.starts_with("-d") { return "--dictionary" }
  argument.cut('=').0
}

// UTF-16 without a byte-order mark can pass for UTF-8 that has a zero byte beside each letter.
fn read_utf8(path: Path) -> Text {
  text = io.read_text(path)
  if text.has('\0') { fail io.error(path, :not_utf8) }
  text
}

fn read_list(path: Path, option: Str, parse: fn(Str) -> List<Entry>) -> List<Entry> {
  text = read_utf8(path) catch e { fail Failure { trouble: :bad_input, message: "{e}" } }
  entries = parse(text)
  if entries.is_empty() {
    fail Failure { trouble: :bad_input, message: "the {option} file has no words" }
  }

  entries
}

fn print_left_out(left_out: [LeftOut]) {
  for word in left_out { io.print_error(word.message()) }
}

fn make_rows(options: Options) -> List<Row> {
  spelling = read_list(options.words.path(), "--words", lists.parse_class_list)
  review = match options.review {
    some(file) => read_list(file.path(), "--review", lists.parse_class_list)
    none => List<Entry>()
  }

  dictionary = read_list(options.dictionary.path(), "--dictionary", lists.parse_dictionary)
  request = Request {
    max_words: options.max_words else (spelling.size + review.size),
    spelling,
    review,
    dictionary,
    answer: cells.letters_of(options.answer),
    max_steps: options.max_steps,
    seed: options.seed,
  }

  made = (if options.hint { hints.make(request) } else { puzzle.make(request) }) catch refusal {
    print_left_out(refusal.left_out)
    fail Failure { trouble: :no_puzzle, message: report.explain(refusal.obstacle) }
  }

  print_left_out(made.left_out)
  if not made.is_settled { io.print_error(report.unsettled) }
  made.rows
}

// The old key goes first and the new one comes last, so that a run that's cut short never leaves a
// worksheet beside another puzzle's key. The lock does the same for two runs at once.
fn save(sheet: Sheet, folder: Path) {
  io.make_folders(folder)
  _lock = io.lock("{folder}/")
  io.remove("{folder}/key.svg")
  io.save("{folder}/worksheet.svg", sheet.svg(:worksheet))
  io.save("{folder}/key.svg", sheet.svg(:key))
}

fn run(options: Options) {
  refuse_repeated_lists()
  rows = make_rows(options)
  sheet = Sheet {
    title: options.title,
    riddle: options.riddle,
    answer: options.answer,
    rows,
    explains_hints: options.hint,
  }

  {
    save(sheet, options.out.path())
    io.write_stdout(report.summary(sheet.rows))
  } catch e {
    fail Failure { trouble: :lost_output, message: "{e}" }
  }
}

fn main() -> u8 {
  options = cli.read<Options>("scramble") catch e { return cli.report(e) }
  run(options) catch failure {
    return io.report(failure.trouble.exit_code, "scramble: {system.unquoted_line(failure.message)}")
  }

  0
}
