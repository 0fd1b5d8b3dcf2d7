// The command line. This is the only module that reads files or prints.
import cli
import io
import system
import ./agreement { Score }
import ./answer_file { read_answers }
import ./assessment { Assessment, Criteria, Percent }
import ./csv_file { BadInput }
import ./registry { Registry }
import ./reports
import ./roster_file { read_roster }
import ./screening { Minimum, Minimums }
import ./sheet { Sheet }

// Scores volunteers' repeated color choices for letters and numbers.
data Options {
  command: Command,
  roster: cli.File,  // CSV with volunteer, status (active or withdrawn) and optionally same_as
  csv: Bool,  // print CSV instead of aligned columns
  cutoff: Cutoff = assessment.published_cutoff,  // a score must be below this
  chance_percent: Percent = assessment.default_chance_percent,  // and below N percent of chance
  min_picks: Minimum = screening.default_picks,  // colors that complete a symbol in a session
  min_symbols: Minimum = screening.default_symbols,  // completed symbols that a session needs
}

type Command =
  | scores(answers: AnswerFiles)    // each volunteer's class and scores
  | kinds(answers: AnswerFiles)     // the same for their letters and their numbers apart
  | colors(answers: AnswerFiles)    // each scored volunteer's color for each symbol
  | notes(answers: AnswerFiles)     // data quality notes
  | totals(answers: AnswerFiles)    // volunteers with each color for each symbol
  | pairings(answers: AnswerFiles)  // pairings that are commoner than chance

type AnswerFiles = List<cli.File> where it.size > 0
type Cutoff = Score where it > 0, "must be above 0"

Options is cli.Cli { command as "COMMAND", cutoff as "--cutoff SCORE" }

type BadFile { name: Text, problem: BadInput }

fn load(roster: cli.File, answers: [cli.File]) -> Registry {
  // One roster is read, and its withdrawals and links hold through all of the files.
  claim read_roster.calls.size <= 1
  claim if succeeds {
    any read_roster(_) returned listed {
      identical(result.withdrawn, listed.withdrawn) and identical(result.links, listed.links)
    }
  }

  claim if succeeds { result.has_no_withdrawn_number() }

  var loaded = read_roster(io.read_text(roster.path())) catch BadInput(problem) {
    fail BadFile { name: roster.text(), problem }
  }

  for file in answers {
    read_answers(edit loaded, io.read_text(file.path())) catch BadInput(problem) {
      fail BadFile { name: file.text(), problem }
    }
  }

  loaded
}

fn assess(roster: cli.File, answers: [cli.File], criteria: Criteria) -> List<Assessment> {
  assessment.assess_all(load(roster, answers), criteria)
}

fn build_report(options: Options) -> Sheet {
  minimums = Minimums { picks: options.min_picks, symbols: options.min_symbols }
  criteria = Criteria { minimums, cutoff: options.cutoff, chance_percent: options.chance_percent }
  match options.command {
    :scores(answers) => reports.scores(assess(options.roster, answers, criteria))
    :kinds(answers) => reports.kinds(assess(options.roster, answers, criteria))
    :colors(answers) => reports.colors(assess(options.roster, answers, criteria))
    :notes(answers) => reports.notes(assess(options.roster, answers, criteria), criteria)
    :totals(answers) => reports.totals(assess(options.roster, answers, criteria))
    :pairings(answers) => reports.pairings(assess(options.roster, answers, criteria))
  }
}

fn report_error(exit_code: u8, message: Str) -> u8 {
  io.report(exit_code, "colorscore: {system.unquoted_line(message)}")
}

fn main() -> u8 {
  // If a second roster replaced the first, the first one's withdrawals would be lost.
  options = cli.read<Options>("colorscore", reject_repeats: true) catch e { return cli.report(e) }
  report = build_report(options) catch e {
    return match e {
      BadFile(bad) => report_error(1, "{bad.name}: line {bad.problem.line}: {bad.problem.reason}")
      io.Error(unreadable) => report_error(2, unreadable.unquoted())
    }
  }

  text = if options.csv { report.to_csv() } else { report.to_aligned_text() }
  io.with_stdout(print => print(text)) catch e {
    return report_error(3, "the output is incomplete: {e.text()}")
  }

  0
}
