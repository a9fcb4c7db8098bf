// rotation EPISODES CONTRACTS PLAN
//
// Opens a plan in the producer's editor, and saves it once it passes the recheck.
must be proved

import cli
import exec
import file_changes { Snapshot }
import io
import system
import user
import ./draft { first_draft, shortfalls }
import ./recheck { recheck }
import ./rules { keeps_rules }
import ./season { Problem, Season, parse_contracts, parse_episodes }
import ./table { parse_table }

// What's saved is the text that the editor last returned, byte for byte, and it keeps every rule of
// the season that was last read.
claim before Snapshot.replace_if_unchanged(_, _, bytes, _) {
  last user.any_editor returned :saved(text)
    and bytes == text.bytes
    and last load_season returned season
    and parse_table(season, text).problems.is_empty()
    and keeps_rules(season, parse_table(season, text).reads)
}

claim never uses files except [files.read, user.any_editor, Snapshot.replace_if_unchanged]

// Assigns sponsor reads to podcast episodes, opens the plan in your editor, and saves it if it
// keeps every rule.
data Options {
  episodes: cli.File,   // a CSV file with the columns episode and date
  contracts: cli.File,  // a CSV file with sponsor, category, reads, per_episode and per_month
  plan: cli.File,       // where to save the plan. If it exists, it's opened as it is
}

Options is cli.Cli {
  episodes as "EPISODES", contracts as "CONTRACTS", plan as "PLAN"
}

type BadInput { message: Text }

// The plan fails the recheck.
type Refused { problems: List<Problem> }

// The editor gave no text back.
type NoEdit { message: Text }

fn parse_file<T: Owned>(path: Path, parse: fn(Str) -> T fails Problem) -> T {
  parse(io.read_text(path)) catch Problem(problem) {
    fail BadInput { message: "{path.display()}: line {problem.line}: {problem.message}" }
  }
}

fn load_season(episodes: Path, contracts: Path) -> Season {
  Season.new(parse_file(episodes, parse_episodes), parse_file(contracts, parse_contracts))
}

// A saved plan may hold hours of edits, so it's never replaced with a new draft.
fn starting_text(season: Season, plan: Path, saved: Snapshot) -> Text {
  bytes = saved.bytes else return first_draft(season)
  bytes.utf8() else fail io.error(plan, :not_utf8)
}

fn open_editor(text: Str) -> Text {
  message = match user.any_editor(text, io.temp_folder(), ".txt") {
    :saved(edited) => return edited
    :no_editor => "there's no editor to open: set VISUAL or EDITOR"
    :failed(status) => "the editor {describe(status)}"
    :draft_left(file, status) =>
      "the editor {describe(status)}, and left your text in {file.display()}"
  }

  fail NoEdit { message }
}

fn describe(status: exec.ExitStatus) -> Text {
  match status {
    :exited(code) => "exited with {code}"
    :killed(signal) => "was ended by signal {signal}"
    :not_runnable | :failed(_) => "couldn't be started"
    :timed_out | :needs_terminal | :too_large | :canceled => "was stopped"
  }
}

// Prints one line on standard error, with any control characters escaped.
fn tell(message: Str) { Log.line(system.unquoted_line(message)) }

fn run(episodes: Path, contracts: Path, plan: Path) {
  if io.is_same_file(plan, episodes) or io.is_same_file(plan, contracts) {
    fail BadInput { message: "{plan.display()} is an input, so the plan can't be saved there" }
  }

  saved = file_changes.snapshot(plan)
  text = open_editor(starting_text(load_season(episodes, contracts), plan, saved))

  // The inputs are read again, since they may have changed while the editor was open.
  season = load_season(episodes, contracts)
  problems = recheck(season, text)
  if not problems.is_empty() { fail Refused { problems } }
  saved.replace_if_unchanged(plan, text)

  reads = parse_table(season, text).reads
  Console.print("Saved {plan.display()}, with {reads.size.with_noun("read")}.")
  for shortfall in shortfalls(season, reads) { Console.print("{shortfall}.") }
}

fn main() -> u8 {
  options = cli.read<Options>("rotation") catch e { return cli.report(e) }
  run(options.episodes.path(), options.contracts.path(), options.plan.path()) catch e {
    match e {
      Refused(refused) => {
        for problem in refused.problems { tell("line {problem.line}: {problem.message}") }
        return 1
      }
      NoEdit(no_edit) => {
        tell(no_edit.message)
        return 1
      }
      BadInput(bad) => {
        tell(bad.message)
        return 2
      }
      io.Error(error) => {
        tell(error.unquoted())
        return 2
      }
    }
  }

  0
}
