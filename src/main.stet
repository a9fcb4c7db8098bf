// rotation EPISODES CONTRACTS PLAN
//
// Opens a plan in the producer's editor, and saves it once it passes the recheck.
must be proved

import cli
import clock
import exec
import file_changes { Snapshot }
import io
import system
import user
import ./draft { first_draft, shortfalls }
import ./recheck { passes, recheck }
import ./season { Problem, Season, parse_contracts, parse_episodes }
import ./table { parse_table }

// What's saved is the text that the editor last returned, byte for byte, and it keeps every rule of
// the season that was last read.
claim before Snapshot.replace_if_unchanged(_, _, bytes, _) {
  last user.any_editor returned :saved(text)
    and bytes == text.bytes
    and last load_season returned season
    and passes(season, text)
}

// It's saved to PLAN, and that season was read from EPISODES and CONTRACTS after the editor closed.
claim before Snapshot.replace_if_unchanged(_, path, _, _) {
  last cli.read<Options> returned options
    and path == options.plan.path()
    and last load_season(episodes, contracts) returned _
    and episodes == options.episodes.path()
    and contracts == options.contracts.path()
    and after user.any_editor(_, _, _) returned _ { load_season called }
}

// The file that it replaces is the one that was there before the editor opened.
claim before Snapshot.replace_if_unchanged(expected, path, _, _) {
  last file_changes.snapshot(path, _) returned found
    and expected == found
    and after user.any_editor(_, _, _) returned _ { file_changes.snapshot never called }
}

claim never uses files except [
  files.read,
  user.any_editor,
  Snapshot.replace_if_unchanged,
  keep_copy,
  remove_copy,
]

// The copy of an edit has a path of its own, and is only removed once the plan has been saved.
claim before keep_copy(path, _) { last new_copy_path returned made and path == made }

claim before remove_copy(path) {
  last new_copy_path returned made and path == made and Snapshot.replace_if_unchanged returned _
}

// The editor is reopened on the last text that it returned.
claim before user.any_editor(shown, _, _) {
  after user.any_editor(_, _, _) returned :saved(text) {
    shown == text or user.any_editor returned :saved(_)
  }
}

// Assigns sponsor reads to podcast episodes, opens the plan in your editor, and saves it if it
// keeps every rule.
data Options {
  episodes: cli.File,   // a CSV file with the columns episode and date
  contracts: cli.File,  // a CSV file with sponsor, category, reads, per_episode and per_month
  plan: cli.File,       // where to save the plan. If it exists, it's opened as it is
}

Options is cli.Cli {
  episodes as "EPISODES", contracts as "CONTRACTS", plan as "PLAN"
}

type BadInput { message: Text }

// The plan fails the recheck.
type Refused { problems: List<Problem> }

// The editor gave no text back.
type NoEdit { message: Text }

// A pipe is empty the second time that it's read, or waits forever.
fn check_can_reread(path: Path) {
  if io.stat(path) is some(found) and found.kind is not :file {
    fail BadInput {
      message: "{path.display()} has to be an ordinary file, since it's read again after each edit",
    }
  }
}

fn parse_file<T: Owned>(path: Path, parse: fn(Str) -> T fails Problem) -> T {
  parse(io.read_text(path)) catch Problem(problem) {
    fail BadInput { message: "{path.display()}: line {problem.line}: {problem.message}" }
  }
}

fn load_season(episodes: Path, contracts: Path) -> Season {
  // The season is what these two files list.
  claim if succeeds {
    any io.read_text(path, _) returned text {
      path == episodes and parse_episodes(text) returns listed and result.has_episodes(listed)
    }
  }

  claim if succeeds {
    any io.read_text(path, _) returned text {
      path == contracts and parse_contracts(text) returns listed and result.contracts == listed
    }
  }

  Season.new(parse_file(episodes, parse_episodes), parse_file(contracts, parse_contracts))
}

// A saved plan may hold hours of edits, so it's never replaced with a new draft.
fn starting_text(season: Season, plan: Path, saved: Snapshot) -> Text {
  bytes = saved.bytes else return first_draft(season)
  bytes.utf8() else fail io.error(plan, :not_utf8)
}

fn open_editor(text: Str) -> Text {
  message = match user.any_editor(text, io.temp_folder(), ".txt") {
    :saved(edited) => return edited
    :no_editor => "there's no editor to open: set VISUAL or EDITOR"
    :failed(status) => "the editor {describe(status)}"
    :draft_left(file, status) =>
      "the editor {describe(status)}, and left your text in {file.display()}"
  }

  fail NoEdit { message }
}

fn describe(status: exec.ExitStatus) -> Text {
  match status {
    :exited(code) => "exited with {code}"
    :killed(signal) => "was ended by signal {signal}"
    :not_runnable | :failed(_) => "couldn't be started"
    :timed_out | :needs_terminal | :too_large | :canceled => "was stopped"
  }
}

// The editor's own file is removed as it closes, so until an edit is saved, it's kept in this one.
fn new_copy_path() -> Path {
  "{io.temp_folder()}/rotation-unsaved-{clock.random_id(1 << 48).hex(12)}.txt"
}

// Returns whether it was kept. A plan can be saved without its copy, so a failure is only told.
fn keep_copy(path: Path, text: Str) -> Bool {
  claim io.save_private(path, text.bytes) called
  claim never uses files except [io.save_private]

  io.save_private(path, text) catch e {
    tell("couldn't keep a copy of your text: {e.unquoted()}")
    return false
  }

  true
}

fn remove_copy(path: Path) {
  io.remove(path) catch e {
    tell("couldn't remove the copy of your text: {e.unquoted()}")
  }
}

// Prints one line on standard error, with any control characters escaped.
fn tell(message: Str) { Log.line(system.unquoted_line(message)) }

// The exit code says whether the plan was saved, so output that's lost is only told.
fn print(text: Str) {
  io.write_stdout(text) catch e { tell(e.unquoted()) }
}

fn tell_problems(problems: [Problem]) {
  claim every problem in problems { tell("line {problem.line}: {problem.message}") called }

  for problem in problems { tell("line {problem.line}: {problem.message}") }
}

fn save_if_valid(episodes: Path, contracts: Path, plan: Path, saved: Snapshot, text: Str) {
  // A text that passes is saved, unless an input can't be loaded or the write itself fails.
  claim load_season(episodes, contracts) called
  claim after load_season(_, _) returned season {
    if passes(season, text) {
      Snapshot.replace_if_unchanged(saved, plan, text.bytes) called
    }
  }

  claim after load_season(_, _) returned season { recheck(season, text) called }

  // The inputs are read again, since they may have changed while the editor was open.
  season = load_season(episodes, contracts)
  problems = recheck(season, text)
  if not problems.is_empty() { fail Refused { problems } }
  saved.replace_if_unchanged(plan, text)

  reads = parse_table(season, text).reads
  var summary = "Saved {plan.display()}, with {reads.size.with_noun("read")}.\n"
  for shortfall in shortfalls(season, reads) { summary.add("{shortfall}.\n") }
  print(summary)
}

// Enter means yes. With nobody to answer it's no, or a script would reopen the plan forever.
fn wants_to_reopen() -> Bool {
  loop {
    _ = Stderr.write("Reopen your text? [Y/n] ")
    reply = io.read_stdin_line(system.no_limit) catch e {
      tell(e.unquoted())
      return false
    }

    answer = reply else {
      tell("no")  // This ends the question's line.
      return false
    }

    match answer.utf8_lossy().trim().lower_ascii() {
      "" | "y" | "yes" => return true
      "n" | "no" => return false
      else => {}
    }
  }
}

// Returns whether a plan was saved.
fn edit_plan(episodes: Path, contracts: Path, plan: Path) -> Bool {
  // The editor is opened, and each text that it returns is rechecked, and saved if it passes.
  claim succeeds == (user.any_editor called)
  claim after user.any_editor(_, _, _) returned :saved(text) {
    save_if_valid(episodes, contracts, plan, _, text) called
  }

  // An edit is written to disk before anything else is done with it, so that it outlasts the
  // program, however that ends.
  claim before save_if_valid(_, _, _, _, text) {
    last starting_text returned original
      and (text == original
        or (after user.any_editor(_, _, _) returned _ { io.save_private(_, text.bytes) called }))
  }

  // A text that fails has each of its problems told, with its line, and then I'm asked.
  claim before wants_to_reopen() {
    after recheck(_, _) returned problems { problems.is_empty() or tell_problems(problems) called }
  }

  claim after recheck(_, _) returned problems { problems.is_empty() or wants_to_reopen called }
  claim after wants_to_reopen() returned true { user.any_editor called }

  // If nothing is saved, the last text is printed, unless it's what the editor was first given.
  claim if succeeds and not result {
    last starting_text returned original and after user.any_editor(_, _, _) returned :saved(text) {
      text == original or io.write_stdout(text.bytes) called or user.any_editor returned :saved(_)
    }
  }

  // Any other way to print ends the program if it fails, whatever was saved.
  claim never uses Console except [io.write_stdout]

  check_can_reread(episodes)
  check_can_reread(contracts)
  check_can_reread(plan)
  if io.is_same_file(plan, episodes) or io.is_same_file(plan, contracts) {
    fail BadInput { message: "{plan.display()} is an input, so the plan can't be saved there" }
  }

  saved = file_changes.snapshot(plan)
  original = starting_text(load_season(episodes, contracts), plan, saved)
  copy_path = new_copy_path()
  var text = copy original, is_kept = false
  loop {
    invariant after user.any_editor(_, _, _) returned :saved(edited) {
      text == edited or user.any_editor returned :saved(_)
    }

    var can_reopen = true
    {
      text = open_editor(text)
      is_kept = text != original and keep_copy(copy_path, text)
      save_if_valid(episodes, contracts, plan, saved, text)
      remove_copy(copy_path)
      return true
    } catch e {
      match e {
        Refused(refused) => tell_problems(refused.problems)
        BadInput(bad) => tell(bad.message)
        io.Error { reason: :changed, .. } => {
          tell("{plan.display()} was changed while you were editing it")
          can_reopen = false
        }
        io.Error(error) => tell(error.unquoted())
        NoEdit(no_edit) => {
          tell(no_edit.message)
          can_reopen = false
        }
      }
    }

    if is_kept {
      tell("The text that was last rechecked is kept in {copy_path.display()}")
    }

    if not can_reopen or not wants_to_reopen() { break }
  }

  // Edits that can't be saved are printed too, since their copy may have failed.
  if text == original {
    tell("Nothing was saved.")
  } else {
    tell("Nothing was saved. Here's the text that was last rechecked:")
    print(text)
  }

  false
}

fn main() -> u8 {
  // Once its arguments are read, it edits the plan, and exits with 0 just if a plan was saved.
  claim cli.read<Options> failed _ or edit_plan called
  claim cli.read<Options> failed _ or (result == 0) == (Snapshot.replace_if_unchanged returned _)

  // 2 is for a run that couldn't start.
  claim if result == 2 { user.any_editor never called }

  options = cli.read<Options>("rotation") catch e { return cli.report(e) }
  was_saved = edit_plan(
    options.episodes.path(),
    options.contracts.path(),
    options.plan.path(),
  ) catch e {
    tell(match e {
      BadInput(bad) => bad.message
      io.Error(error) => error.unquoted()
    })

    return 2
  }

  if was_saved { 0 } else { 1 }
}
