// These tests run the real main on a simulated machine.
import tasks
import server/scenarios {
  CommandResult, check_all_or_nothing, main_host, read_file, run_command, start_command, write_file,
}

const command = "episodes.csv contracts.csv plan.txt"
const episodes = "episode,date\n1,2027-02-15\n2,2027-02-22\n3,2027-03-01\n"
const contracts = """
  sponsor,category,reads,per_episode,per_month
  Acme,beds,1,1,1
  Doze,beds,1,1,1
  Kale,food,2,1,2
  """

const header = "|episode|date|pre-roll|mid-roll|post-roll|\n"

const good_plan =
  "\u{feff}# Mine.  \r\n{header}|3|2027-03-01|  doze |||\r\n\n|1|2027-02-15||Acme|Kale|"

const bad_plan = "{header}|1|2027-02-15|Acme|||\n|2|2027-02-22|Doze|||\n"
const clash = "line 3: Doze in the pre-roll is too close to its beds competitor Acme on line 2\n"
const question = "Reopen your text? [Y/n] "
const gave_up = "Nothing was saved. Here's the text that was last rechecked:\n"
const kept_in = "The text that was last rechecked is kept in "

// An editor that stays open for a second. The Nth time that it's opened, it copies its text to
// /tmp/shown-N, replaces it with /tmp/typed-N if there is one, and fails if /tmp/fails-N exists.
fn fake_editor(_name: Str) -> u8 {
  {
    file: Path = "{Env.get("APP_FILE") else panic("the editor is given a file")}"
    var nth = 1
    while io.exists("/tmp/shown-{nth}") { nth += 1 }
    io.save("/tmp/shown-{nth}", io.read(file))
    _ = tasks.sleep(1s)
    if io.exists("/tmp/typed-{nth}") { io.save(file, io.read("/tmp/typed-{nth}")) }
    if io.exists("/tmp/fails-{nth}") { 1 } else { 0 }
  } catch _ {
    9
  }
}

fn with_tool(typed: [Str], scene: fn()) {
  files: [(Str, [u8])] = [("episodes.csv", episodes), ("contracts.csv", contracts)]
  scenarios.run(
    main,
    autostart: false,
    settings: ["EDITOR=ed"],
    files: files,
    other_programs: fake_editor,
    () => {
      for at, text in typed { write_file("/tmp/typed-{at + 1}", text) }
      scene()
    },
  )
}

// The file that the program said it kept the text in. Part of its name is random.
fn copy_named_in(stderr: Str) -> Str {
  line =
    stderr.lines().first_where(line => line.starts_with(kept_in)) else panic("no copy was named")
  line.trim_prefix(kept_in)
}

fn kept_line(stderr: Str) -> Text { "{kept_in}{copy_named_in(stderr)}\n" }

test "a draft that's left as it is gets saved" with scenarios {
  with_tool([], () => {
    expect run_command(command) == CommandResult { stdout: "Saved plan.txt, with 4 reads.\n" }
    expect read_file("plan.txt") is some(plan) and plan == read_file("/tmp/shown-1")
  })
}

test "a plan that passes is saved byte for byte, and its shortfalls are listed" with scenarios {
  with_tool([good_plan], () => {
    expect run_command(command)
      == CommandResult { stdout: "Saved plan.txt, with 3 reads.\nKale has 1 of its 2 reads.\n" }
    expect read_file("plan.txt") == good_plan
  })
}

test "a plan that fails is reopened as it was written, until it passes" with scenarios {
  with_tool([bad_plan, bad_plan + "# again", good_plan], () => {
    result = run_command(command, input: "what?\n\n YES \n")
    expect result.exit_code == 0
    kept = kept_line(result.stderr)
    expect result.stderr == clash + kept + question + question + clash + kept + question
    expect read_file(copy_named_in(result.stderr)) is none
    expect read_file("/tmp/shown-2") == bad_plan
    expect read_file("/tmp/shown-3") == bad_plan + "# again"
    expect read_file("plan.txt") == good_plan
  })
}

test "a plan that fails and isn't reopened is printed, and never saved" with scenarios {
  with_tool([bad_plan], () => {
    (input, echo) = each(("n\n", ""), ("No\n", ""), ("", "no\n"))
    result = run_command(command, input: input)
    stderr = clash + kept_line(result.stderr) + question + echo + gave_up
    expect result == CommandResult { exit_code: 1, stdout: bad_plan, stderr }
    expect read_file(copy_named_in(stderr)) == bad_plan
    expect read_file("plan.txt") is none
  })
}

test "an edit isn't lost if the editor fails when it's reopened" with scenarios {
  with_tool([bad_plan], () => {
    write_file("/tmp/fails-2", "")
    result = run_command(command, input: "y\n")
    expect result.exit_code == 1 and result.stdout == bad_plan
  })
}

test "an edit isn't lost if the program is stopped at the question" with scenarios {
  with_tool([bad_plan, bad_plan + "# again"], () => {
    process = start_command(command)
    process.type_text("y\n")
    _ = tasks.sleep(5s)
    expect process.stderr().ends_with(question)
    process.signal(each(:int, :hup, :term, :kill))
    expect process.wait_for_exit(1m) is not none
    expect read_file(copy_named_in(process.stderr())) == bad_plan + "# again"
    expect read_file("plan.txt") is none
  })
}

test "an edit isn't lost if it can't be printed" with scenarios {
  with_tool([bad_plan], () => {
    process = start_command(command)
    process.close_output()
    process.type_text("n\n")
    expect process.wait_for_exit(1m) is not none
    expect read_file(copy_named_in(process.stderr())) == bad_plan
  })
}

test "an edit isn't lost if it can't be written" with scenarios {
  with_tool([good_plan], () => {
    result = run_command("episodes.csv contracts.csv nowhere/plan.txt", input: "n\n")
    expect result == CommandResult {
      exit_code: 1,
      stdout: good_plan,
      stderr: "nowhere/plan.txt: no such file or folder\n{kept_line(result.stderr)}{question}{gave_up}",
    }
  })
}

test "a copy that can't be kept is reported, and doesn't stop the save" with scenarios {
  with_tool([bad_plan, good_plan], () => {
    process = start_command(command)
    _ = tasks.sleep(2s)
    file = Text(copy_named_in(process.stderr()))
    main_host().edit_disk(disk => disk.denied.push(file))
    process.type_text("y\n")
    expect process.wait_for_exit(1m) == 0
    expect process.stderr().contains("{question}couldn't keep a copy of your text: {file}")
    expect read_file("plan.txt") == good_plan
  })
}

test "the exit code says whether the plan was saved, even if output is lost" with scenarios {
  (typed, exit_code) = each((good_plan, 0), (bad_plan, 1))
  with_tool([typed], () => {
    process = start_command(command)
    process.close_output()
    process.close_input()
    expect process.wait_for_exit(1m) == exit_code
    expect process.stderr().ends_with("standard output: it's closed\n")
    expect (read_file("plan.txt") == typed) == (exit_code == 0)
  })
}

test "a saved plan is opened as it is, and outlasts a bad edit" with scenarios {
  with_tool([bad_plan], () => {
    write_file("plan.txt", good_plan)
    expect run_command(command).exit_code == 1
    expect read_file("/tmp/shown-1") == good_plan
    expect read_file("plan.txt") == good_plan
  })
}

test "a saved plan is replaced by an edit that passes" with scenarios {
  with_tool([good_plan], () => {
    write_file("plan.txt", bad_plan)
    expect run_command(command).exit_code == 0
    expect read_file("/tmp/shown-1") == bad_plan
    expect read_file("plan.txt") == good_plan
  })
}

test "a row that's pasted twice isn't saved, and each of its problems is printed" with scenarios {
  pasted = header + "|1|2027-02-15|Kale|||\n".repeat(2) + "oops\n"
  with_tool([pasted], () => {
    problems = """
      line 3: Kale in the pre-roll shares the slot with Kale on line 2
      line 3: Kale in the pre-roll is over its cap of 1 read an episode
      line 4: a row starts with |, and a comment with #
      """
    result = run_command(command, input: "n\n")
    stderr = "{problems}\n{kept_line(result.stderr)}{question}{gave_up}"
    expect result == CommandResult { exit_code: 1, stdout: pasted, stderr }
    expect read_file("plan.txt") is none
  })
}

test "text that isn't UTF-8 is refused, since it couldn't be saved as written" with scenarios {
  with_tool([], () => {
    write_file("/tmp/typed-1", concat([header, "# caf", [u8(0xe9)]]))
    expect run_command(command).stderr.starts_with("line 2: this isn't valid UTF-8")
    expect read_file("plan.txt") is none
  })
}

test "a contract that changes while the editor is open is the one that counts" with scenarios {
  with_tool([good_plan], () => {
    process = start_command(command)
    _ = tasks.sleep(500ms)
    write_file("contracts.csv", contracts.replace("Kale,food", "Kale,beds"))
    process.close_input()
    expect process.wait_for_exit(1m) == 1
    expect process.stderr().starts_with("line 5: Kale in the post-roll is too close")
    expect read_file("plan.txt") is none
  })
}

test "an input that breaks while the editor is open doesn't cost the edit" with scenarios {
  with_tool([good_plan], () => {
    process = start_command(command)
    _ = tasks.sleep(500ms)
    write_file("contracts.csv", contracts.replace("Kale,food", "Kale,"))
    _ = tasks.sleep(2s)
    kept = kept_line(process.stderr())
    expect process.stderr() == "contracts.csv: line 4: the category is blank\n{kept}{question}"
    expect read_file("plan.txt") is none

    write_file("contracts.csv", contracts)
    process.type_text("y\n")
    expect process.wait_for_exit(1m) == 0
    expect read_file("plan.txt") == good_plan
  })
}

test "of two producers who edit at once, the second doesn't overwrite the first" with scenarios {
  with_tool([good_plan, header], () => {
    first = start_command(command)
    _ = tasks.sleep(500ms)
    second = start_command(command)
    expect first.wait_for_exit(1m) == 0
    expect second.wait_for_exit(1m) == 1
    kept = kept_line(second.stderr())
    expect second.stderr() == "plan.txt was changed while you were editing it\n{kept}{gave_up}"
    expect read_file(copy_named_in(kept)) == header
    expect second.stdout() == header
    expect read_file("plan.txt") == good_plan
  })
}

test "whatever fails, the plan is the old one or the new one" with scenarios {
  files: [(Str, [u8])] = [("episodes.csv", episodes), ("contracts.csv", contracts)]
  scenarios.run(
    main,
    autostart: false,
    settings: ["EDITOR=true"],
    files: files,
    other_programs: _ => 0,
    () => { check_all_or_nothing(command) },
  )
}

// Unlike `fake_editor`, this leaves no files of its own.
fn type_good_plan(_name: Str) -> u8 {
  file: Path = "{Env.get("APP_FILE") else panic("the editor is given a file")}"
  io.save(file, good_plan) catch _ { return 1 }
  0
}

test "whatever fails, a saved plan is kept or is wholly replaced" with scenarios {
  files: [(Str, [u8])] = [
    ("episodes.csv", episodes),
    ("contracts.csv", contracts),
    ("plan.txt", header),
  ]
  scenarios.run(
    main,
    autostart: false,
    settings: ["EDITOR=ed"],
    files: files,
    other_programs: type_good_plan,
    () => { check_all_or_nothing(command) },
  )
}

test "nothing is saved if the editor fails, or there is none" with scenarios {
  with_tool([], () => {
    write_file("/tmp/fails-1", "")
    expect run_command(command)
      == CommandResult { exit_code: 1, stderr: "the editor exited with 1\nNothing was saved.\n" }
    expect run_command("EDITOR= {command}") == CommandResult {
      exit_code: 1,
      stderr: "there's no editor to open: set VISUAL or EDITOR\nNothing was saved.\n",
    }

    expect read_file("plan.txt") is none
  })
}

test "an editor that fails after a change leaves the text in a file that's named" with scenarios {
  with_tool([good_plan], () => {
    write_file("/tmp/fails-1", "")
    result = run_command(command)
    expect result.exit_code == 1
    file = result.stderr.lines()[0].trim_prefix("the editor exited with 1, and left your text in ")
    expect read_file(file) == good_plan
    expect read_file("plan.txt") is none
  })
}

test "a bad input is named before the editor opens" with scenarios {
  with_tool([], () => {
    write_file("bad.csv", "episode,date\n1,soon\n")
    write_file("bad.txt", [u8(0xff)])
    (arguments, message) = each(
      ("x contracts.csv plan.txt", "x: no such file or folder"),
      ("bad.csv contracts.csv plan.txt", `bad.csv: line 2: "soon" isn't a date such as 2027-03-01`),
      ("episodes.csv contracts.csv bad.txt", "bad.txt: it isn't UTF-8 text"),
      (
        "episodes.csv contracts.csv ./contracts.csv",
        "./contracts.csv is an input, so the plan can't be saved there",
      ),
    )
    expect run_command(arguments) == CommandResult { exit_code: 2, stderr: "{message}\n" }
    expect read_file("/tmp/shown-1") is none
  })
}
