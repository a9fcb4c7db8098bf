// These tests run the real main on a simulated machine.
import server/scenarios { CommandResult, run_command, write_file }

const episodes = "episode,date\n1,2027-02-15\n2,2027-02-22\n3,2027-03-01\n"
const contracts = """
  sponsor,category,reads,per_episode,per_month
  Acme,beds,1,1,1
  Doze,beds,1,1,1
  Kale,food,3,1,2
  """

fn with_tool(scene: fn()) {
  files: [(Str, [u8])] = [("episodes.csv", episodes), ("contracts.csv", contracts)]
  scenarios.run(main, autostart: false, files: files, scene)
}

test "prints a draft" with scenarios {
  with_tool(() => {
    expect run_command("episodes.csv contracts.csv").stdout.contains("| 3       | 2027-03-01 |")
  })
}

test "a bad input is named, and exits with 2" with scenarios {
  with_tool(() => {
    expect run_command("x contracts.csv")
      == CommandResult { exit_code: 2, stderr: "x: no such file or folder\n" }

    write_file("episodes.csv", "episode,date\n1,soon\n")
    expect run_command("episodes.csv contracts.csv") == CommandResult {
      exit_code: 2,
      stderr: "episodes.csv: line 2: \"soon\" isn't a date such as 2027-03-01\n",
    }
  })
}
