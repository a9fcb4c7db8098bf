// rotation EPISODES CONTRACTS
import cli
import io
import system
import ./draft { first_draft }
import ./season { Problem, Season, parse_contracts, parse_episodes }

// Assigns sponsor reads to podcast episodes.
data Options {
  episodes: cli.File,   // a CSV file with the columns episode and date
  contracts: cli.File,  // a CSV file with sponsor, category, reads, per_episode and per_month
}

Options is cli.Cli { episodes as "EPISODES", contracts as "CONTRACTS" }

type BadInput { message: Text }

fn parse_file<T: Owned>(path: Path, parse: fn(Str) -> T fails Problem) -> T {
  text = io.read_text(path) catch e { fail BadInput { message: e.unquoted() } }
  parse(text) catch problem {
    fail BadInput { message: "{path.display()}: line {problem.line}: {problem.message}" }
  }
}

fn load_season(episodes: Path, contracts: Path) -> Season {
  Season.new(parse_file(episodes, parse_episodes), parse_file(contracts, parse_contracts))
}

// Prints one line on standard error, with any control characters escaped.
fn tell(message: Str) { Log.line(system.unquoted_line(message)) }

fn main() -> u8 {
  options = cli.read<Options>("rotation") catch e { return cli.report(e) }
  season = load_season(options.episodes.path(), options.contracts.path()) catch e {
    tell(e.message)
    return 2
  }

  Console.print(first_draft(season).trim_end())
  0
}
