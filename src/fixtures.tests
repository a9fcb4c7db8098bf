// Seasons for the other tests.
import ./season { Season, parse_contracts, parse_episodes }

// The episodes are named 1, 2, 3 and so on. A contract is a CSV row.
pub fn season_of(dates: [Str], contracts: [Str]) -> Season {
  var episodes = "episode,date\n"
  for at, date in dates { episodes.add("{at + 1},{date}\n") }
  Season.new(
    parse_episodes(episodes),
    parse_contracts("sponsor,category,reads,per_episode,per_month\n" + contracts.join("\n")),
  )
}
