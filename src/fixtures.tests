// Seasons for the other tests.
import time
import ./season { Season, parse_contracts, parse_episodes }

// The episodes are named 1, 2, 3 and so on. A contract is a CSV row.
pub fn season_of(dates: [Str], contracts: [Str]) -> Season {
  var episodes = "episode,date\n"
  for at, date in dates { episodes.add("{at + 1},{date}\n") }
  Season.new(
    parse_episodes(episodes),
    parse_contracts("sponsor,category,reads,per_episode,per_month\n" + contracts.join("\n")),
  )
}

// One episode a week, from Monday, January 4, 2027.
pub fn weekly_season(weeks: Size, contracts: [Str]) -> Season {
  first = time.Date.of(2027, 1, 4) else panic("that's a date")
  dates = List.filled_by(weeks, week => "{first.plus_days(7 * week) else panic("that's a date")}")
  season_of(dates.map(date => date[..]), contracts)
}

// Terms for a generated contract, from so few values that sponsors often compete and reach caps.
pub data Terms { category: Category, reads: Reads, per_episode: Cap, per_month: Cap }
pub type Category = beds | food | law
pub type Reads = Int where 0 <= it <= 9
pub type Cap = Int where 0 <= it <= 4
pub type Weeks = Size where it <= 10

// The sponsors are named S0, S1, S2 and so on.
pub fn contract_rows(terms: [Terms]) -> List<Text> {
  var rows = List<Text>()
  for at, its in terms {
    rows.push("S{at},{its.category.name},{its.reads},{its.per_episode},{its.per_month}")
  }

  rows
}

pub fn generated_season(weeks: Weeks, terms: [Terms]) -> Season {
  weekly_season(weeks, contract_rows(terms).map(row => row[..]))
}
