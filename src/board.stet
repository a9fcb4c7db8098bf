// A plan in the making: which sponsors each episode has, before they're given slots.
import ./rules { Slot }
import ./season { Contract, Season }

pub const slots_per_episode = Slot.all.size

type Sponsor {
  category: Size,  // the position of the first sponsor in this category
  per_episode: Int,
  per_month: Int,
  goal: Int,
  placed: Int = 0,
  by_month: List<Int>,
}

pub type Board {
  pub readonly lineups: List<List<Size>>,  // the sponsor of each read, for each episode
  months: List<Size>,                      // each episode's month, counted from the first
  sponsors: List<Sponsor>,
}

pub fn Board.new(season: Season) -> Board {
  var months = List<Size>(), month_sizes = List<Int>()
  for month in season.episodes.chunks_by(episode => episode.date.year_month()) {
    months.grow_by(month.size, month_sizes.size)
    month_sizes.push(month.size)
  }

  var categories = Map<Text, Size>(), sponsors = List<Sponsor>()
  for at, contract in season.contracts {
    sponsors.push(Sponsor {
      category: categories.get_or_insert(contract.category, at),
      per_episode: contract.per_episode,
      per_month: contract.per_month,
      goal: most_reads(contract, month_sizes),
      by_month: List.filled(month_sizes.size, 0),
    })
  }

  Board { lineups: List.filled(months.size, List<Size>()), months, sponsors }
}

fn most_reads(contract: Contract, month_sizes: [Int]) -> Int {
  per_episode = min(contract.per_episode, slots_per_episode)
  min(contract.reads, month_sizes.sum(episodes => min(contract.per_month, episodes * per_episode)))
}

pub fn Board.sponsor_count(self) -> Size { @sponsors.size }

// The reads that a sponsor would get if it had the season to itself.
pub fn Board.goal(self, sponsor: Size) -> Int { @sponsors[sponsor].goal }

pub fn Board.placed(self, sponsor: Size) -> Int { @sponsors[sponsor].placed }

pub fn Board.can_add(self, sponsor: Size, episode: Size) -> Bool {
  @lineups[episode].size < slots_per_episode
    and @is_under_caps(sponsor, episode)
    and not @has_competitor_near(sponsor, episode)
}

pub fn Board.is_under_caps(self, sponsor: Size, episode: Size) -> Bool {
  terms = @sponsors[sponsor]
  terms.placed < terms.goal
    and terms.by_month[@months[episode]] < terms.per_month
    and @lineups[episode].count(other => other == sponsor) < terms.per_episode
}

pub fn Board.compete(self, a: Size, b: Size) -> Bool {
  a != b and @sponsors[a].category == @sponsors[b].category
}

// The first and last of the episodes that a read in this one closes to its competitors.
pub fn Board.neighborhood(self, episode: Size) -> (Size, Size) {
  (max(episode - 1, 0), min(episode + 1, @lineups.size - 1))
}

fn Board.has_competitor_near(self, sponsor: Size, episode: Size) -> Bool {
  (first, last) = @neighborhood(episode)
  @lineups[first..last + 1].any(lineup => lineup.any(other => @compete(sponsor, other)))
}

pub fn Board.add(edit self, sponsor: Size, episode: Size) {
  require @can_add(sponsor, episode)

  @lineups[episode].push(sponsor)
  @sponsors[sponsor].placed += 1
  @sponsors[sponsor].by_month[@months[episode]] += 1
}

pub fn Board.remove(edit self, sponsor: Size, episode: Size) {
  at = @lineups[episode].find(sponsor) else panic("only a read that was added is removed")
  _ = @lineups[episode].remove(at)
  @sponsors[sponsor].placed -= 1
  @sponsors[sponsor].by_month[@months[episode]] -= 1
}
