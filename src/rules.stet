// The rules that a plan has to keep, and the check that judges a plan by them.
import ./season { Season }

pub table Slot | title: Str {
  pre_roll     | "pre-roll"
  mid_roll     | "mid-roll"
  post_roll    | "post-roll"
}

// One sponsor read. `episode` and `sponsor` are positions in the season's lists.
pub data Read { episode: Size, slot: Slot, sponsor: Size }

pub type Rule = one_read_per_slot | episode_cap | month_cap | contract_total | separation

// The read at position `at` breaks this rule.
pub data Breach { at: Size, rule: Rule }

pub spec fn is_in_season(season: Season, read: Read) -> Bool {
  read.episode < season.episodes.size and read.sponsor < season.contracts.size
}

pub spec fn are_in_season(season: Season, reads: [Read]) -> Bool {
  every read in reads { is_in_season(season, read) }
}

spec fn reads_in_all(reads: [Read], sponsor: Int) -> Int {
  reads.count(read => read.sponsor == sponsor)
}

spec fn reads_in_episode(reads: [Read], sponsor: Int, episode: Int) -> Int {
  reads.count(read => read.sponsor == sponsor and read.episode == episode)
}

spec fn reads_in_month(season: Season, reads: [Read], sponsor: Int, year: Int, month: Int) -> Int {
  reads.count(read => read.sponsor == sponsor and airs_in(season, read, year, month))
}

spec fn airs_in(season: Season, read: Read, year: Int, month: Int) -> Bool {
  season.episodes.get(read.episode) is some(episode)
    and episode.date.year == year
    and episode.date.month == month
}

spec fn compete(season: Season, a: Read, b: Read) -> Bool {
  a.sponsor != b.sponsor
    and season.contracts.get(a.sponsor) is some(first)
    and season.contracts.get(b.sponsor) is some(second)
    and first.category == second.category
}

spec fn are_apart(a: Read, b: Read) -> Bool {
  a.episode >= b.episode + 2 or b.episode >= a.episode + 2
}

spec fn keeps_slots(reads: [Read]) -> Bool {
  every i in 0..reads.size {
    every j in 0..i {
      reads[i].episode != reads[j].episode or reads[i].slot != reads[j].slot
    }
  }
}

spec fn keeps_episode_caps(season: Season, reads: [Read]) -> Bool {
  every sponsor, contract in season.contracts {
    every episode in 0..season.episodes.size {
      reads_in_episode(reads, sponsor, episode) <= contract.per_episode
    }
  }
}

spec fn keeps_month_caps(season: Season, reads: [Read]) -> Bool {
  every sponsor, contract in season.contracts {
    every episode in season.episodes {
      reads_in_month(season, reads, sponsor, episode.date.year, episode.date.month)
        <= contract.per_month
    }
  }
}

spec fn keeps_totals(season: Season, reads: [Read]) -> Bool {
  every sponsor, contract in season.contracts { reads_in_all(reads, sponsor) <= contract.reads }
}

spec fn keeps_separation(season: Season, reads: [Read]) -> Bool {
  every a in reads {
    every b in reads {
      if compete(season, a, b) { are_apart(a, b) }
    }
  }
}

// All that SPEC.md asks of a plan.
pub spec fn keeps_rules(season: Season, reads: [Read]) -> Bool {
  keeps_slots(reads)
    and keeps_episode_caps(season, reads)
    and keeps_month_caps(season, reads)
    and keeps_totals(season, reads)
    and keeps_separation(season, reads)
}

// Whether `earlier` counts against `read` under this rule.
pub fn Rule.counts_against(self, season: Season, read: Read, earlier: Read) -> Bool {
  is_same_sponsor = earlier.sponsor == read.sponsor
  match self {
    :one_read_per_slot => earlier.episode == read.episode and earlier.slot == read.slot
    :episode_cap => is_same_sponsor and earlier.episode == read.episode
    :month_cap => is_same_sponsor
      and season.episodes[earlier.episode].date.year_month()
        == season.episodes[read.episode].date.year_month()
    :contract_total => is_same_sponsor
    :separation => not is_same_sponsor
      and -1 <= earlier.episode - read.episode <= 1
      and season.contracts[earlier.sponsor].category == season.contracts[read.sponsor].category
  }
}

// A read breaks this rule once so many earlier ones count against it.
fn Rule.limit(self, season: Season, read: Read) -> Int {
  contract = season.contracts[read.sponsor]
  match self {
    :one_read_per_slot | :separation => 1
    :episode_cap => contract.per_episode
    :month_cap => contract.per_month
    :contract_total => contract.reads
  }
}

// Whether `read` breaks this rule, coming after the `earlier` reads.
pub spec fn breaks(rule: Rule, season: Season, earlier: [Read], read: Read) -> Bool {
  contract = season.contracts.get(read.sponsor) else return false
  episode = season.episodes.get(read.episode) else return false
  match rule {
    :one_read_per_slot => any other in earlier {
      other.episode == read.episode and other.slot == read.slot
    }
    :episode_cap => reads_in_episode(earlier, read.sponsor, read.episode) >= contract.per_episode
    :month_cap => reads_in_month(
      season, earlier, read.sponsor, episode.date.year, episode.date.month,
    ) >= contract.per_month
    :contract_total => reads_in_all(earlier, read.sponsor) >= contract.reads
    :separation => any other in earlier {
      compete(season, read, other) and not are_apart(read, other)
    }
  }
}

fn Rule.is_broken_by(self, season: Season, earlier: [Read], read: Read) -> Bool {
  proved require is_in_season(season, read), are_in_season(season, earlier)
  claim result == breaks(self, season, earlier, read)

  earlier.count(other => @counts_against(season, read, other)) >= @limit(season, read)
}

// Blames each read that goes over a limit, or clashes with a read before it.
pub fn find_breaches(season: Season, reads: [Read]) -> List<Breach> {
  proved require are_in_season(season, reads)
  claim result.is_empty() == keeps_rules(season, reads)
  claim every breach in result {
    breach.at < reads.size and breaks(breach.rule, season, reads[..breach.at], reads[breach.at])
  }

  claim every at in 0..reads.size {
    every rule: Rule {
      if breaks(rule, season, reads[..at], reads[at]) { result.has(Breach { at, rule }) }
    }
  }

  var breaches = List<Breach>()
  for at, read in reads {
    invariant breaches.is_empty() == keeps_rules(season, reads[..at])

    // No breach so far was missed. Without this, the proof takes the longer search.
    invariant every done in 0..at {
      every rule: Rule {
        if breaks(rule, season, reads[..done], reads[done]) {
          breaches.has(Breach { at: done, rule })
        }
      }
    }

    proof one_more_read(season, reads[..at], read)
    for rule in broken_rules(season, reads[..at], read) { breaches.push(Breach { at, rule }) }
  }

  breaches
}

fn broken_rules(season: Season, earlier: [Read], read: Read) -> List<Rule> {
  proved require is_in_season(season, read), are_in_season(season, earlier)
  claim every rule: Rule { result.has(rule) == breaks(rule, season, earlier, read) }

  Rule.all.filter(rule => rule.is_broken_by(season, earlier, read))
}

// Judging the reads one at a time comes to the same as judging the whole plan.
proof fn one_more_read(season: Season, earlier: [Read], read: Read) {
  require is_in_season(season, read), are_in_season(season, earlier)
  claim keeps_slots(earlier + [read])
    == (keeps_slots(earlier) and not breaks(:one_read_per_slot, season, earlier, read))
  claim keeps_episode_caps(season, earlier + [read])
    == (keeps_episode_caps(season, earlier) and not breaks(:episode_cap, season, earlier, read))
  claim keeps_month_caps(season, earlier + [read])
    == (keeps_month_caps(season, earlier) and not breaks(:month_cap, season, earlier, read))
  claim keeps_totals(season, earlier + [read])
    == (keeps_totals(season, earlier) and not breaks(:contract_total, season, earlier, read))
  claim keeps_separation(season, earlier + [read])
    == (keeps_separation(season, earlier) and not breaks(:separation, season, earlier, read))
}
