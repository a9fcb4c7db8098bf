import random
import ./fixtures { Terms, Weeks, generated_season, weekly_season }

fn episodes_of(reads: [Read], sponsor: Size) -> List<Size> {
  reads.filter(read => read.sponsor == sponsor).map(read => read.episode)
}

test "a sponsor's reads are spread over the season, and rotate through the slots" {
  reads = fill_season(weekly_season(12, ["Acme,beds,3,1,4"]))
  expect reads.map(read => (read.episode, read.slot))
    == [(2, :pre_roll), (6, :mid_roll), (10, :post_roll)]
}

test "an oversold season is shared in proportion to the contracts" {
  reads = fill_season(weekly_season(12, ["A,a,36,3,99", "B,b,24,3,99", "C,c,12,3,99"]))
  expect [0, 1, 2].map(sponsor => episodes_of(reads, sponsor).size) == [18, 12, 6]
}

test "a competitor isn't shut out for the sake of one more read" {
  reads = fill_season(weekly_season(11, ["Acme,beds,11,1,9", "Doze,beds,11,1,9"]))
  expect [0, 1].map(sponsor => episodes_of(reads, sponsor).size) == [5, 5]
}

test "competitors that only fit in two runs are found their runs" {
  season = weekly_season(11, ["Acme,beds,5,1,9", "Doze,beds,5,1,9"])
  expect fill_season(season, effort: 0).size < 10
  expect fill_season(season).size == 10
}

test "a sponsor with room to spare is still spread out after a search" {
  reads = fill_season(weekly_season(12, ["Acme,beds,9,1,9", "Kale,food,3,1,9", "Doze,beds,9,1,9"]))
  expect episodes_of(reads, 1) == [2, 6, 10]
}

// Fills a year at random, and writes contracts for exactly the reads that it got.
fn sold_out_year(seed: u64) -> Season {
  names = List.filled_by(12, sponsor => "S{sponsor},c{sponsor % 4}")
  open = weekly_season(52, names.map(name => "{name},999,1,3").map(row => row[..]))
  var rng = random.new(seed), reads = List<Read>()
  for episode in 0..52 {
    for slot in Slot.all {
      for _ in 0..5 {
        read = Read { episode, slot, sponsor: rng.below(12) }
        if find_breaches(open, reads + [read]).is_empty() {
          reads.push(read)
          break
        }
      }
    }
  }

  rows = List.filled_by(12, at => "{names[at]},{episodes_of(reads, at).size},1,3")
  weekly_season(52, rows.map(row => row[..]))
}

test "a year that's nearly sold out gets every read" {
  season = sold_out_year(u64(each(1..=5)))
  expect fill_season(season).size == season.contracts.sum(contract => contract.reads)
}

test "the largest numbers are only limits" {
  most = Int.max_value()
  expect fill_season(weekly_season(2, ["Acme,beds,{most},{most},{most}"])).size == 6
}

test "a plan keeps the rules, and has no room for another read" (weeks: Weeks, terms: List<Terms>) {
  season = generated_season(weeks, terms)
  reads = fill_season(season, effort: 200)
  expect find_breaches(season, reads).is_empty()
  for episode in 0..weeks {
    for slot in Slot.all {
      if reads.any(read => read.episode == episode and read.slot == slot) { continue }
      for sponsor in 0..terms.size {
        expect not find_breaches(season, reads + [Read { episode, slot, sponsor }]).is_empty()
      }
    }
  }
}
