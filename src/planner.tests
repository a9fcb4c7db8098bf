import ./fixtures { Terms, Weeks, generated_season, weekly_season }

fn episodes_of(reads: [Read], sponsor: Size) -> List<Size> {
  reads.filter(read => read.sponsor == sponsor).map(read => read.episode)
}

test "a sponsor's reads are spread over the season, and rotate through the slots" {
  reads = fill_season(weekly_season(12, ["Acme,beds,3,1,4"]))
  expect reads.map(read => (read.episode, read.slot))
    == [(2, :pre_roll), (6, :mid_roll), (10, :post_roll)]
}

test "an oversold season is shared in proportion to the contracts" {
  reads = fill_season(weekly_season(12, ["A,a,36,3,99", "B,b,24,3,99", "C,c,12,3,99"]))
  expect [0, 1, 2].map(sponsor => episodes_of(reads, sponsor).size) == [18, 12, 6]
}

test "the largest numbers are only limits" {
  most = Int.max_value()
  expect fill_season(weekly_season(2, ["Acme,beds,{most},{most},{most}"])).size == 6
}

test "a plan keeps the rules, and has no room for another read" (weeks: Weeks, terms: List<Terms>) {
  season = generated_season(weeks, terms)
  reads = fill_season(season)
  expect find_breaches(season, reads).is_empty()
  for episode in 0..weeks {
    for slot in Slot.all {
      if reads.any(read => read.episode == episode and read.slot == slot) { continue }
      for sponsor in 0..terms.size {
        expect not find_breaches(season, reads + [Read { episode, slot, sponsor }]).is_empty()
      }
    }
  }
}
