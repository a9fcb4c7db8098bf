import ./fixtures { season_of }

const acme = 0
const doze = 1
const kale = 2

fn breaches(reads: [(Size, Slot, Size)]) -> List<(Size, Rule)> {
  season = season_of(
    ["2027-02-21", "2027-02-28", "2027-03-01", "2028-02-01"],
    ["Acme,beds,4,2,3", "Doze,Beds,1,1,1", "Kale,food,0,0,0"],
  )
  find_breaches(season, reads.map(((episode, slot, sponsor)) => Read { episode, slot, sponsor }))
    .map(breach => (breach.at, breach.rule))
}

test "a sponsor may reach each of its limits, in back-to-back episodes" {
  expect breaches([]) == []
  expect breaches([
    (0, :pre_roll, acme),
    (0, :mid_roll, acme),
    (1, :pre_roll, acme),
    (2, :pre_roll, acme),
  ]) == []
}

test "a slot holds one read" {
  expect breaches([(0, :pre_roll, acme), (0, :pre_roll, acme)]) == [(1, :one_read_per_slot)]
}

test "the read that goes over an episode's cap is blamed" {
  expect breaches(Slot.all.map(slot => (0, slot, acme))) == [(2, :episode_cap)]
}

test "a month's cap covers one calendar month of one year" {
  february: List<(Size, Slot, Size)> = [
    (0, :pre_roll, acme),
    (0, :mid_roll, acme),
    (1, :pre_roll, acme),
  ]
  expect breaches(february + [(1, :mid_roll, acme)]) == [(3, :month_cap)]
  expect breaches(february + [(each(2, 3), :mid_roll, acme)]) == []
}

test "a contract's total covers the whole season" {
  expect breaches([(0, :pre_roll, doze), (3, :pre_roll, doze)]) == [(1, :contract_total)]
}

test "a limit of 0 allows nothing, and one read can break several rules" {
  expect breaches([(0, :pre_roll, kale)])
    == [(0, :episode_cap), (0, :month_cap), (0, :contract_total)]
}

test "competitors need an episode between them, whichever comes first" {
  expect breaches([(1, :pre_roll, acme), (each(0, 1, 2), :mid_roll, doze)]) == [(1, :separation)]
  expect breaches([(1, :pre_roll, acme), (3, :mid_roll, doze)]) == []
}
