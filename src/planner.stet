// Fills a season's slots. The planner only proposes a plan, and src/rules.stet judges it.
import ./board { Board }
import ./rules { Read, Slot, are_in_season, find_breaches, keeps_rules }
import ./search { find_better }
import ./season { Season }

// `effort` is how many moves to try for each episode, if dealing leaves reads over.
pub fn fill_season(season: Season, effort: Size = 40_000) -> List<Read> {
  claim are_in_season(season, result) and keeps_rules(season, result)

  var board = Board.new(season)
  deal(edit board)
  if find_better(board, effort * season.episodes.size) is some(better) {
    board = better
    for sponsor in 0..board.sponsor_count() { spread_out(edit board, sponsor) }
    deal(edit board)
  }

  reads = assign_slots(board)
  is_valid = reads.all(
    read => read.episode < season.episodes.size and read.sponsor < season.contracts.size
  ) and find_breaches(season, reads).is_empty()
  if not is_valid { panic("the planner broke a rule") }
  reads
}

// Adds reads until no more fit. They're dealt in the order they'd ideally air, so that when room
// runs out, each sponsor has had about the same share of its reads.
fn deal(edit board: Board) {
  var turns = List<(F64, Size)>()
  for sponsor in 0..board.sponsor_count() {
    for time in ideal_times(board, sponsor, board.goal(sponsor) - board.placed(sponsor)) {
      turns.push((time, sponsor))
    }
  }

  turns.sort_by(turn => turn.0)
  var has_room = List.filled(board.sponsor_count(), true)
  for (time, sponsor) in turns {
    if has_room[sponsor] { has_room[sponsor] = add_near(edit board, sponsor, time) }
  }
}

// The search leaves reads wherever they fit, so this takes a sponsor's out and spaces them again.
fn spread_out(edit board: Board, sponsor: Size) {
  count = board.placed(sponsor)
  for episode in 0..board.lineups.size {
    while board.lineups[episode].has(sponsor) { board.remove(sponsor, episode) }
  }

  // Its caps nest (episode, month, season), so no choice of episode costs it a later read.
  for time in ideal_times(board, sponsor, count) {
    if not add_near(edit board, sponsor, time) { panic("the reads that came out fit back in") }
  }
}

// Spaces a sponsor's reads evenly between 0 and 1, the season's start and end. Each sponsor is
// offset a little from the last, so that equal contracts don't all want the same episodes.
fn ideal_times(board: Board, sponsor: Size, count: Int) -> List<F64> {
  offset = (F64(sponsor) + 0.5) / F64(board.sponsor_count())
  List.filled_by(count, nth => (F64(nth) + offset) / F64(count))
}

// Adds a read in the nearest episode that allows it, or returns false if none does.
fn add_near(edit board: Board, sponsor: Size, time: F64) -> Bool {
  episodes = board.lineups.size
  ideal = (time * F64(episodes)).to_int(0, episodes) else panic("a time is between 0 and 1")
  for distance in 0..=episodes {
    for episode in [ideal + distance, ideal - distance] {
      if 0 <= episode < episodes and board.can_add(sponsor, episode) {
        board.add(sponsor, episode)
        return true
      }
    }
  }

  false
}

const slot_orders: [[Slot; 3]; 6] = [
  [:pre_roll, :mid_roll, :post_roll],
  [:mid_roll, :pre_roll, :post_roll],
  [:pre_roll, :post_roll, :mid_roll],
  [:mid_roll, :post_roll, :pre_roll],
  [:post_roll, :pre_roll, :mid_roll],
  [:post_roll, :mid_roll, :pre_roll],
]

// Rotates sponsors through the slots, by giving an episode's reads those they've had least.
fn assign_slots(board: Board) -> List<Read> {
  var reads = List<Read>(), times_had = List.filled(board.sponsor_count(), [0; 3])
  for episode, lineup in board.lineups {
    order = slot_orders.min_by(slots => {
      var repeats = 0
      for at, sponsor in lineup { repeats += times_had[sponsor][Int(slots[at])] }
      repeats
    }) else panic("there are six orders")

    for at, sponsor in lineup {
      reads.push(Read { episode, slot: order[at], sponsor })
      times_had[sponsor][Int(order[at])] += 1
    }
  }

  reads
}
