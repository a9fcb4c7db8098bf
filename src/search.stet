// Finds room for reads that didn't fit, by simulated annealing. A move puts a missing read in some
// episode and evicts the reads in its way, which are then missing in their turn.
import random
import ./board { Board, slots_per_episode }

// The worth of a sponsor's last read, roughly. Its first is worth twice that, so a plan with more
// reads usually wins, but not by shutting one sponsor out.
const unit = 1_000_000

// How large a loss a move is likely to get away with, in units, at the start and at the end.
const first_temperature = 0.5
const last_temperature = 0.1

type Search {
  board: Board,
  short: List<Size>,  // the sponsors that are under their goals
  gain: Int = 0,      // the board's worth, less what it started with
  rng: random.Rng,
}

// Returns the best board that it came across, or none if that's the one it was given.
pub fn find_better(board: Board, moves: Int) -> Board? {
  if board.lineups.all(lineup => lineup.size == slots_per_episode) { return none }
  var short = List<Size>()
  for sponsor in 0..board.sponsor_count() {
    if board.placed(sponsor) < board.goal(sponsor) { short.push(sponsor) }
  }

  // The seed is fixed, so that the same inputs give the same plan.
  var search = Search { board, short, rng: random.new(1) }
  var best: Board? = none, best_gain = 0
  for move in 0..moves {
    if search.short.is_empty() { break }
    progress = F64(move) / F64(moves)
    search.try_move(first_temperature + (last_temperature - first_temperature) * progress)
    if search.gain > best_gain {
      best = search.board
      best_gain = search.gain
    }
  }

  best
}

fn Search.try_move(edit self, temperature: F64) {
  sponsor = @short[@rng.below(@short.size)]
  episode = @rng.below(@board.lineups.size)
  if not @board.is_under_caps(sponsor, episode) { return }

  gain_before = @gain
  evicted = @make_room(sponsor, episode)
  @add(sponsor, episode)
  change = F64(@gain - gain_before) / F64(unit)
  if change >= 0.0 or @rng.float() < (change / temperature).exp() { return }

  @remove(sponsor, episode)
  for (other, was_in) in evicted { @add(other, was_in) }
}

// Returns the sponsor and the episode of each read that it removed.
fn Search.make_room(edit self, sponsor: Size, episode: Size) -> List<(Size, Size)> {
  var evicted = List<(Size, Size)>()
  (first, last) = @board.neighborhood(episode)
  for near in first..=last {
    for other in @board.lineups[near] {
      if @board.compete(sponsor, other) { evicted.push((other, near)) }
    }
  }

  if @board.lineups[episode].size == slots_per_episode
      and not evicted.any(read => read.1 == episode) {
    evicted.push((@board.lineups[episode][@rng.below(slots_per_episode)], episode))
  }

  for (other, near) in evicted { @remove(other, near) }
  evicted
}

fn Search.add(edit self, sponsor: Size, episode: Size) {
  @gain += @worth_of_next(sponsor)
  @board.add(sponsor, episode)  // allow(slow-guard): it looks at nine reads at most
  if @board.placed(sponsor) == @board.goal(sponsor) {
    _ = @short.swap_remove(@short.find(sponsor) else panic("it was under its goal"))
  }
}

fn Search.remove(edit self, sponsor: Size, episode: Size) {
  if @board.placed(sponsor) == @board.goal(sponsor) { @short.push(sponsor) }
  @board.remove(sponsor, episode)
  @gain -= @worth_of_next(sponsor)
}

fn Search.worth_of_next(self, sponsor: Size) -> Int {
  2 * unit - unit * @board.placed(sponsor) / @board.goal(sponsor)
}
