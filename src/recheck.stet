// Judges a plan's text, and says what's wrong with it in the producer's terms.
import ./rules { Breach, find_breaches, keeps_rules }
import ./season { Problem, Season }
import ./table { Table, parse_table }

// Returns all that's wrong with the text, in the order of its lines.
pub fn recheck(season: Season, text: Str) -> List<Problem> {
  claim result.is_empty()
    == (parse_table(season, text).problems.is_empty()
      and keeps_rules(season, parse_table(season, text).reads))

  plan = parse_table(season, text)
  broken = find_breaches(season, plan.reads).map(breach => explain(season, plan, breach))
  (plan.problems + broken).sorted_by(problem => problem.line)
}

fn explain(season: Season, plan: Table, breach: Breach) -> Problem {
  read = plan.reads[breach.at]
  contract = season.contracts[read.sponsor]
  reason = match breach.rule {
    :one_read_per_slot => "shares the slot with {clashing_read(season, plan, breach)}"
    :episode_cap => "is over its cap of {contract.per_episode.with_noun("read")} an episode"
    :month_cap => "is over its cap of {contract.per_month.with_noun("read")} a month, in {season.episodes[read.episode].date.year_month()}"
    :contract_total => "is over its contract of {contract.reads.with_noun("read")}"
    :separation =>
      "is too close to its {contract.category} competitor {clashing_read(season, plan, breach)}"
  }

  Problem {
    line: plan.lines[breach.at],
    message: "{contract.sponsor} in the {read.slot.title} {reason}",
  }
}

// Names the earlier read that the blamed one clashes with.
fn clashing_read(season: Season, plan: Table, breach: Breach) -> Text {
  read = plan.reads[breach.at]
  at = plan.reads[..breach.at].find_where(other => breach.rule.counts_against(season, read, other))
    else panic("a clash takes two reads")
  "{season.contracts[plan.reads[at].sponsor].sponsor} on line {plan.lines[at]}"
}
