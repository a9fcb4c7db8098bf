// Judges a plan's text, and says what's wrong with it in the producer's terms.
import ./rules { Breach, Read, Rule, are_in_season, breaks, find_breaches, keeps_rules }
import ./season { Problem, Season, blames }
import ./table { Table, is_unclear, lines_of_reads, parse_table, reads_shown }

// Every line can be understood, and the reads that the text shows keep every rule.
pub spec fn passes(season: Season, text: Str) -> Bool {
  keeps_rules(season, reads_shown(season, text))
    and every line: Int { not is_unclear(season, text, line) }
}

// Whether a read on this line goes over a limit, or clashes with a read before it.
spec fn breaks_rule_on(season: Season, reads: [Read], lines: [Int], line: Int) -> Bool {
  any at, read in reads {
    lines.get(at) == line and any rule: Rule { breaks(rule, season, reads[..at], read) }
  }
}

// Returns all that's wrong with the text, in the order of its lines.
pub fn recheck(season: Season, text: Str) -> List<Problem> {
  claim result.is_empty() == passes(season, text)
  claim every line: Int {
    blames(result, line)
      == (is_unclear(season, text, line)
        or breaks_rule_on(season, reads_shown(season, text), lines_of_reads(season, text), line))
  }

  claim every at in 1..result.size { result[at - 1].line <= result[at].line }

  plan = parse_table(season, text)
  prove if plan.problems.first() is some(first) { is_unclear(season, text, first.line) }
  in_line_order(plan.problems, explain_breaches(season, plan))
}

fn in_line_order(unclear: [Problem], broken: [Problem]) -> List<Problem> {
  claim result.size == unclear.size + broken.size
  claim every line: Int {
    blames(result, line) == (blames(unclear, line) or blames(broken, line))
  }

  claim every at in 1..result.size { result[at - 1].line <= result[at].line }

  (unclear + broken).sorted_by(problem => problem.line)
}

fn explain_breaches(season: Season, plan: Table) -> List<Problem> {
  proved require are_in_season(season, plan.reads), plan.lines.size == plan.reads.size
  claim result.is_empty() == keeps_rules(season, plan.reads)
  claim every line: Int {
    blames(result, line) == breaks_rule_on(season, plan.reads, plan.lines, line)
  }

  find_breaches(season, plan.reads).map(breach => explain(season, plan, breach))
}

fn explain(season: Season, plan: Table, breach: Breach) -> Problem {
  claim plan.lines.get(breach.at) == result.line

  read = plan.reads[breach.at]
  contract = season.contracts[read.sponsor]
  reason = match breach.rule {
    :one_read_per_slot => "shares the slot with {clashing_read(season, plan, breach)}"
    :episode_cap => "is over its cap of {contract.per_episode.with_noun("read")} an episode"
    :month_cap => "is over its cap of {contract.per_month.with_noun("read")} a month, in {season.episodes[read.episode].date.year_month()}"
    :contract_total => "is over its contract of {contract.reads.with_noun("read")}"
    :separation =>
      "is too close to its {contract.category} competitor {clashing_read(season, plan, breach)}"
  }

  Problem {
    line: plan.lines[breach.at],
    message: "{contract.sponsor} in the {read.slot.title} {reason}",
  }
}

// Names the earlier read that the blamed one clashes with.
fn clashing_read(season: Season, plan: Table, breach: Breach) -> Text {
  read = plan.reads[breach.at]
  at = plan.reads[..breach.at].find_where(other => breach.rule.counts_against(season, read, other))
    else panic("a clash takes two reads")
  "{season.contracts[plan.reads[at].sponsor].sponsor} on line {plan.lines[at]}"
}
