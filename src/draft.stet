// The text that the producer first sees: the filled table, and comments to edit it by.
import unicode
import ./planner { fill_season }
import ./rules { Read }
import ./season { Season }
import ./table { format_table }

const instructions = """
  # Put one sponsor in a slot, or leave it blank. A line that starts with # is a comment.
  # When you close the editor, the plan is rechecked, and saved if it keeps every rule.
  """

pub fn first_draft(season: Season) -> Text {
  reads = fill_season(season)
  var text = "{instructions}\n"
  for shortfall in shortfalls(season, reads) { text.add("# In the first draft, {shortfall}.\n") }
  text.add("\n{format_table(season, reads)}\n# The contracts when this plan was first drafted:\n")
  for line in format_contracts(season).lines() { text.add("#   {line}\n") }
  text
}

// Describes each contract that the reads don't deliver in full.
pub fn shortfalls(season: Season, reads: [Read]) -> List<Text> {
  var described = List<Text>()
  for sponsor, contract in season.contracts {
    placed = reads.count(read => read.sponsor == sponsor)
    if placed < contract.reads {
      described.push(
        "{contract.sponsor} has {placed.with_commas()} of its {contract.reads.with_noun("read")}"
      )
    }
  }

  described
}

fn format_contracts(season: Season) -> Text {
  var rows: List<List<Text>> = [["sponsor", "category", "reads", "per episode", "per month"]]
  for contract in season.contracts {
    rows.push([
      contract.sponsor,
      contract.category,
      "{contract.reads}",
      "{contract.per_episode}",
      "{contract.per_month}",
    ])
  }

  unicode.format_table(rows, [:left, :left, :right, :right, :right])
}
