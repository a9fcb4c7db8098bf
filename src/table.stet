// The plan as text: a table with a row for each episode and a column for each slot.
import unicode
import ./rules { Read, Slot, are_in_season }
import ./season { Problem, Season, name_key }

// What a text says. `lines` has the line of each read, and `problems` what couldn't be understood.
pub data Table { reads: List<Read> = [], lines: List<Int> = [], problems: List<Problem> = [] }

fn headings() -> List<Text> {
  var cells: List<Text> = ["episode", "date"]
  for slot in Slot.all { cells.push(slot.title) }
  cells
}

// Writes the table that `parse_table` reads, with its columns lined up.
pub fn format_table(season: Season, reads: [Read]) -> Text {
  var rows: List<List<Text>> = [headings()]
  for episode in season.episodes {
    rows.push([escape(episode.name), "{episode.date}", "", "", ""])
  }

  for read in reads {
    rows[1 + read.episode][2 + Int(read.slot)] = escape(season.contracts[read.sponsor].sponsor)
  }

  var widths = List.filled(rows[0].size, 0)
  for row in rows {
    for column, cell in row {
      widths[column] = max(widths[column], unicode.display_width(cell))
    }
  }

  var text = ""
  for row in rows {
    for column, cell in row { text.add("| {unicode.pad_end(cell, widths[column])} ") }
    text.add("|\n")
  }

  text
}

fn escape(name: Str) -> Text { name.replace("|", "\\|") }

// Carries on after a problem, so that one recheck reports them all.
pub fn parse_table(season: Season, text: Str) -> Table {
  claim are_in_season(season, result.reads)

  episodes = season.episodes.map(episode => name_key(episode.name))
  sponsors = season.contracts.map(contract => name_key(contract.sponsor))
  var problems = List<Problem>(), reads = List<Read>(), lines = List<Int>()
  for (line, cells) in parse_rows(text, edit problems) {
    [name, date, pre, mid, post] = cells else {
      problems.push(Problem { line, message: "a row has 5 cells, but this has {cells.size}" })
      continue
    }

    episode = episodes.find(name_key(name)) else {
      problems.push(Problem { line, message: "\"{name}\" isn't in the episode list" })
      continue
    }

    // Months go by the episode list, so a plan mustn't show any other date.
    listed = "{season.episodes[episode].date}"
    if date != listed {
      problems.push(Problem {
        line,
        message: "the episode list dates \"{name}\" {listed}, not \"{date}\"",
      })
    }

    for (slot, cell) in [(Slot.pre_roll, pre), (Slot.mid_roll, mid), (Slot.post_roll, post)] {
      named = sponsors_in(cell, sponsors) else {
        problems.push(Problem { line, message: "\"{cell}\" has no contract" })
        continue
      }

      for sponsor in named {
        reads.push(Read { episode, slot, sponsor })
        lines.push(line)
      }
    }
  }

  Table { reads, lines, problems }
}

// A cell such as "Acme, Doze" is two reads in one slot, unless that's one sponsor's name.
fn sponsors_in(cell: Str, keys: [Text]) -> List<Size>? {
  claim if result is some(sponsors) {
    every sponsor in sponsors { sponsor < keys.size }
  }

  var sponsors = List<Size>()
  if cell.is_empty() { return sponsors }
  if keys.find(name_key(cell)) is some(sponsor) { return [sponsor] }
  for name in cell.split(',') { sponsors.push(try keys.find(name_key(name))) }
  sponsors
}

// Returns the line and the cells of each row under the header.
fn parse_rows(text: Str, edit problems: List<Problem>) -> List<(Int, List<Text>)> {
  var rows = List<(Int, List<Text>)>()
  for index, written in text.lines() {
    line = index + 1
    content = unicode.trim(written)
    if flaw_in(written) is some(message) {
      problems.push(Problem { line, message })
    } else if content.strip_prefix("|") is some(row) {
      rows.push((line, split_cells(row)))
    } else if not content.is_empty() and not content.starts_with("#") {
      problems.push(Problem { line, message: "a row starts with |, and a comment with #" })
    }
  }

  if rows.first() is some((_, cells)) and cells.map(name_key) == headings() {
    return rows.split_off(1)
  }

  // Without the header, there's no telling which column is which.
  problems.push(Problem {
    line: rows.first()?.0 else 1,
    message: "the table has to start with | {headings().join(" | ")} |",
  })

  []
}

fn flaw_in(line: Str) -> Str? {
  // U+FFFD stands for bytes that were replaced on their way from the editor, so the text could no
  // longer be saved as it was written.
  if line.contains("\u{fffd}") { return "this isn't valid UTF-8, or has a damaged character" }

  // Some editors break a line at a lone CR, and would show a row where the recheck saw a comment.
  if line.char_list().any(c => c != '\t' and c.is_unsafe_to_print()) {
    return "this has a control character"
  }

  none
}

// Splits what follows a row's first bar. The last bar is optional, and `\|` is a bar in a name.
fn split_cells(row: Str) -> List<Text> {
  var cells = List<Text>(), cell = ""
  for c in row.chars {
    if c != '|' {
      cell.push_char(c)
    } else if cell.ends_with("\\") {
      cell.truncate(cell.size - 1)
      cell.push('|')
    } else {
      cells.push(unicode.trim(cell))
      cell.clear()
    }
  }

  if not cell.is_empty() { cells.push(unicode.trim(cell)) }
  cells
}
