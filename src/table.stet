// The plan as text: a table with a row for each episode and a column for each slot.
part meaning

import unicode
import ./rules { Read, Slot, are_in_season }
import ./season { Problem, Season, blames, name_key }

// What a text says. `lines` has the line of each read, and `problems` what couldn't be understood.
pub data Table { reads: List<Read> = [], lines: List<Int> = [], problems: List<Problem> = [] }

// A line of the text that starts with a bar. Lines are counted from 1.
data Row { line: Int, cells: List<Text> }

fn headings() -> List<Text> {
  var cells: List<Text> = ["episode", "date"]
  for slot in Slot.all { cells.push(slot.title) }
  cells
}

// Writes the table that `parse_table` reads, with its columns lined up.
pub fn format_table(season: Season, reads: [Read]) -> Text {
  var rows: List<List<Text>> = [headings()]
  for episode in season.episodes {
    rows.push([escape(episode.name), "{episode.date}", "", "", ""])
  }

  for read in reads {
    rows[1 + read.episode][2 + Int(read.slot)] = escape(season.contracts[read.sponsor].sponsor)
  }

  var widths = List.filled(rows[0].size, 0)
  for row in rows {
    for column, cell in row {
      widths[column] = max(widths[column], unicode.display_width(cell))
    }
  }

  var text = ""
  for row in rows {
    for column, cell in row { text.add("| {unicode.pad_end(cell, widths[column])} ") }
    text.add("|\n")
  }

  text
}

fn escape(name: Str) -> Text { name.replace("|", "\\|") }

// Carries on after a problem, so that one recheck reports them all.
pub fn parse_table(season: Season, text: Str) -> Table {
  claim are_in_season(season, result.reads)
  claim result.reads == reads_shown(season, text)
  claim result.lines == lines_of_reads(season, text) and result.lines.size == result.reads.size
  claim every line: Int {
    blames(result.problems, line) == is_unclear(season, text, line)
  }

  episodes = season.episodes.map(episode => name_key(episode.name))
  sponsors = season.contracts.map(contract => name_key(contract.sponsor))
  var problems = List<Problem>(), reads = List<Read>(), lines = List<Int>()
  rows = parse_rows(text, edit problems)
  for at, row in rows {
    invariant reads == rows[..at].flat_map(done => reads_in_row(season, done))
    invariant lines == rows[..at].flat_map(done => lines_in_row(season, done))
    invariant every line: Int {
      blames(problems, line)
        == (is_misplaced(text, line)
          or any done in rows[..at] { done.line == line and not is_clear_row(season, done) })
    }

    found = parse_row(season, episodes, sponsors, row, edit problems)
    lines += found.map(_ => row.line)
    reads += found
  }

  Table { reads, lines, problems }
}

// `episodes` and `sponsors` are the keys of the season's names.
fn parse_row(
  season: Season,
  episodes: [Text],
  sponsors: [Text],
  row: Row,
  edit problems: List<Problem>,
) -> List<Read> {
  proved require episodes == episode_keys(season), sponsors == sponsor_keys(season)
  claim are_in_season(season, result)
  claim result == reads_in_row(season, row)
  claim every number: Int {
    blames(problems, number)
      == (blames(old problems, number) or (number == row.line and not is_clear_row(season, row)))
  }

  line = row.line
  [name, date, pre, mid, post] = row.cells else {
    problems.push(Problem { line, message: "a row has 5 cells, but this has {row.cells.size}" })
    return []
  }

  episode = episodes.find(name_key(name)) else {
    problems.push(Problem { line, message: "\"{name}\" isn't in the episode list" })
    return []
  }

  // Months go by the episode list, so a plan mustn't show any other date.
  listed = "{season.episodes[episode].date}"
  if date != listed {
    problems.push(Problem {
      line,
      message: "the episode list dates \"{name}\" {listed}, not \"{date}\"",
    })
  }

  parse_cell(sponsors, line, episode, :pre_roll, pre, edit problems)
    + parse_cell(sponsors, line, episode, :mid_roll, mid, edit problems)
    + parse_cell(sponsors, line, episode, :post_roll, post, edit problems)
}

fn parse_cell(
  keys: [Text],
  line: Int,
  episode: Size,
  slot: Slot,
  cell: Str,
  edit problems: List<Problem>,
) -> List<Read> {
  claim result == reads_in_cell(keys, episode, slot, cell)
  claim every read in result { read.episode == episode and read.sponsor < keys.size }
  claim every number: Int {
    blames(problems, number)
      == (blames(old problems, number) or (number == line and not is_known_cell(cell, keys)))
  }

  named = sponsors_in(cell, keys) else {
    problems.push(Problem { line, message: "\"{cell}\" has no contract" })
    return []
  }

  named.map(sponsor => Read { episode, slot, sponsor })
}

// A cell such as "Acme, Doze" is two reads in one slot, unless that's one sponsor's name.
fn sponsors_in(cell: Str, keys: [Text]) -> List<Size>? {
  claim (result is not none) == is_known_cell(cell, keys)
  claim if result is some(sponsors) { sponsors == sponsors_shown(cell, keys) }
  claim if result is some(sponsors) {
    every sponsor in sponsors { sponsor < keys.size }
  }

  var sponsors = List<Size>()
  if cell.is_empty() { return sponsors }
  if keys.find(name_key(cell)) is some(sponsor) { return [sponsor] }
  names = cell.split(',').list()
  for at, name in names {
    invariant every done in names[..at] { keys.has(name_key(done)) }
    invariant sponsors == names[..at].map(done => keys.find(name_key(done)) else 0)

    sponsors.push(try keys.find(name_key(name)))
  }

  sponsors
}

// Returns the line and the cells of each row under the header.
fn parse_rows(text: Str, edit problems: List<Problem>) -> List<Row> {
  claim result == body_rows(text)
  claim every line: Int {
    blames(problems, line) == (blames(old problems, line) or is_misplaced(text, line))
  }

  var rows = List<Row>()
  for index, written in text.lines() {
    invariant rows == rows_in(text.lines()[..index])
    invariant every number: Int {
      blames(problems, number)
        == (blames(old problems, number) or (number <= index and is_stray(text.lines(), number)))
    }

    line = index + 1
    content = unicode.trim(written)
    if flaw_in(written) is some(message) {
      problems.push(Problem { line, message })
    } else if content.strip_prefix("|") is some(row) {
      rows.push(Row { line, cells: split_cells(row) })
    } else if not content.is_empty() and not content.starts_with("#") {
      problems.push(Problem { line, message: "a row starts with |, and a comment with #" })
    }
  }

  if rows.first() is some(first) and is_header(first.cells) { return rows.split_off(1) }

  // Without the header, there's no telling which column is which.
  problems.push(Problem {
    line: rows.first()?.line else 1,
    message: "the table has to start with | {headings().join(" | ")} |",
  })

  []
}

fn is_header(cells: [Text]) -> Bool { cells.map(name_key) == headings() }

fn flaw_in(line: Str) -> Str? {
  // U+FFFD stands for bytes that were replaced on their way from the editor, so the text could no
  // longer be saved as it was written.
  if line.contains("\u{fffd}") { return "this isn't valid UTF-8, or has a damaged character" }

  // Some editors break a line at a lone CR, and would show a row where the recheck saw a comment.
  if line.char_list().any(c => c != '\t' and c.is_unsafe_to_print()) {
    return "this has a control character"
  }

  none
}

// Splits what follows a row's first bar. The last bar is optional.
fn split_cells(row: Str) -> List<Text> {
  claim result == cells_of(split_at_bars(row))

  var pieces = split_at_bars(row)
  if pieces.last() is some(last) and last.is_empty() { _ = pieces.pop() }
  pieces.map(piece => Text(unicode.trim(piece)))
}

// `\|` is a bar in a name.
fn split_at_bars(row: Str) -> List<Text> {
  // Putting the bars back gives the row, so nothing in it is lost or moved.
  claim with_bars(result) == row.bytes + ['|']
  claim every at in 0..result.size - 1 { not result[at].ends_with("\\") }

  var pieces = List<Text>(), piece = ""
  for c in row.chars {
    invariant with_bars(pieces) + escaped(piece) + _rest.bytes == row.bytes
    invariant every done in pieces { not done.ends_with("\\") }

    if c != '|' {
      piece.push_char(c)
    } else if piece.ends_with("\\") {
      piece.truncate(piece.size - 1)
      piece.push('|')
    } else {
      pieces.push(piece)
      piece = ""
    }
  }

  pieces.push(piece)
  pieces
}
