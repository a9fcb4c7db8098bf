// What a plan's text means. `parse_table` is proved to follow this definition, which never runs.
// It shares `name_key`, `flaw_in` and `is_header` with the parser, and those are only tested. It
// also shares `split_cells`, which has its own claims.
part of table

// Every read that the text shows, from top to bottom and left to right, repeats included.
pub spec fn reads_shown(season: Season, text: Str) -> List<Read> {
  opaque
  body_rows(text).flat_map(row => reads_in_row(season, row))
}

// The line that each of those reads is on.
pub spec fn lines_of_reads(season: Season, text: Str) -> List<Int> {
  opaque
  body_rows(text).flat_map(row => lines_in_row(season, row))
}

// Whether this line can't be understood. A missing header is blamed on the first row, or on line 1.
pub spec fn is_unclear(season: Season, text: Str, line: Int) -> Bool {
  opaque
  is_misplaced(text, line)
    or any row in body_rows(text) { row.line == line and not is_clear_row(season, row) }
}

spec fn is_misplaced(text: Str, line: Int) -> Bool {
  is_stray(text.lines(), line)
    or (not has_header(text) and line == (rows_in(text.lines()).first()?.line else 1))
}

// Whether this line is anything but a row, a comment or a blank.
spec fn is_stray(lines: [Str], line: Int) -> Bool {
  written = lines.get(line - 1) else return false
  content = unicode.trim(written)
  flaw_in(written) is not none
    or not (content.is_empty() or content.starts_with("|") or content.starts_with("#"))
}

spec fn is_clear_row(season: Season, row: Row) -> Bool {
  opaque
  [name, date, pre, mid, post] = row.cells else return false
  episode = episode_keys(season).find(name_key(name)) else return false
  date == "{season.episodes[episode].date}"
    and is_known_cell(pre, sponsor_keys(season))
    and is_known_cell(mid, sponsor_keys(season))
    and is_known_cell(post, sponsor_keys(season))
}

spec fn rows_in(lines: [Str]) -> List<Row> {
  last = lines.last() else return []
  above = rows_in(lines[..lines.size - 1])
  if flaw_in(last) is none and unicode.trim(last).strip_prefix("|") is some(row) {
    above + [Row { line: lines.size, cells: split_cells(row) }]
  } else {
    above
  }
}

spec fn has_header(text: Str) -> Bool {
  rows_in(text.lines()).first() is some(row) and is_header(row.cells)
}

spec fn body_rows(text: Str) -> List<Row> {
  if has_header(text) { rows_in(text.lines())[1..] } else { [] }
}

spec fn episode_keys(season: Season) -> List<Text> {
  season.episodes.map(episode => name_key(episode.name))
}

spec fn sponsor_keys(season: Season) -> List<Text> {
  season.contracts.map(contract => name_key(contract.sponsor))
}

spec fn reads_in_row(season: Season, row: Row) -> List<Read> {
  opaque
  [name, _, pre, mid, post] = row.cells else return []
  episode = episode_keys(season).find(name_key(name)) else return []
  reads_in_cell(sponsor_keys(season), episode, :pre_roll, pre)
    + reads_in_cell(sponsor_keys(season), episode, :mid_roll, mid)
    + reads_in_cell(sponsor_keys(season), episode, :post_roll, post)
}

spec fn lines_in_row(season: Season, row: Row) -> List<Int> {
  reads_in_row(season, row).map(_ => row.line)
}

spec fn reads_in_cell(keys: [Text], episode: Size, slot: Slot, cell: Str) -> List<Read> {
  require keys.size <= 1 << 48  // No list in a running program is longer.

  if not is_known_cell(cell, keys) { return [] }
  sponsors_shown(cell, keys).map(sponsor => Read { episode, slot, sponsor })
}

spec fn names_in(cell: Str, keys: [Text]) -> List<Str> {
  if cell.is_empty() {
    []
  } else if keys.has(name_key(cell)) {
    [cell]
  } else {
    cell.split(',').list()
  }
}

spec fn is_known_cell(cell: Str, keys: [Text]) -> Bool {
  every name in names_in(cell, keys) { keys.has(name_key(name)) }
}

// One sponsor for each name in a known cell.
spec fn sponsors_shown(cell: Str, keys: [Text]) -> List<Size> {
  require keys.size <= 1 << 48

  names_in(cell, keys).map(name => keys.find(name_key(name)) else 0)
}

// Nothing after a row's last bar means no cell there.
spec fn cells_of(pieces: [Text]) -> List<Str> {
  cells = if pieces.last() == "" { pieces[..pieces.size - 1] } else { pieces }
  cells.map(cell => unicode.trim(cell))
}

// Writes the pieces out again, with a bar after each.
spec fn with_bars(pieces: [Text]) -> [u8] { pieces.flat_map(piece => escaped(piece) + ['|']) }

spec fn escaped(piece: [u8]) -> [u8] {
  piece.flat_map(byte => if byte == '|' { ['\\', '|'] } else { [byte] })
}
