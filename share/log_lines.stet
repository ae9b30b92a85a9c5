// Cuts a log's file into lines, and each line into cells. No line affects how another is read, so
// a quote never reaches past its own. log_file.stet says what becomes of each.
import csv

// An `unclosed` line ends inside a quote, and has the cells that it would if that were closed. An
// `unreadable` one has no cells, since its quotes make no sense or it has too many.
pub type Line = whole | unclosed | unreadable

// The file as text, with every line ending in LF.
pub fn decode(file: [u8]) -> Text {
  // The columns that we read are ASCII, so the others may be in any encoding that extends it. Files
  // that have been joined may each begin with a byte-order mark.
  text = file.utf8_lossy().replace("\u{feff}", "")

  // A CR LF then leaves an empty line, which is skipped like any other.
  text.replace("\r", "\n")
}

pub type Lines { remaining: ByteParts, reader: csv.LineReader }

// `text` is from `decode`.
pub fn Lines.new(text: Str, max_file_bytes: Size) -> Lines {
  options = csv.Options {
    // A position's seconds are often written with a quote, as in 50°45'30"N.
    leniency: csv.Leniency { quotes: :allow_stray, trim_around_quotes: true },

    // Repairing its quotes can make a line five times as long.
    max_row_bytes: 5 * max_file_bytes,

    // No spreadsheet has more. Without this, a file of commas would fill the memory with cells.
    max_cells: 16_384,
  }

  Lines { remaining: text.bytes.split('\n'), reader: csv.line_reader_with(options) }
}

// Moves on to the next line that isn't empty, or returns none at the end of the file.
pub fn Lines.next(edit self) -> Line? {
  var line = try @remaining.next()
  while line.is_empty() { line = try @remaining.next() }

  if @reader.add_line(line) is :row { return :whole }

  // The reader would take the next line into the open quote, so it's given a closing one instead.
  if @reader.is_mid_row() and @reader.add_line("\"") is :row { return :unclosed }
  _ = @reader.end()
  :unreadable
}

// The cells of the line that `next` moved to, unless that was unreadable.
pub fn Lines.cells(self) -> [Text] { @reader.row }
