// Reads a ledger's file a piece at a time, on all cores, so that its text is never all in memory.
import cores
import io
import ./ledger { Ledger, Piece }

// Returns none if the file isn't an ordinary one, can't be read, changes meanwhile, or may have a
// mistake. Reading it whole then gives the ledger or the reason.
pub fn read_ledger(path: Path, piece_size: Size = 1 << 16) -> Ledger? {
  claim if result is some(book) { book.has_no_repeats() }

  read_pieces(path, piece_size) catch _ { none }
}

type Refused {}

fn read_pieces(path: Path, piece_size: Size) -> Ledger? {
  claim if succeeds and result is some(book) { book.has_no_repeats() }

  // A pipe mustn't even be opened, since that could lose what's written to it.
  before = try io.stat(path)
  if before.kind != :file { return none }

  var source = Source { file: io.open(path), piece_size }
  first = try (try source.next()).into_text()
  columns = try ledger.columns_of(first)
  var whole = try ledger.scan(first, columns, is_first: true)
  if not source.has_ended {
    (whole, source) = cores.fold_stream(
      source,
      Source.next,
      :in_order,
      whole,
      bytes => ledger.scan(bytes.utf8() else fail Refused {}, columns, is_first: false)
        else fail Refused {},
      (edit so_far, take piece) => so_far.append(piece) catch _ { fail Refused {} },
    )
  }

  if source.file.stat() == before { whole.into_ledger() } else { none }
}

type Source { file: io.File, piece_size: Size, at: Int = 0, has_ended: Bool = false }

// Returns the next whole rows.
fn Source.next(edit self) -> List<u8>? {
  var size = @piece_size
  while not @has_ended {
    var bytes = List.filled(size, u8(0))
    count = @file.read_at(@at, edit bytes)
    @has_ended = count < size
    if (if @has_ended { count } else { last_row_end(bytes) }) is some(end) {
      bytes.truncate(end)
      @at += end
      return bytes
    }

    size *= 2
  }

  none
}

// A line break ends a row unless an odd number of quotes come before it.
fn last_row_end(bytes: [u8]) -> Int? {
  var quotes = count_quotes(bytes)
  for at, byte in reverse bytes {
    if byte == '\n' and quotes % 2 == 0 { return at + 1 }
    quotes -= Int(byte == '"')
  }

  none
}

simd fn count_quotes(bytes: [u8]) -> Int { bytes.count(byte => byte == '"') }
