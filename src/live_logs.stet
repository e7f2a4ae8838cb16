// Reads a site's logs, which a logger may be adding to, or rotating, during the run. A `FoundLog`
// says what a file held when it was listed, an `OpenLog` gives its lines, and a `LogParser` turns
// their rows into samples.
//
// The guard against rotation has three steps:
// 1. `find_logs` takes each log's checksum before any is read, and then checks the listing for new
//    names. If a sample left its log before the checksum, it's in another by the time that's read.
// 2. If it left afterward, its log no longer begins with the same bytes, and `read_all_rows` stops
//    the run.
// 3. A rotation can also cut a line in two, or take away the header that another log needs. So
//    `read_logs` only reports a bad line once it has seen that no log changed.

part of folder

fn read_logs(top: Path, edit site: Site) {
  logs = find_logs(top)
  add_samples(logs, edit site) catch BadLine(bad) {
    for log in logs { log.refuse_change() }
    fail bad
  }
}

fn add_samples(logs: [FoundLog], edit site: Site) {
  // A piece of a log may sort before the one that has its header, so the headers are read first.
  var headers = List<Header>()
  for log in logs {
    log.read_first_row(cells => {
      if header_in(cells) is some(header) { headers.push_unique(header) }
    })
  }

  for log in logs {
    var parser = LogParser(headers)
    log.read_all_rows(cells => parser.add(cells, edit site))
  }
}

// `checksum` is of the `size` bytes that the log had when the run found it.
type FoundLog { name: Text, path: Path, size: Size, checksum: u64 }

// This only keeps a run from chasing new names for ever.
const most_listings = 10

// Every file is a log, whatever its extension, since the pieces of a split one often have none.
fn find_logs(top: Path) -> List<FoundLog> {
  var logs = List<FoundLog>(), found = Set<Text>(), listings = 0
  loop {
    var folders: List<(Text, Path)> = [("", top)]
    for entry in io.walk(top, below => not is_hidden(below)) {
      if is_hidden(entry.name) { continue }

      is_new = found.add(entry.name)
      if entry.stat.kind is :folder {
        folders.push(("{entry.name}/", entry.path))
      } else if is_new {
        logs.push(FoundLog("logs/{entry.name}", entry.path))
      }
    }

    missed = first_missed(folders, found) else return logs
    listings += 1
    if listings == most_listings { fail io.error(missed, :changed) }
  }
}

// This goes by names alone, since a walk leaves out a file that's renamed as it's looked up.
fn first_missed(folders: [(Text, Path)], found: Set<Text>) -> Path? {
  for (prefix, folder) in folders {
    for name in io.list_names(folder) {
      if not is_hidden(name) and not found.has("{prefix}{name}") { return "{folder}/{name}" }
    }
  }

  none
}

fn is_hidden(path: Str) -> Bool { path.split('/').any(name => name.starts_with(".")) }

fn FoundLog.new(name: Str, path: Path) -> FoundLog {
  file = io.open(path)
  size = file.size()
  FoundLog { name, path, size, checksum: checksum_of(file, size) }
}

fn checksum_of(file: io.File, size: Size) -> u64 {
  var hash = Xxh64()
  file.read_with(max_bytes: size, chunk => hash.add(chunk))
  hash.digest()
}

// Fails unless the log still begins with the bytes that it was found with.
fn FoundLog.refuse_change(self) {
  if checksum_of(io.open(@path), @size) != @checksum { fail io.error(@path, :changed) }
}

fn FoundLog.read_first_row(self, handle: fn([Text]) fails BadRow) {
  var log = OpenLog(self)
  read_rows(@name, :log, handle, (edit lines, rows) => {
    not rows.has_rows and log.next_line(edit lines, rows)
  })
}

// Fails as `refuse_change` does, going by the very bytes that were read.
fn FoundLog.read_all_rows(self, handle: fn([Text]) fails BadRow) {
  var log = OpenLog(self)
  read_rows(@name, :log, handle, (edit lines, rows) => log.next_line(edit lines, rows))
  if log.hash.digest() != @checksum { fail io.error(@path, :changed) }
}

// An open log. It's read as far as `end`, its size on opening, and then to the end of that row, so
// that a run never chases a logger. `hash` is of its first `hashed_size` bytes.
type OpenLog {
  file: io.File,
  end: Size,
  hashed_size: Size,
  hash: Xxh64 = Xxh64(),
  at: Size = 0,
  waited: Duration = 0s,
}

// A reader can see the start of a write before its end, so an unfinished row gets this long.
const longest_wait = 1s
const wait_step = 10ms

fn OpenLog.new(log: FoundLog) -> OpenLog {
  file = io.open(log.path)
  OpenLog { end: max(file.size(), log.size), file, hashed_size: log.size }
}

fn OpenLog.next_line(edit self, edit lines: streams.LineReader, rows: Reader) -> Bool {
  if lines.at >= @end and not rows.is_mid_row() { return false }
  lines.next(() => @next_chunk()) catch streams.LineTooLong(_) { panic("lines have no limit") }
}

// Returns more of the file, or none if a row is still unfinished after the wait. A file that ends
// short of `end` has shrunk, and stops the run.
fn OpenLog.next_chunk(edit self) -> List<u8>? {
  left_to_hash = max(@hashed_size - @at, 0)
  loop {
    if @file.next_at(edit @at) is some(chunk) {
      @hash.add(chunk.first_items(left_to_hash))
      return chunk
    }

    if @at < @end { fail @file.error(:changed) }
    if not @wait_for_logger() { return none }
  }
}

// Gives the logger a moment to finish its row. Returns false once it has had long enough.
fn OpenLog.wait_for_logger(edit self) -> Bool {
  if @waited >= longest_wait or tasks.sleep(wait_step) is not :woke { return false }
  @waited += wait_step
  true
}
