// pagetree STORE COMMAND
must terminate

import cli
import io
import system
import ./audit
import ./cursor { Cursor }
import ./draft { OutOfPages }
import ./header
import ./lines { BadLine }
import ./open_files { OpenFiles }
import ./read_only
import ./reader { Reader }
import ./retention { Limit }
import ./snapshot { Choice }
import ./storage { Busy, Damaged, Source, Unreadable }
import ./tally
import ./transaction { Change }
import ./view { View }
import ./writer

// A store of keys and values that can be read with no lock while it's being written.
data Options {
  store: cli.File,  // the store's folder
  retries: Size = reader.default_retries,  // how many lost races a reader's search may retry
  at: Choice?,  // get, lookup, scan or check as of the commit with this version, or latest
  stats: Bool,  // report the pages that get, lookup or scan read, and the races that it lost
  command: Command,
}
  where at is none or command is :get(_) | :lookup | :scan(_) | :check,
    "--at is only for get, lookup, scan and check"

type Command =
  | create                                     // make an empty store, unless there is one
  | put(key: cli.AnyText, value: cli.AnyText)  // set a key's value
  | delete(key: cli.AnyText)                   // remove a key, if it's there
  | apply(Applying)                            // make the changes on standard input, all or none
  | keep(commits: Limit)                       // keep this many of the latest commits readable
  | shrink                                     // remove the free pages at the end of the store
  | recover                                    // finish or undo what a dead writer left
  | get(key: cli.AnyText)                      // print a key's value
  | lookup                                     // look up each key on standard input as it arrives
  | scan(Scanning)                             // print keys and values in order
  | check                                      // verify every page, as a reader
  | versions                                   // print which commits are kept

type BatchSize = Int where it >= 1

data Applying {
  batch: BatchSize?,  // commit after every N changes, instead of once at the end
}

data Scanning {
  from: cli.AnyText?,    // the key to start at
  before: cli.AnyText?,  // the first key to leave out
}

Options is cli.Cli {
  store as "STORE", retries as "--retries N", at as "--at V", command as "COMMAND"
}

Applying is cli.Cli { batch as "--batch N" }
Scanning is cli.Cli { from as "--from KEY", before as "--before KEY" }

data BadInput { line_number: Int, problem: BadLine }

table Outcome | exit_code: u8 {
  done        | 0
  absent      | 1
  bad_input   | 2
  busy        | 3
  damaged     | 4
  failed      | 5
  not_kept    | 6
}

fn main() -> u8 {
  claim never panics except [tally.add_one, tally.add, header.overflow_page]

  options = cli.read<Options>("pagetree") catch e { return cli.report(e) }
  var searcher = Reader(options.retries)
  outcome = run(options.store.path(), options, edit searcher) catch e {
    match e {
      BadInput(bad) => report(:bad_input, "line {bad.line_number}: {bad.problem.message}")
      Busy(busy) => report(:busy, "{busy}")
      Damaged(damage) => report(:damaged, "{damage}")
      Unreadable(reason) => report(outcome_of(reason), "{reason}")
      OutOfPages(_) => report(:failed, "the store has no page numbers left")
      io.Error(failure) => report(:failed, "{failure}")
    }
  }

  if options.stats { report_stats(searcher) }
  outcome.exit_code
}

table outcome_of(reason: Unreadable) -> Outcome {
  :not_kept   => :not_kept
  :spoiled(_) => :damaged
}

fn report(outcome: Outcome, message: LogLine) -> Outcome {
  Log.line("pagetree: {message}")
  outcome
}

fn bytes_of(argument: cli.AnyText) -> List<u8> { system.raw_name_bytes(argument.text()) }

fn run(store: Path, options: Options, edit searcher: Reader) -> Outcome {
  proved require searcher.viewpoint.view.trusted is none

  // Without --at, no version is trusted, so an unsettled page is only taken once it's found
  // committed.
  claim before View.consult_journal(view, _, _) { options.at is not none or view.trusted is none }

  match options.command {
    :create => writer.create(store)
    :put(key, value) => writer.apply(store, [:put(bytes_of(key), bytes_of(value))])
    :delete(key) => writer.apply(store, [:delete(bytes_of(key))])
    :apply(applying) => apply(store, applying.batch)
    :keep(limit) => writer.keep(store, limit)
    :shrink => shrink(store)
    :recover => recover(store)
    :get(key) => return get(store, options.at, bytes_of(key), edit searcher)
    :lookup => lookup(store, options.at, edit searcher)
    :scan(range) => scan(store, options.at, range, edit searcher)
    :check => check(store, options.at, options.retries)
    :versions => versions(store)
  }

  :done
}

// Unlike `each_line`, this leaves carriage returns and byte-order marks alone. It passes on each
// line, its number, and whether it ended with a newline.
fn each_input_line<E>(handle: fn([u8], Int, Bool) fails E) {
  var input = io.stdin(), line_number = 0, start: Size = 0

  // allow(may-not-terminate): it goes on for as long as there's input.
  while input.read_until('\n') is some(line) {
    tally.add_one(edit line_number)
    handle(line, line_number, input.position() - start > line.size)
    start = input.position()
  }
}

// A batch is read before its turn begins, so slow input holds up no other writer.
fn apply(store: Path, batch_size: BatchSize?) {
  var batch = List<Change>(), total = 0
  each_input_line((line, line_number, has_newline) => {
    if not has_newline { fail BadInput { line_number, problem: :cut_short } }
    batch.push(lines.parse_change(line) catch problem { fail BadInput { line_number, problem } })
    total = line_number
    if batch.size == batch_size { commit_batch(store, replace(edit batch, []), total) }
  })

  if not batch.is_empty() or total == 0 { commit_batch(store, batch, total) }
}

fn commit_batch(store: Path, take batch: List<Change>, total: Int) {
  claim before io.write_stdout(_) { writer.apply returned _ }

  writer.apply(store, batch)
  io.write_stdout("committed {total}\n")
}

fn shrink(store: Path) {
  removed = writer.shrink(store)
  io.with_stdout(add => add("pages removed: {removed}\n"))
}

fn recover(store: Path) {
  message = match writer.recover(store) {
    :clean => "nothing to recover"
    :rolled_back => "rolled back an unfinished transaction"
    :finished => "finished a committed transaction"
  }

  io.with_stdout(add => add("{message}\n"))
}

// Only a read of a chosen commit needs the kept pages.
fn open_to_read(store: Path, at: Choice?) -> OpenFiles {
  if at is none { read_only.open(store) } else { read_only.open_with_archive(store) }
}

// Opens the store, and puts the searcher on the chosen commit, if there is one.
fn open_to_search(store: Path, at: Choice?, edit searcher: Reader) -> OpenFiles {
  opened = open_to_read(store, at)
  if at is some(choice) {
    with Source = opened { searcher.stay_at(choice) }
  }

  opened
}

fn get(store: Path, at: Choice?, key: [u8], edit searcher: Reader) -> Outcome
    uses files.read, Stdout {
  claim never panics except [tally.add_one]

  found = with Source = open_to_search(store, at, edit searcher) { searcher.get(key) }
  value = found else return :absent
  io.with_stdout(add => add(concat([value, "\n"])))
  :done
}

fn lookup(store: Path, at: Choice?, edit searcher: Reader) uses files.read, Stdin, Stdout {
  claim never panics except [tally.add_one]

  with Source = open_to_search(store, at, edit searcher) {
    io.with_stdout(add => each_input_line((line, line_number, _) => {
      key = lines.parse_field(line) catch problem { fail BadInput { line_number, problem } }
      add(lines.record(key, searcher.get(key)))
    }))
  }
}

fn scan(store: Path, at: Choice?, range: Scanning, edit searcher: Reader) uses files.read, Stdout {
  claim never panics except [tally.add_one]

  var cursor = Cursor(range.from.map(bytes_of) else [], range.before.map(bytes_of))
  with Source = open_to_search(store, at, edit searcher) {
    io.with_stdout(add => searcher.scan(edit cursor, (key, value) => add(lines.record(key, value))))
  }
}

fn check(store: Path, at: Choice?, retries: Size) uses files.read, Stdout {
  claim never panics except [tally.add_one, tally.add]

  found = with Source = open_to_read(store, at) { audit.run(retries, at) }
  io.with_stdout(add => {
    add("version: {found.version}\n")
    add("keys: {found.keys}\n")
    add("height: {found.height}\n")
    add("pages: {found.pages}\n")
    add("free pages: {found.free_pages}\n")
  })
}

fn versions(store: Path) uses files.read, Stdout {
  claim never panics except [tally.add_one]

  (kept, latest) = with Source = read_only.open(store) { snapshot.versions() }
  io.with_stdout(add => add("oldest: {kept.oldest}\nlatest: {latest}\nkeep: {kept.limit}\n"))
}

fn report_stats(searcher: Reader) {
  counts = searcher.viewpoint.view
  Log.line("pages read: {counts.pages_read}")
  Log.line("taken from the journal: {counts.journal_images}")
  Log.line("races lost: {searcher.lost_races}")
  Log.line("levels backed up: {searcher.levels_backed_up}")
}
