// pagetree STORE COMMAND
import cli
import io
import system
import ./draft { OutOfPages }
import ./read_only
import ./reader { Busy, Reader }
import ./storage { Damaged, Source }
import ./writer

// A store of keys and values that can be read with no lock while it's being written.
data Options {
  store: cli.File,  // the store's folder
  command: Command,
}

type Command =
  | create                                     // make an empty store, unless there is one
  | put(key: cli.AnyText, value: cli.AnyText)  // set a key's value
  | delete(key: cli.AnyText)                   // remove a key, if it's there
  | recover                                    // finish or undo what a dead writer left
  | get(key: cli.AnyText, Reading)             // print a key's value

data Reading {
  retries: Size = reader.default_retries,  // how many lost races a search may retry
  stats: Bool,                             // report the pages read and races lost
}

Options is cli.Cli { store as "STORE", command as "COMMAND" }
Reading is cli.Cli { retries as "--retries N" }

table Outcome | exit_code: u8 {
  done        | 0
  absent      | 1
  busy        | 3
  damaged     | 4
  failed      | 5
}

fn main() -> u8 {
  options = cli.read<Options>("pagetree") catch e { return cli.report(e) }
  outcome = run(options.store.path(), options.command) catch e {
    match e {
      Busy(busy) => report(:busy, "{busy}")
      Damaged(damage) => report(:damaged, "{damage}")
      OutOfPages(_) => report(:failed, "the store has no page numbers left")
      io.Error(failure) => report(:failed, "{failure}")
    }
  }

  outcome.exit_code
}

fn report(outcome: Outcome, message: LogLine) -> Outcome {
  Log.line("pagetree: {message}")
  outcome
}

fn bytes_of(argument: cli.AnyText) -> List<u8> { system.raw_name_bytes(argument.text()) }

fn run(store: Path, command: Command) -> Outcome {
  match command {
    :create => writer.create(store)
    :put(key, value) => writer.apply(store, [:put(bytes_of(key), bytes_of(value))])
    :delete(key) => writer.apply(store, [:delete(bytes_of(key))])
    :recover => Console.print(match writer.recover(store) {
      :clean => "nothing to recover"
      :rolled_back => "rolled back an unfinished transaction"
      :finished => "finished a committed transaction"
    })
    :get(key, reading) => return get(store, bytes_of(key), reading)
  }

  :done
}

fn get(store: Path, key: [u8], reading: Reading) -> Outcome uses files.read, Stdout, Log {
  var searcher = Reader(reading.retries)
  found = with Source = read_only.open(store) { searcher.get(key) }
  if reading.stats { report_stats(searcher) }

  value = found else return :absent
  io.with_stdout(add => add(concat([value, "\n"])))
  :done
}

fn report_stats(searcher: Reader) {
  Log.line("pages read: {searcher.view.pages_read}")
  Log.line("taken from the journal: {searcher.view.journal_images}")
  Log.line("races lost: {searcher.lost_races}")
  Log.line("levels backed up: {searcher.levels_backed_up}")
}
