// Races readers with writers whose writes land a few bytes at a time, and who do all that they can
// to look as if they weren't there.
import random
import ./audit
import ./memory { Files, History, Step }
import ./page
import ./reader { Reader }
import ./snapshot
import ./storage { File, Source }
import ./stored
import ./workload

// Inside and between the fields of a page's frame, and in its payload.
const cuts: List<Size> = [1, 4, 8, 9, 16, 17, 24, 40, 100, 1000]

// The files at one moment, and the version and value that the latest commit had then.
data State { files: Files, version: page.Version, value: List<u8> }

fn pieces_of(file: File, at: Size, bytes: [u8], is_backward: Bool) -> List<Step> {
  ends = [0] + cuts.filter(cut => cut < bytes.size) + [bytes.size]
  pieces = List.filled_by(ends.size - 1, index => {
    Step.write(file, at + ends[index], bytes[ends[index]..ends[index + 1]])
  })

  if is_backward { pieces.reversed() } else { pieces }
}

// Writers put the key k. The values recur, and so do the writes of those that are rolled back.
fn states_of_writers(is_backward: Bool) -> List<State> {
  var history = History(Files { pages: stored.empty_store() })
  history.keep(20)
  var commits = List<(page.Version, List<u8>)>(), start = 0
  for turn in "aabab---a--bba".bytes {
    value = List.filled(2000, if turn == '-' { 'x' } else { turn })
    work = workload.commit_of(history.files, [:put("k".bytes, value)]) else panic("it's a change")
    if turn == '-' { history.die_and_recover(work) } else { history.commit(work) }
    if turn != '-' { commits.push((work.version, value)) }
    if start == 0 { start = history.steps.size }
  }

  var files = Files { pages: stored.empty_store() }.after(history.steps[..start])
  var states = List<State>(), position = start
  while position < history.steps.size {
    // A history has each write in two parts, unless its writer died between them.
    (count, pieces) = match history.steps[position..] {
      [:write(file, at, head), :write(_, _, tail), ..] =>
        (2, pieces_of(file, at, head + tail, is_backward and file == :pages))
      else => (1, copy history.steps[position..position + 1])
    }

    position += count
    (version, value) = commits[history.commits_at(position) - 2]
    for piece in pieces {
      files.apply(piece)
      states.push(State { files, version, value })
    }
  }

  states
}

// Mostly, the writers go on until the journal is idle when it's read, and until a page that's read
// again looks as it did the last time.
type Mimic {
  states: Frozen<List<State>>,
  now: Size,
  rng: random.Rng,
  seen: Map<Size, List<u8>> = Map(),
}

Mimic is Source {
  fn read(edit self, file: File, at: Size, size: Size) -> List<u8> {
    later = @states[min(@now + @rng.below(2), @states.size - 1)..]
    found = match (file, @rng.below(6)) {
      (_, 0) => 0
      (:journal, _) => later.find_where(state => state.files.journal.size <= 40)
      (:pages, _) if @seen.get(at) is some(bytes) =>
        later.find_where(state => state.files.pages[at..].starts_with(bytes))
      else => none
    }

    if found is some(index) { @now = @states.size - later.size + index }
    bytes = @states[@now].files.read(file, at, size)
    if file == :pages and not bytes.is_empty() { @seen[at] = bytes }
    bytes
  }

  fn is_held(self, version: page.Version) -> Bool { @states[@now].files.held == version }
}

type Command = get | get_latest | versions | check | check_latest

// The value or the version that it finds.
fn Command.run(self) -> (List<u8>?, page.Version?) {
  var searcher = Reader()
  if self == :get_latest { searcher.stay_at(:latest) }
  match self {
    :get | :get_latest => (searcher.get("k"), none)
    :versions => (none, snapshot.versions().1)
    :check => (none, audit.run(100).version)
    :check_latest => (none, audit.run(100, :latest).version)
  }
}

test "wherever writes are torn, and however often, a sound store gives a right answer" {
  states = Frozen.of(states_of_writers(is_backward: each(false, true)))
  for start in 0..states.size {
    for command in Command.all {
      for seed in 0..3 {
        var mimic = Mimic { states, now: start, rng: random.new(u64(start * 3 + seed)) }
        (value, version) = with Source = edit mimic { command.run() }
        expect states[start..=mimic.now].any(
          state => state.value == value or state.version == version
        )
      }
    }
  }
}
