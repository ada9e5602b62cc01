import random
import ./audit { Summary }
import ./cursor { Cursor }
import ./damage
import ./memory { Files, History, Memory }
import ./reader { Reader }
import ./stored
import ./workload { Model, Tree }

// What a scan and a check say. They may retry nothing.
data Answers { keys: Model, summary: Summary }

fn read_all(at: Choice? = none) -> Answers {
  summary = audit.run(0, at)
  var keys = Model(), searcher = Reader(0), cursor = Cursor([], none)
  if at is not none { searcher.stay_at(:numbered(summary.version)) }
  searcher.scan(edit cursor, (key, value) => keys[key] = value)
  Answers { keys, summary }
}

// Returns none if the commit isn't kept.
fn read_at(choice: Choice) -> Answers? {
  some(read_all(choice)) catch Unreadable(reason) {
    if reason != :not_kept { fail reason }
    none
  }
}

// The answers when the writer had just made a commit, and the versions that were then kept.
data State { answers: Answers, kept: List<page.Version> }

fn State.version(self) -> page.Version { @answers.summary.version }

fn state_of(files: Files, kept: [page.Version]) -> State {
  State { answers: with Source = Memory { files } { read_all() }, kept }
}

// Transactions, of which some set the limit and some are rolled back. It's tried with shrinks too.
fn random_history(edit rng: random.Rng, tree: Tree = :low) -> (History, List<State>) {
  shrinks = each(false, true)
  var history = History(Files { pages: stored.empty_store() }), limit = 1
  var states: List<State> = [state_of(history.files, [1])]
  for turn in 0..16 {
    (is_keep, asked) = (turn == 0 or rng.below(6) == 0, 1 + rng.below(7))
    work = if is_keep {
      workload.keeping(history.files, asked)
    } else {
      (workload.random_commit(edit rng, history.files, tree, shrinks, turn) else continue).0
    }

    if rng.below(5) == 0 {
      history.die_and_recover(work)
    } else {
      history.commit(work)
      if is_keep { limit = asked }
      kept = states[states.size - 1].kept + [work.version]
      states.push(state_of(history.files, kept.last_items(limit)))
    }
  }

  (history, states)
}

fn answers_of(states: [State], version: page.Version) -> Answers? {
  states.first_where(state => state.version() == version)?.answers
}

test "wherever a writer stops, just the kept versions can be read, each as it was" (seed: u64) {
  var rng = random.new(seed)
  (history, states) = random_history(edit rng, Tree.all[rng.below(3)])
  var replay = history.replay(0, [])
  while replay.position < history.steps.size {
    replay.advance(rng.below(history.steps.size / 4))
    now = states[history.commits_at(replay.position)]
    with Source = edit replay {
      (kept, latest) = versions()
      expect kept.oldest == now.kept[0] and latest == now.version()
      expect read_at(:latest) == now.answers
      for version in 1..=18 {
        expect read_at(:numbered(version))
          == if now.kept.has(version) { answers_of(states, version) } else { none }
      }
    }
  }
}

test "however writers race with a reader, it has one commit's answers, unless that was dropped" (
  seed: u64,
) {
  var rng = random.new(seed)
  (history, states) = random_history(edit rng, Tree.all[rng.below(3)])
  for _ in 0..20 {
    var replay = history.replay(rng.below(history.steps.size), workload.random_pace(edit rng))
    first = history.commits_at(replay.position)
    version = states[first].kept[rng.below(states[first].kept.size)]
    is_latest = rng.below(3) == 0
    found = with Source = edit replay {
      read_at(if is_latest { :latest } else { :numbered(version) })
    }

    during = states[first..history.commits_at(replay.position) + 1]
    kept_at_end = during[during.size - 1].kept
    if found is none {
      expect not kept_at_end.has(if is_latest { during[0].version() } else { version })
    } else if is_latest {
      expect during.any(state => state.answers == found)
    } else {
      expect found == answers_of(states, version)
    }
  }
}

// Flips a bit of a label or of anything, cuts the file short, or swaps in an earlier copy.
fn spoil(edit bytes: List<u8>, earlier: [u8], edit rng: random.Rng) {
  if bytes.is_empty() { return }

  match rng.below(4) {
    0 => bytes[rng.below(min(1024, bytes.size))] ^= 1
    1 => bytes[rng.below(bytes.size)] ^= 1
    2 => bytes.truncate(rng.below(bytes.size))
    else => bytes = copy earlier
  }
}

test "if what's kept is spoiled, a read is right or says so, and the latest commit is readable" (
  seed: u64,
) {
  var rng = random.new(seed)
  (history, states) = random_history(edit rng)
  now = states[states.size - 1]
  for _ in 0..10 {
    var files = copy history.files
    earlier = Files {}.after(history.steps[..rng.below(history.steps.size)])
    spoil(edit files.kept, earlier.kept, edit rng)
    with Source = Memory { files } {
      expect read_all() == now.answers and read_at(:latest) == now.answers
      for version in now.kept {
        found = read_at(:numbered(version)) catch Unreadable(reason) {
          expect reason == :spoiled(version)
          continue
        }

        expect found == answers_of(states, version)
      }
    }
  }
}

// Version 2 keeps them all, and each later one gives a key its number.
fn numbered_commits(latest: Int) -> History {
  var history = History(Files { pages: stored.empty_store() })
  history.keep(1000)
  for version in 3..=latest { history.change([:put([], "{version}".bytes)]) }

  history
}

fn value_at(version: page.Version) -> Int? {
  var searcher = Reader(0)
  searcher.stay_at(:numbered(version))
  (try searcher.get([])).to_int()
}

test "a lookup takes few reads, however often its page has been replaced" {
  with Source = Memory { files: numbered_commits(200).files } {
    for version in [3, 66, 199] {
      earlier = Source.read.calls.size
      expect value_at(version) == version
      expect Source.read.calls.size - earlier <= 20
    }
  }
}

test "a spoiled label stops only the reads that need it" {
  var files = numbered_commits(9).files
  version = each(3..9)
  files.kept[(2 * version - 4 + each(1, 2)) * 32] ^= 1
  with Source = Memory { files } {
    expect value_at(version) fails Unreadable.spoiled(version)
    for other in 3..=9 {
      if other != version { expect value_at(other) == other }
    }
  }
}

test "a damaged page stops only the reads of commits that had it" {
  var files = numbered_commits(4).files
  files.pages[page.offset(1) + 100] ^= 1
  with Source = Memory { files } {
    expect value_at(4) fails Damaged { page: 1, problem: :unsettled }
    expect value_at(3) == 3
  }
}

test "a check of one commit finds a page in use past its count" {
  var files = numbered_commits(4).files
  damage.add_stray_page(edit files)
  with Source = Memory { files } {
    expect read_at(:latest) fails Damaged { page: 0, problem: :malformed }
  }
}

test "a lock that looks like a finished commit's hold hides none of that commit" {
  history = numbered_commits(3)

  // The writer has sealed the header, and not yet the leaf.
  files = Files { pages: stored.empty_store() }.after(history.steps[..history.steps.size - 3])
  with Source = Memory { files: Files { ..files, held: 3 } } { expect value_at(3) == 3 }
}

// Its pages are torn in a new way each time that they're read.
type Churning { reads: u64 = 0 }

Churning is Source {
  fn read(edit self, _file: storage.File, _at: Size, _size: Size) -> List<u8> {
    @reads += 1
    copy @reads.le_bytes()[..]
  }

  fn is_held(self, _version: page.Version) -> Bool { false }
}

test "a reader that loses every race says that the store is busy" with Source = Churning {} {
  expect versions() fails Busy {}
  expect read_all(:latest) fails Busy {}
}

// Version 3 has a long value, 4 frees its two spill pages, and 5 cuts them off.
fn shrunk_store() -> Files {
  var history = numbered_commits(2)
  for value in ["x".repeat(9000), "4"] { history.change([:put([], value.bytes)]) }

  history.shrink()
  history.files
}

test "a commit from before a shrink still has the pages that were cut off" {
  with Source = Memory { files: shrunk_store() } {
    expect read_all(:numbered(3)).keys.values() == ["x".repeat(9000).into_bytes()]
    expect read_all(:numbered(4)).summary is Summary { pages: 4, free_pages: 2, .. }
    expect read_all(:numbered(5)).summary is Summary { pages: 2, free_pages: 0, .. }
  }
}

test "if a page that was cut off is spoiled where it's kept, it's what's kept that's blamed" {
  var files = shrunk_store()
  files.kept[files.kept.size - 1] ^= 1
  with Source = Memory { files } {
    expect read_all(:numbered(4)) fails Unreadable.spoiled(4)
    expect value_at(4) == 4
  }
}
