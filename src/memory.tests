// A store's files in memory, for tests. It records what the writer does, so that a test can replay
// any part of that.
import ./commit
import ./page
import ./recovery
import ./retention { Limit }
import ./storage { File, Sink, Source }
import ./transaction { Change }
import ./workload

pub type Step =
  | write(File, at: Size, bytes: List<u8>)
  | truncate(File, size: Size)
  | hold(page.Version)
  | release

pub data Files {
  pages: List<u8> = [],
  journal: List<u8> = [],
  kept: List<u8> = [],
  held: page.Version? = none,
}

fn Files.named(self, file: File) -> edit List<u8> {
  match file {
    :pages => @pages
    :journal => @journal
    :kept => @kept
  }
}

pub fn Files.read(self, file: File, at: Size, size: Size) -> List<u8> {
  bytes = @named(file)
  copy bytes[min(at, bytes.size)..min(at + size, bytes.size)]
}

pub fn Files.apply(edit self, step: Step) {
  match step {
    :write(file, at, written) => {
      edit bytes = @named(file)
      bytes.grow_to(at + written.size, 0)
      bytes[at..at + written.size].copy_from(written)
    }
    :truncate(file, size) => {
      edit bytes = @named(file)
      bytes.grow_to(size, 0)
      bytes.truncate(size)
    }
    :hold(version) => @held = version
    :release => @held = none
  }
}

pub fn Files.after(self, steps: [Step]) -> Files {
  var files = copy self
  for step in steps { files.apply(step) }
  files
}

pub shared type Memory { pub files: Files = Files {}, pub steps: List<Step> = [] }

fn Memory.perform(edit self, take step: Step) {
  @files.apply(step)
  @steps.push(step)
}

pub Memory is Source {
  fn read(self, file: File, at: Size, size: Size) -> List<u8> { @files.read(file, at, size) }
  fn is_held(self, version: page.Version) -> Bool { @files.held == version }
}

pub Memory is Sink {
  // A write is recorded in two parts, so that a replay can stop with a page torn.
  fn write(edit self, file: File, at: Size, bytes: [u8]) {
    cut = min(bytes.size / 2, 12)  // In a page, that's inside the checksum.
    @perform(:write(file, at, bytes[..cut]))
    @perform(:write(file, at + cut, bytes[cut..]))
  }

  fn truncate(edit self, file: File, size: Size) { @perform(:truncate(file, size)) }
  fn sync(self, _file: File) {}
  fn hold(edit self, version: page.Version) { @perform(:hold(version)) }
  fn release(edit self, _version: page.Version) { @perform(:release) }
}

// What a series of writers did, step by step. `files` is where they've got to, and `commits` has
// the number of steps after which each commit counts.
pub type History { start: Files, pub files: Files, pub steps: List<Step>, commits: List<Size> }

pub fn History.new(start: Files) -> History {
  History { start, files: start, steps: [], commits: [] }
}

fn History.add(edit self, steps: [Step]) {
  @files = @files.after(steps)
  @steps.extend(steps)
}

fn History.steps_of(self, work: commit.Commit) -> List<Step> {
  with Source, Sink = Memory { files: @files } {
    work.perform()
    Source.steps
  }
}

pub fn History.commit(edit self, work: commit.Commit) {
  steps = @steps_of(work)
  release = steps.find(Step.release) else panic("a commit releases its version")
  @commits.push(@steps.size + release + 1)
  @add(steps)
}

// Commits these changes, of which at least one has to change something.
pub fn History.change(edit self, changes: [Change]) {
  @commit(workload.commit_of(@files, changes) else panic("it has changes"))
}

pub fn History.keep(edit self, limit: Limit) { @commit(workload.keeping(@files, limit)) }

pub fn History.shrink(edit self) {
  @commit(workload.shrinking(@files) else panic("it has free pages at its end"))
}

// The files after `History.change`, for a test that needs no steps.
pub fn Files.changed(self, changes: [Change]) -> Files {
  var history = History(self)
  history.change(changes)
  history.files
}

// The writer dies with its pages overwritten and the header torn, and the next one rolls it back.
pub fn History.die_and_recover(edit self, work: commit.Commit) {
  steps = @steps_of(work)
  hold = steps.find_where(step => step is :hold(_)) else panic("a commit holds its version")
  @add(steps[..hold + 2] + [Step.release])

  recovery = with Source, Sink = Memory { files: @files } {
    expect recovery.recover() == :rolled_back
    Source.steps
  }

  @add(recovery)
}

// How many transactions had committed after this many steps.
pub fn History.commits_at(self, position: Size) -> Size { @commits.count(at => at <= position) }

pub fn History.replay(self, position: Size, pace: [Size]) -> Replay {
  Replay { files: @start.after(@steps[..position]), steps: @steps, position, pace }
}

// Plays a history under a reader. Before each of the reader's calls, the writers take as many
// steps as the next number in `pace` says. After the last number, they stand still.
pub type Replay {
  files: Files,
  steps: List<Step>,
  pub readonly position: Size,
  pace: List<Size>,
  calls: Size = 0,
}

pub fn Replay.advance(edit self, count: Size) {
  for step in @steps[@position..].first_items(count) {
    @files.apply(step)
    @position += 1
  }
}

fn Replay.let_writers_run(edit self) {
  if @calls < @pace.size { @advance(@pace[@calls]) }
  @calls += 1
}

pub Replay is Source {
  fn read(edit self, file: File, at: Size, size: Size) -> List<u8> {
    @let_writers_run()
    @files.read(file, at, size)
  }

  fn is_held(edit self, version: page.Version) -> Bool {
    @let_writers_run()
    @files.held == version
  }
}
