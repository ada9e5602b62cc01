// A store's files in memory, for tests. It records what the writer does, so that a test can replay
// any part of that.
import ./page
import ./storage { File, Sink, Source }

pub type Step =
  | write(File, at: Size, bytes: List<u8>)
  | truncate(File, size: Size)
  | hold(page.Version)
  | release

pub data Files { pages: List<u8> = [], journal: List<u8> = [], held: page.Version? = none }

pub fn Files.read(self, file: File, at: Size, size: Size) -> List<u8> {
  bytes = if file == :pages { @pages } else { @journal }
  copy bytes[min(at, bytes.size)..min(at + size, bytes.size)]
}

pub fn Files.apply(edit self, step: Step) {
  match step {
    :write(file, at, written) => {
      edit bytes = if file == :pages { @pages } else { @journal }
      bytes.grow_to(at + written.size, 0)
      bytes[at..at + written.size].copy_from(written)
    }
    :truncate(file, size) => {
      edit bytes = if file == :pages { @pages } else { @journal }
      bytes.grow_to(size, 0)
      bytes.truncate(size)
    }
    :hold(version) => @held = version
    :release => @held = none
  }
}

pub fn Files.after(self, steps: [Step]) -> Files {
  var files = copy self
  for step in steps { files.apply(step) }
  files
}

pub shared type Memory { pub files: Files = Files {}, pub steps: List<Step> = [] }

fn Memory.perform(edit self, take step: Step) {
  @files.apply(step)
  @steps.push(step)
}

pub Memory is Source {
  fn read(self, file: File, at: Size, size: Size) -> List<u8> { @files.read(file, at, size) }
  fn is_held(self, version: page.Version) -> Bool { @files.held == version }
}

pub Memory is Sink {
  // A write is recorded in two parts, so that a replay can stop with a page torn.
  fn write(edit self, file: File, at: Size, bytes: [u8]) {
    cut = min(bytes.size / 2, 12)  // In a page, that's inside the checksum.
    @perform(:write(file, at, bytes[..cut]))
    @perform(:write(file, at + cut, bytes[cut..]))
  }

  fn truncate(edit self, file: File, size: Size) { @perform(:truncate(file, size)) }
  fn sync(self, _file: File) {}
  fn hold(edit self, version: page.Version) { @perform(:hold(version)) }
  fn release(edit self, _version: page.Version) { @perform(:release) }
}
