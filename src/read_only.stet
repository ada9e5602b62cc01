// A store's files as a reader has them. A store is a folder that holds `pages` and `journal`,
// and `kept-pages` once it has kept more than its latest commit.
import io
import system { Disk }
import ./page
import ./storage { File, Source }

// Two bytes can't be asked about at once, so a lock that comes and goes could be there for one
// question and gone for the next. A reader asks many times, in an order with no steady rhythm:
// about the hold's byte at each h, and the byte before it at each b.
const questions = "hbbhbhhbbhhbhbbhbhhbhbbhhbbhbhhb"

// Where to look for a file of kept pages that wasn't there at first.
pub type Fallback = nowhere | folder(io.Folder) | denied(io.Error)

pub data OpenFiles {
  pages: io.File,
  journal: io.File,
  kept: io.File? = none,
  fallback: Fallback = :nowhere,
}

pub fn open(folder: Path) -> OpenFiles uses files.read {
  OpenFiles { pages: io.open("{folder}/pages"), journal: io.open("{folder}/journal") }
}

// A `keep` may make the file of kept pages later, and by then the store may have another name.
pub fn open_with_archive(folder: Path) -> OpenFiles uses files.read {
  var opened = open(folder)
  opened.kept = some(io.open("{folder}/kept-pages")) catch io.Error { reason: :missing, .. } {
    // A folder that can't be listed only matters if that file turns out to be needed.
    opened.fallback = Fallback.folder(io.Folder.open_to_read(folder)) catch failure {
      if failure.reason is not :denied { fail failure }
      Fallback.denied(failure)
    }

    none
  }

  opened
}

pub fn OpenFiles.named(self, file: File) -> read io.File {
  match file {
    :pages => @pages
    :journal => @journal
    :kept => @kept else fail io.error("kept-pages", :missing)
  }
}

pub OpenFiles is Source {
  fn read(self, file: File, at: Size, size: Size) -> List<u8> {
    if file != :kept or @kept is not none { return read_from(@named(file), at, size) }

    match @fallback {
      :nowhere => []
      :folder(folder) => {
        made_since = folder.open("kept-pages") catch io.Error { reason: :missing, .. } { return [] }
        read_from(made_since, at, size)
      }
      :denied(failure) => fail failure
    }
  }

  // A hold is a lock on the byte whose offset is the version. The system doesn't say whose a lock
  // is, or whether it's shared. But the last version's hold is over, so a lock on the byte before
  // is another program's, and if that covers the whole file, no writer can have a lock in it.
  fn is_held(self, version: page.Version) -> Bool {
    claim if succeeds and result { OpenFiles.is_locked(_, version) returned true }
    claim if succeeds and result {
      every OpenFiles.is_locked(_, byte) returned locked { locked == (byte == version) }
    }

    claim if succeeds and not result {
      OpenFiles.is_locked(_, version) returned false
        or OpenFiles.is_locked(_, version - 1) returned true
    }

    // A lock on the whole file isn't a hold.
    claim if succeeds and result {
      any Disk.is_locked(_, at, _) returned :unlocked { at < version }
    }

    for question in questions.bytes {
      byte = if question == 'h' { version } else { version - 1 }
      if @is_locked(byte) != (byte == version) { return false }
    }

    true
  }
}

fn read_from(opened: io.File, at: Size, size: Size) -> List<u8> {
  // A large size comes from the journal, so it's checked before it's allocated.
  available = if size > page.size { min(size, max(opened.size() - at, 0)) } else { size }
  var bytes = List.filled(available, u8(0))
  match Disk.read_at(opened.handle, at, edit bytes) {
    :ok(count) => bytes.truncate(count)
    :failed(reason) => fail opened.error(reason)
  }

  bytes
}

// Asking takes no lock.
fn OpenFiles.is_locked(self, byte: Int) -> Bool {
  require 0 <= byte < 1 << 62
  claim before Disk.is_locked(_, at, count) { at == byte and count == 1 }
  claim if succeeds {
    if result { Disk.is_locked returned :locked } else { Disk.is_locked returned :unlocked }
  }

  match Disk.is_locked(@pages.handle, byte, 1) {
    :locked => true
    :unlocked => false
    :failed(reason) => fail @pages.error(reason)
  }
}
