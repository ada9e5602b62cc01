// A store's open files, and the Source that reads them. read_only.stet opens them for a reader.
// writer.stet opens them for a writer, and adds the Sink.
import io
import system { At, Disk }
import ./home { Home }
import ./page
import ./storage { File, Source }

// Two bytes can't be asked about at once, so a lock that comes and goes could be there for one
// question and gone for the next. A reader asks many times, in an order with no steady rhythm:
// about the hold's byte at each h, and the byte before it at each b.
const questions = "hbbhbhhbbhhbhbbhbhhbhbbhhbbhbhhb"

pub data OpenFiles { home: Home, pages: io.File, journal: io.File, kept: io.File? = none }

pub fn to_read(at: At) -> Disk.open { Disk.open(at, :read, :default) }

pub fn OpenFiles.open(take home: Home, how: fn(At) -> Disk.open) -> OpenFiles {
  (pages, journal) = (home.open(:pages, how), home.open(:journal, how))
  opened = OpenFiles { home, pages, journal }
  opened.confirm()
  opened
}

// Returns none if the store has no file of kept pages.
pub fn OpenFiles.open_archive(self, how: fn(At) -> Disk.open) -> io.File? {
  kept = some(@home.open(:kept, how)) catch io.Error { reason: :missing, .. } { none }
  if kept is some(opened) { @home.confirm(:kept, opened) }
  @confirm()
  kept
}

// Another store's files may have been moved into the folder, in place of these.
fn OpenFiles.confirm(self) {
  @home.confirm(:pages, @pages)
  @home.confirm(:journal, @journal)
}

pub fn OpenFiles.named(self, file: File) -> read io.File {
  match file {
    :pages => @pages
    :journal => @journal
    :kept => @kept else fail io.Error { path: "kept-pages", reason: :missing }
  }
}

pub OpenFiles is Source {
  fn read(self, file: File, at: Size, size: Size) -> List<u8> {
    if file != :kept or @kept is not none { return read_from(@named(file), at, size) }

    // A `keep` may have made it since the others were opened.
    made_since = @open_archive(to_read) else return []
    read_from(made_since, at, size)
  }

  // A hold is a lock on the byte whose offset is the version. The system doesn't say whose a lock
  // is, or whether it's shared. But the last version's hold is over, so a lock on the byte before
  // is another program's, and if that covers the whole file, no writer can have a lock in it.
  fn is_held(self, version: page.Version) -> Bool {
    claim if succeeds and result { OpenFiles.is_locked(_, version) returned true }
    claim if succeeds and result {
      every OpenFiles.is_locked(_, byte) returned locked { locked == (byte == version) }
    }

    claim if succeeds and not result {
      OpenFiles.is_locked(_, version) returned false
        or OpenFiles.is_locked(_, version - 1) returned true
    }

    // A lock on the whole file isn't a hold.
    claim if succeeds and result {
      any Disk.is_locked(_, at, _) returned :unlocked { at < version }
    }

    for question in questions.bytes {
      byte = if question == 'h' { version } else { version - 1 }
      if @is_locked(byte) != (byte == version) { return false }
    }

    true
  }
}

fn read_from(opened: io.File, at: Size, size: Size) -> List<u8> {
  // A large size comes from the journal, so it's checked before it's allocated.
  available = if size > page.size { min(size, max(opened.size() - at, 0)) } else { size }
  var bytes = List.filled(available, u8(0))
  match Disk.read_at(opened.handle, at, edit bytes) {
    :ok(count) => bytes.truncate(count)
    :failed(reason) => fail opened.error(reason)
  }

  bytes
}

// Asking takes no lock.
fn OpenFiles.is_locked(self, byte: Int) -> Bool {
  require 0 <= byte < 1 << 62
  claim before Disk.is_locked(_, at, count) { at == byte and count == 1 }
  claim if succeeds {
    if result { Disk.is_locked returned :locked } else { Disk.is_locked returned :unlocked }
  }

  match Disk.is_locked(@pages.handle, byte, 1) {
    :locked => true
    :unlocked => false
    :failed(reason) => fail @pages.error(reason)
  }
}
