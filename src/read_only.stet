// A store's files as a reader has them. A store is a folder that holds `pages` and `journal`.
import io
import system { Disk }
import ./page
import ./storage { File, Source }

pub data OpenFiles { pages: io.File, journal: io.File }

pub fn open(folder: Path) -> OpenFiles uses files.read {
  OpenFiles { pages: io.open("{folder}/pages"), journal: io.open("{folder}/journal") }
}

pub fn OpenFiles.named(self, file: File) -> read io.File {
  match file {
    :pages => @pages
    :journal => @journal
  }
}

pub OpenFiles is Source {
  fn read(self, file: File, at: Size, size: Size) -> List<u8> {
    opened = @named(file)

    // A large size comes from the journal, so it's checked before it's allocated.
    available = if size > page.size { min(size, max(opened.size() - at, 0)) } else { size }
    var bytes = List.filled(available, u8(0))
    match Disk.read_at(opened.handle, at, edit bytes) {
      :ok(count) => bytes.truncate(count)
      :failed(reason) => fail opened.error(reason)
    }

    bytes
  }

  // A hold is a lock on the byte whose offset is the version. Asking about it takes no lock.
  fn is_held(self, version: page.Version) -> Bool {
    claim before Disk.is_locked(_, at, count) { at == version and count == 1 }
    claim if succeeds {
      if result { Disk.is_locked returned :locked } else { Disk.is_locked returned :unlocked }
    }

    // A lock on the whole file isn't a hold.
    claim if succeeds and result {
      any Disk.is_locked(_, at, _) returned :unlocked { at < version }
    }

    match Disk.is_locked(@pages.handle, version, 1) {
      :locked => true
      :unlocked => false
      :failed(reason) => fail @pages.error(reason)
    }
  }
}
