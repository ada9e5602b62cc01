// All that the engine may do to a store's files. A reader is given only a Source.
import io
import ./page

pub type File = pages | journal | kept

pub port Source {
  // Returns fewer bytes if the file ends first. A missing file of kept pages is empty. A read
  // that races with a write may mix the two.
  read(file: File, at: Size, size: Size) -> List<u8> fails io.Error

  // Whether the writer of this version is alive, and has yet to call `Sink.release`.
  is_held(version: page.Version) -> Bool fails io.Error
}

// Whoever provides this has made sure that there's no other writer.
pub port Sink {
  write(file: File, at: Size, bytes: [u8]) keeps fails io.Error
  truncate(file: File, size: Size) keeps fails io.Error
  sync(file: File) keeps fails io.Error

  // A hold also ends when its writer dies.
  hold(version: page.Version) fails io.Error
  release(version: page.Version) fails io.Error
}

// The files hold something that no writer leaves behind, even one that crashes.
pub data Damaged { page: page.Number, problem: Problem }

pub table Problem | message: LogLine {
  unsettled       | "is torn or unsettled, and the journal doesn't explain it"
  malformed       | "doesn't hold what it should"
  misplaced       | "doesn't fit the page that points to it"
  mismatched      | "isn't the one that the journal saved"
  lost            | "is neither in the tree nor free"
}

pub Damaged is Shown {
  fn text(self) -> LogLine { "the store is damaged: page {@page} {@problem.message}" }
}

// A reader lost more races than it may retry.
pub data Busy {}

pub Busy is Shown {
  fn text(self) -> LogLine { "the store is busy" }
}

// Why a commit can't be read.
pub type Unreadable = not_kept | spoiled(page.Version)

pub Unreadable is Shown {
  fn text(self) -> LogLine {
    match self {
      :not_kept => "that commit is not kept"
      :spoiled(version) =>
        "what's kept of version {version} is spoiled or lost, and `keep 1` gets rid of that damage"
    }
  }
}

pub fn read_page(number: page.Number) -> List<u8> {
  Source.read(:pages, page.offset(number), page.size)
}

// For the writer, who finds every page settled once it has recovered the store.
pub fn read_settled(number: page.Number) -> page.Page {
  :settled(found) = page.inspect(number, read_page(number))
    else fail Damaged { page: number, problem: :unsettled }

  found
}
