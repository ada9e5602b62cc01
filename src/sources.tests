// Fakes that show a reader a store in ways that a replay of real writers can't. No writer of theirs
// is ever in the middle of a commit's hold.
import ./memory { Files }
import ./page
import ./storage { File, Source }
import ./transaction { Change }

// Files that stand still, and a list of where they were read.
pub data Watched { files: Files, offsets_read: List<Size> = [] }

pub Watched is Source {
  fn read(edit self, file: File, at: Size, size: Size) -> List<u8> {
    @offsets_read.push(at)
    @files.read(file, at, size)
  }

  fn is_held(self, _version: page.Version) -> Bool { false }
}

// Shows one store after another, and then stays on the last. Each bit of `moves`, from the lowest,
// says whether it moves on before one read. By default each store is shown for just one read.
pub data Slides { stores: Frozen<List<Files>>, moves: Int = ~1, shown: Size = 0 }

pub Slides is Source {
  fn read(edit self, file: File, at: Size, size: Size) -> List<u8> {
    if (@moves & 1) == 1 and @shown + 1 < @stores.size { @shown += 1 }
    @moves >>= 1
    @stores[@shown].read(file, at, size)
  }

  fn is_held(self, _version: page.Version) -> Bool { false }
}

// Commits the same changes before each of the first few reads, or only before those of one page.
pub data Rival {
  files: Files,
  changes: List<Change>,
  commits: Size,
  only_before: page.Number? = none,
}

pub Rival is Source {
  fn read(edit self, file: File, at: Size, size: Size) -> List<u8> {
    if @commits > 0 and (@only_before is none or @only_before.map(page.offset) == at) {
      @commits -= 1
      @files = @files.changed(@changes) catch e { panic("{e}") }
    }

    @files.read(file, at, size)
  }

  fn is_held(self, _version: page.Version) -> Bool { false }
}
