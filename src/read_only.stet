// Opens a store as a reader does, with only the right to read.
import unix { FileInfo }
import ./home { Home }
import ./open_files { OpenFiles, to_read }

pub fn open(store: Path) -> OpenFiles uses files.read {
  OpenFiles.open(Home.find(store, path => FileInfo.open_parent(path, :read)), to_read)
}

pub fn open_with_archive(store: Path) -> OpenFiles uses files.read {
  var opened = open(store)
  opened.kept = opened.open_archive(to_read)
  opened
}
