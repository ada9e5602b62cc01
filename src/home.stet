// A store's folder, held open. It holds `pages` and `journal`, and `kept-pages` once the store has
// kept more than its latest commit. They're opened from here, and not by their paths, which may
// lead to another store at any moment.
import file_details
import io
import system { At, Disk }
import unix { FileInfo }
import ./storage { File }

// One name in the folder. An `io.Folder` wouldn't do, since it needs the right to list the folder.
type Entry { folder: system.OpenFile, path: Path }

pub type Home { pages: Entry, journal: Entry, kept: Entry }

pub fn Home.find(store: Path, open_parent: fn(Path) -> FileInfo.open_parent) -> Home {
  home = Home {
    pages: Entry.find("{store}/pages", open_parent),
    journal: Entry.find("{store}/journal", open_parent),
    kept: Entry.find("{store}/kept-pages", open_parent),
  }

  if not home.is_folder(home.journal.folder) or not home.is_folder(home.kept.folder) {
    fail io.error(store, :changed)
  }

  home
}

fn Entry.find(path: Path, open_parent: fn(Path) -> FileInfo.open_parent) -> Entry {
  match take open_parent(path) {
    :ok(folder) => Entry { folder, path }
    :failed(reason) => fail io.error(path, reason)
  }
}

pub fn Home.is_folder(self, folder: any file_details.Opened) -> Bool {
  file_details.metadata_of(folder).is_same_file(file_details.metadata_of(@pages.folder))
}

fn Home.entry(self, file: File) -> read Entry {
  match file {
    :pages => @pages
    :journal => @journal
    :kept => @kept
  }
}

fn Entry.at(self) -> At { :in_parent(@folder.id(), @path) }

fn Entry.stat(self, at: At, follow: Bool = false) -> unix.Metadata {
  match FileInfo.stat(at, follow) {
    :ok(found) => found
    :failed(reason) => fail io.error(@path, reason)
  }
}

// A link can only be followed by its path, so pass the result to `confirm`.
pub fn Home.open(self, file: File, open: fn(At) -> Disk.open) -> io.File {
  entry = @entry(file)
  is_link = entry.stat(entry.at()).kind == :link
  match take open(if is_link { :path(entry.path) } else { entry.at() }) {
    :ok(handle) => io.File.of(handle, "{entry.path}")
    :failed(reason) => fail io.error(entry.path, reason)
  }
}

// Fails unless the folder still has this file under that name.
pub fn Home.confirm(self, file: File, opened: io.File) {
  entry = @entry(file)
  var found = entry.stat(entry.at())
  if found.kind == :link and entry.stat(:path(entry.path)).is_same_file(found) {
    found = entry.stat(:path(entry.path), follow: true)
  }

  if not found.is_same_file(file_details.metadata_of(opened)) { fail opened.error(:changed) }
}
