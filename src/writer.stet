// Changes a store's files. Writers take turns, one transaction at a time.
import file_details
import io
import system { At, Disk }
import tasks
import unix { FileControl, FileInfo, Process }
import ./archive
import ./commit { Commit }
import ./draft { Draft }
import ./header
import ./home { Home }
import ./journal
import ./open_files { OpenFiles }
import ./page
import ./read_only
import ./recovery
import ./retention { Limit }
import ./shrink_plan
import ./storage { File, Sink, Source }
import ./stored
import ./transaction { Change }
import ./view { View }

// A turn is an flock on the pages, and a lock on this byte of them, which is no version's. They're
// on the same open file as a hold, so a writer that fails or dies can't keep its hold into the next
// one's turn.
const turn_byte = 0

// The turn ends when this is dropped. `folder` is none if it can't be listed, which only matters if
// its names have to be changed or synced.
type Turn { store: Path, folder: io.Folder?, files: OpenFiles }

// Makes an empty store, unless the folder has one.
pub fn create(store: Path) {
  claim never panics

  // It replaces no file, and writes into none.
  claim never uses files except [
    files.read,
    io.Folder.open_or_create,
    io.Folder.lock,
    io.Folder.save_new,
    io.Folder.sync,
    io.sync_parent,
  ]

  // A new journal mustn't hide that a store has lost its own.
  claim before io.Folder.exists(_, _) { io.Folder.lock returned _ }
  claim before io.Folder.save_new(_, _, _, _, _) { io.Folder.exists returned false }

  folder = io.Folder.open_or_create(store)
  _lock = folder.lock()
  if folder.exists("pages") {
    opened = read_only.open(store)
    if not opened.home.is_folder(folder) { fail io.error(store, :changed) }

    // This fails unless they're a store's. Only a store has a writer to lose a race with.
    var view = View()
    with Source = opened { _ = view.read(header.number) }
  } else {
    create_journal(folder)
    folder.save_new("pages", stored.empty_store())
  }

  sync_names(store, folder)
}

// A create that was cut short may have left the journal already.
fn create_journal(folder: io.Folder) {
  empty = journal.idle_bytes(1)
  if folder.stat("journal")?.size == empty.size and folder.read("journal") == empty {
    folder.sync()
  } else {
    folder.save_new("journal", empty)
  }
}

// Makes all of the changes, durably. If it fails, it has made all or none.
pub fn apply(store: Path, take changes: List<Change>) {
  claim before transaction.prepare(_) { recovery.recover returned _ }

  turn = Turn.wait_for(store)
  with Source = turn.files, Sink = turn {
    turn.get_ready()
    if transaction.prepare(changes) is some(work) { work.perform() }
  }
}

// Commits a transaction after which the store keeps this many commits.
pub fn keep(store: Path, limit: Limit) {
  claim before Draft.begin() { recovery.recover returned _ }

  // No commit depends on a file whose name a power cut could undo.
  claim before Commit.perform(_) { limit == 1 or io.Folder.sync returned _ }

  var turn = Turn.wait_for(store)
  work = with Source = turn.files, Sink = turn {
    turn.get_ready()
    Draft.begin().finish_keeping(limit)
  }

  if limit > 1 {
    if turn.files.kept is none { turn.create_archive() }
    turn.open_folder().sync()
  }

  with Source = turn.files, Sink = turn {
    work.perform()
    turn.trim_archive()
  }
}

// Removes the free pages at the end of the store, durably, and returns how many there were.
pub fn shrink(store: Path) -> Size {
  claim before shrink_plan.prepare() { recovery.recover returned _ }
  claim if succeeds and result > 0 {
    last Commit.perform(work) returned _ and result == work.old_page_count - work.header.page_count
  }

  claim if succeeds and result == 0 { Commit.perform never called }

  turn = Turn.wait_for(store)
  with Source = turn.files, Sink = turn {
    turn.get_ready()
    if shrink_plan.prepare() is some(work) {
      work.perform()
      return work.removed_count()
    }

    // A crash whose journal was then lost can leave pages that no commit added.
    page_count = header.decode(storage.read_settled(header.number)).page_count
    if turn.files.pages.size() > page.offset(page_count) { commit.cut_to(page_count) }
    0
  }
}

pub fn recover(store: Path) -> recovery.Recovery {
  claim never panics

  turn = Turn.wait_for(store)
  with Source = turn.files, Sink = turn {
    outcome = recovery.recover()
    turn.trim_archive()
    outcome
  }
}

fn Turn.get_ready(self) {
  _ = recovery.recover()
  @trim_archive()

  // Whoever created the store may have died before its names were durable.
  if storage.read_settled(header.number).version == 1 { sync_names(@store, @open_folder()) }
}

fn Turn.open_folder(self) -> read io.Folder { @folder else fail io.error(@store, :denied) }

// It gets its name only once it has the pages' permissions, so that no crash shuts a reader out.
fn Turn.create_archive(edit self) {
  (folder, unnamed) = (@open_folder(), "kept-pages.new")
  pages_name = if folder.stat("pages")?.kind == :link {
    file_details.resolve_inside_text(@store, "pages", :follow)
  } else {
    "pages"
  }

  folder.remove(unnamed)
  folder.stage(pages_name, [], at: unnamed)
  folder.rename_new(unnamed, "kept-pages")
  @files.kept = @files.open_archive(to_write)
}

// Cuts off what no commit needs, which is all of it after `keep 1`. Every turn does this, since a
// writer may have died first, and space whose first sync failed stays lost until it's cut off. The
// file stays, because a reader may have it open for commits that are to come.
fn Turn.trim_archive(self) {
  claim before Sink.truncate(file, size) {
    file == :kept
      and last header.retention_of returned kept
      and size == archive.file_size(kept.ring)
  }

  opened = @files.kept else return
  found = opened.size()
  if found == 0 { return }

  needed = archive.file_size(header.retention_of(storage.read_settled(header.number)).ring)
  if found > needed {
    Sink.truncate(:kept, needed)
    Sink.sync(:kept)
  }
}

fn sync_names(store: Path, folder: io.Folder) {
  folder.sync()
  io.sync_parent(store)
}

fn to_write(at: At) -> Disk.open { Disk.open(at, :write, :default) }

fn Turn.wait_for(store: Path) -> Turn {
  files = OpenFiles.open(Home.find(store, path => FileInfo.open_parent(path, :manage)), to_write)
  folder = some(io.Folder.open_to_edit(store)) catch io.Error { reason: :denied, .. } { none }
  if folder is some(opened) and not files.home.is_folder(opened) { fail io.error(store, :changed) }
  var turn = Turn { store, folder, files }

  // allow(may-not-terminate): it waits for as long as another writer or program has a lock.
  while not turn.try_to_lock() {
    if tasks.sleep(1ms) is not :woke { fail turn.files.pages.error(:canceled) }
  }

  // The writer before this one may have only just made it.
  turn.files.kept = turn.files.open_archive(to_write)
  turn
}

// Each kind of lock ignores the other, so it takes both. It keeps neither while it waits, since the
// program that has one may be waiting for the other.
fn Turn.try_to_lock(self) -> Bool {
  @set_lock(turn_byte, :exclusive) catch io.Error { reason: :busy, .. } { return false }

  // On a Mac that lock keeps out every flock, even one on the same open file.
  if Process.system() == :macos { return true }

  match FileControl.flock(@files.pages.handle, :exclusive) {
    // If the disk has no flock, no other program can have one.
    :done | :failed(:unsupported) => true
    :failed(:busy) => {
      @set_lock(turn_byte, :unlock)
      false
    }
    :failed(reason) => fail @files.pages.error(reason)
  }
}

fn Turn.set_lock(self, byte: Int, mode: system.Lock) {
  if Disk.lock(@files.pages.handle, byte, 1, mode) is :failed(reason) {
    fail @files.pages.error(reason)
  }
}

Turn is Sink {
  fn write(self, file: File, at: Size, bytes: [u8]) { @files.named(file).write_at(at, bytes) }
  fn truncate(self, file: File, size: Size) { @files.named(file).resize(size) }

  fn sync(self, file: File) {
    claim if succeeds { Disk.sync returned :done }

    opened = @files.named(file)
    if Disk.sync(opened.handle, whole: false) is :failed(reason) { fail opened.error(reason) }
  }

  fn hold(self, version: page.Version) {
    claim if succeeds { Disk.lock(_, version, 1, :exclusive) returned :done }

    @set_lock(version, :exclusive)
  }

  fn release(self, version: page.Version) {
    claim before Disk.lock(_, at, count, mode) { at == version and count == 1 and mode == :unlock }
    claim if succeeds { Disk.lock returned :done }

    @set_lock(version, :unlock)
  }
}
