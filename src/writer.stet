// Changes a store's files. Writers take turns, one transaction at a time.
import io
import system { Disk }
import tasks
import ./archive
import ./commit { Commit, Recovery }
import ./draft { Draft }
import ./header
import ./journal
import ./page
import ./read_only { OpenFiles }
import ./retention { Limit }
import ./storage { File, Sink, Source }
import ./stored
import ./transaction { Change }
import ./view { View }

// A turn is a lock on this byte of the pages, which is no version's. It's on the same open file as
// a hold, so a writer that fails or dies can't keep its hold into the next one's turn.
const turn_byte = 0

// The turn ends when this is dropped.
type Turn { files: OpenFiles }

// Makes an empty store, unless the folder has one.
pub fn create(folder: Path) {
  claim never panics

  // It replaces no file, and writes into none.
  claim never uses files except [
    files.read,
    io.make_folders,
    io.lock,
    io.save_new,
    io.sync,
    io.sync_parent,
  ]

  // A new journal mustn't hide that a store has lost its own.
  claim before io.exists(_) { io.lock returned _ }
  claim before io.save_new(_, _, _) { io.exists returned false }

  io.make_folders(folder)
  _lock = io.lock("{folder}/")
  if io.exists("{folder}/pages") {
    // This fails unless they're a store's. Only a store has a writer to lose a race with.
    var view = View()
    with Source = read_only.open(folder) { _ = view.read(header.number) }
  } else {
    create_journal(folder)
    io.save_new("{folder}/pages", stored.empty_store())
  }

  sync_names(folder)
}

// A create that was cut short may have left the journal already.
fn create_journal(folder: Path) {
  path: Path = "{folder}/journal"
  empty = journal.idle_bytes(1)
  if io.stat(path)?.size == empty.size and io.read(path) == empty {
    io.sync(folder)
  } else {
    io.save_new(path, empty)
  }
}

// Makes all of the changes, durably. If it fails, it has made all or none.
pub fn apply(folder: Path, take changes: List<Change>) {
  claim before transaction.prepare(_) { commit.recover returned _ }

  turn = Turn.wait_for(folder)
  with Source = turn.files, Sink = turn {
    turn.get_ready(folder)
    if transaction.prepare(changes) is some(work) { work.perform() }
  }
}

// Commits a transaction after which the store keeps this many commits.
pub fn keep(folder: Path, limit: Limit) {
  claim before Draft.begin() { commit.recover returned _ }

  // No commit depends on a file whose name a power cut could undo.
  claim before Commit.perform(_) { limit == 1 or io.sync returned _ }

  var turn = Turn.wait_for(folder)
  work = with Source = turn.files, Sink = turn {
    turn.get_ready(folder)
    Draft.begin().finish_keeping(limit)
  }

  if limit > 1 {
    if turn.files.kept is none { turn.files.kept = create_archive(folder) }
    io.sync(folder)
  }

  with Source = turn.files, Sink = turn {
    work.perform()
    turn.trim_archive()
  }
}

// Removes the free pages at the end of the store, durably, and returns how many there were.
pub fn shrink(folder: Path) -> Size {
  claim before draft.prepare_shrink() { commit.recover returned _ }
  claim if succeeds and result > 0 {
    last Commit.perform(work) returned _ and result == work.old_page_count - work.header.page_count
  }

  claim if succeeds and result == 0 { Commit.perform never called }

  turn = Turn.wait_for(folder)
  with Source = turn.files, Sink = turn {
    turn.get_ready(folder)
    if draft.prepare_shrink() is some(work) {
      work.perform()
      return work.removed_count()
    }

    // A crash whose journal was then lost can leave pages that no commit added.
    page_count = header.decode(storage.read_settled(header.number)).page_count
    if turn.files.pages.size() > page.offset(page_count) { commit.cut_to(page_count) }
    0
  }
}

pub fn recover(folder: Path) -> Recovery {
  claim never panics

  turn = Turn.wait_for(folder)
  with Source = turn.files, Sink = turn {
    outcome = commit.recover()
    turn.trim_archive()
    outcome
  }
}

fn Turn.get_ready(self, folder: Path) {
  _ = commit.recover()
  @trim_archive()

  // Whoever created the store may have died before its names were durable.
  if storage.read_settled(header.number).version == 1 { sync_names(folder) }
}

fn open_archive(folder: Path) -> io.File? {
  io.open_to_write("{folder}/kept-pages", create: false) catch io.Error { reason: :missing, .. } {
    return none
  }
}

// It gets its name only once it has the pages' permissions, so that no crash shuts a reader out.
fn create_archive(folder: Path) -> io.File {
  unnamed: Path = "{folder}/kept-pages.new"
  io.remove(unnamed)
  io.stage("{folder}/pages", [], at: unnamed)
  io.rename_new(unnamed, "{folder}/kept-pages")
  io.open_to_write("{folder}/kept-pages", create: false)
}

// Cuts off what no commit needs, which is all of it after `keep 1`. Every turn does this, since a
// writer may have died first, and space whose first sync failed stays lost until it's cut off. The
// file stays, because a reader may have it open for commits that are to come.
fn Turn.trim_archive(self) {
  claim before Sink.truncate(file, size) {
    file == :kept
      and last header.retention_of returned kept
      and size == archive.file_size(kept.ring)
  }

  opened = @files.kept else return
  found = opened.size()
  if found == 0 { return }

  needed = archive.file_size(header.retention_of(storage.read_settled(header.number)).ring)
  if found > needed {
    Sink.truncate(:kept, needed)
    Sink.sync(:kept)
  }
}

fn sync_names(folder: Path) {
  io.sync(folder)
  io.sync_parent(folder)
}

fn Turn.wait_for(folder: Path) -> Turn {
  pages = io.open_to_write("{folder}/pages", create: false)
  var turn = Turn {
    files: OpenFiles { pages, journal: io.open_to_write("{folder}/journal", create: false) },
  }

  // allow(may-not-terminate): it waits for as long as another writer has its turn.
  loop {
    turn.set_lock(turn_byte, :exclusive) catch io.Error { reason: :busy, .. } {
      if tasks.sleep(1ms) is not :woke { fail turn.files.pages.error(:canceled) }
      continue
    }

    // The writer before this one may have only just made it.
    turn.files.kept = open_archive(folder)
    return turn
  }
}

fn Turn.set_lock(self, byte: Int, mode: system.Lock) {
  if Disk.lock(@files.pages.handle, byte, 1, mode) is :failed(reason) {
    fail @files.pages.error(reason)
  }
}

Turn is Sink {
  fn write(self, file: File, at: Size, bytes: [u8]) { @files.named(file).write_at(at, bytes) }
  fn truncate(self, file: File, size: Size) { @files.named(file).resize(size) }

  fn sync(self, file: File) {
    claim if succeeds { Disk.sync returned :done }

    opened = @files.named(file)
    if Disk.sync(opened.handle, whole: false) is :failed(reason) { fail opened.error(reason) }
  }

  fn hold(self, version: page.Version) {
    claim if succeeds { Disk.lock(_, version, 1, :exclusive) returned :done }

    @set_lock(version, :exclusive)
  }

  fn release(self, version: page.Version) {
    claim before Disk.lock(_, at, count, mode) { at == version and count == 1 and mode == :unlock }
    claim if succeeds { Disk.lock returned :done }

    @set_lock(version, :unlock)
  }
}
