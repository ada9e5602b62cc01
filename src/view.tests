import ./commit { Commit, sample }
import ./header { Header }
import ./memory { Files, History, Memory, Replay, Step }
import ./recovery
import ./sources { Slides }
import ./storage { Sink }
import ./workload

const two_pages = Header { page_count: 2, first_free: none }

fn first_files() -> Files {
  Files {
    pages: two_pages.to_page(1).settled_bytes(0) + sample(1).settled_bytes(1),
    journal: journal.idle_bytes(1),
  }
}

fn overwrite(version: page.Version) -> Commit {
  pages = Map.of_pairs([(page.Number(1), sample(version))])
  Commit { version, old_page_count: 2, header: two_pages, pages }
}

with Source, Sink = Memory { files: first_files() }

fn position_of_release() -> Size { Source.steps.find(Step.release) else panic("it commits") }

test "a reader never waits for a stopped writer, and sees its page only once that's durable" {
  overwrite(2).perform()
  count = each(0..=Source.steps.size)
  Source.files = first_files().after(Source.steps[..count])
  var view = View()
  expect view.read(1) == sample(if count > position_of_release() { 2 } else { 1 })
}

test "after the writer has died, a reader sees what recovery will keep" {
  overwrite(2).perform()
  Source.files = Files {
    ..first_files().after(Source.steps[..each(0..=Source.steps.size)]),
    held: none,
  }

  var view = View()
  seen = view.read(1)
  _ = recovery.recover()
  expect seen == storage.read_settled(1)
}

test "a page that no journal explains is damage, and not a guess" {
  var view = View()
  Source.files.pages[page.offset(1)..].copy_from(sample(2).unsettled_bytes(1))
  expect view.read(1) fails Damaged { page: 1, problem: :unsettled }
  expect view.read(2) fails Damaged { page: 2, problem: :unsettled }
}

// Every way for the writers to make two bursts of progress, each before one of the reader's calls.
fn paces() -> List<List<Size>> {
  var all = List<List<Size>>()
  for first in 1..5 {
    for second in first + 1..6 {
      for (first_burst, second_burst) in [
        (1, 1),
        (1, 9),
        (3, 0),
        (3, 3),
        (7, 20),
        (12, 3),
        (25, 12),
      ] {
        var pace = List.filled(6, Size(0))
        (pace[first], pace[second]) = (first_burst, second_burst)
        all.push(pace)
      }
    }
  }

  all
}

test "however writers race with a read, the image was committed during it" {
  var history = History(first_files()), lost_races = 0
  history.commit(overwrite(2))
  history.die_and_recover(overwrite(3))
  history.commit(overwrite(4))
  committed = [sample(1), sample(2), sample(4)]

  for pace in paces() {
    for start in 0..history.steps.size {
      var replay = history.replay(start, pace), view = View()
      seen = with Source = edit replay { view.read(1) }
      during = committed[history.commits_at(start)..history.commits_at(replay.position) + 1]
      if seen is some(found) { expect during.has(found) } else { lost_races += 1 }
    }
  }

  expect lost_races > 0
}

test "a page that never committed stays damage when a lost journal's version is used again" {
  Source.files.pages[page.offset(1)..].copy_from(sample(2).unsettled_bytes(1))
  start = Source.files
  Commit { ..overwrite(2), pages: Map() }.perform()
  Source.files = start.after(Source.steps[..=position_of_release()])

  var view = View()
  expect view.read(1) fails Damaged { page: 1, problem: :unsettled }
}

test "a page that's sealed and then unsealed again by the next writer isn't damaged" {
  overwrite(2).perform()
  unsealed = first_files().after(Source.steps[..=position_of_release()])
  idle = copy Source.files
  Source.steps = []
  overwrite(3).perform()

  number: page.Number = each(0, 1)
  start = Source.steps.find_where(
    step => step is :write(:pages, at, _) and at == page.offset(number)
  ) else panic("it overwrites both pages")
  torn = idle.after(
    Source.steps[..start] + [Step.write(:pages, page.offset(number), List.filled(8, u8(0)))]
  )

  // The next writer starts before any one of the reader's later reads.
  var view = View()
  with Source = Slides { stores: Frozen.of([unsealed] + List.filled(each(1..=6), idle) + [torn]) } {
    expect view.read(number)?.version == 2
  }
}

// A transaction that changes just the header, or page 1 as well.
fn next_commit(files: Files, has_page: Bool) -> Commit {
  work = workload.keeping(files, 1)
  if has_page { Commit { ..work, pages: overwrite(work.version).pages } } else { work }
}

test "a spoiled page is damage, even if another is committed before every read" {
  var history = History(first_files()), stores = List<Files>()
  if each(false, true) { history.die_and_recover(overwrite(2)) }
  history.files.pages[page.offset(1) + each(0, 8, 100)] ^= 1
  for _ in 0..200 {
    history.commit(next_commit(history.files, false))
    stores.push(history.files)
  }

  var view = View()
  with Source = Slides { stores: Frozen.of(copy stores[..each(1, 2, 30, 200)]) } {
    expect view.read(1) fails Damaged { page: 1, problem: :unsettled }
  }
}

// Page 1 is read during one transaction after another, and all else is read between them.
type Relapses { during: List<Files>, between: List<Files>, count: Size = 0 }

Relapses is Source {
  fn read(edit self, file: storage.File, at: Size, size: Size) -> List<u8> {
    if file != :pages or at != page.offset(1) { return @between[@count - 1].read(file, at, size) }

    @count += 1
    @during[@count - 1].read(file, at, size)
  }

  fn is_held(self, _version: page.Version) -> Bool { false }
}

test "a page that writer after writer tears alike before it dies is a lost race, and not damage" {
  var history = History(first_files()), relapses = Relapses { during: [], between: [] }
  history.commit(next_commit(history.files, false))

  // Others may commit in between, and may be earlier builds.
  others = each("", "new", "old", "old new")
  for _ in 0..=suspect.looks {
    (start, before) = (history.steps.size, copy history.files)
    history.die_and_recover(next_commit(history.files, true))
    steps = history.steps[start..]
    touch = steps.find_where(step => step is :write(:pages, _, _)) else panic("it has a page")
    relapses.during.push(before.after(steps[..touch] + [Step.write(:pages, page.offset(1), [0])]))
    for build in others.words() {
      work = next_commit(history.files, false)
      history.commit(if build == "old" { Commit { ..work, no_rollback_since: none } } else { work })
    }

    relapses.between.push(history.files)
  }

  var view = View()
  with Source = edit relapses { expect view.read(1) is none }
}
