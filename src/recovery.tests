import random
import ./commit {
  Commit, die_after, first_files, remove_free_end, sample, second_commit, settled_pages,
  steps_until_cut, steps_until_hold, with_free_end,
}
import ./damage
import ./memory { Files, Memory }
import ./storage { Source }
import ./stored
import ./workload

with Source, Sink = Memory { files: first_files() }

test "recovery gives the old pages or the new, wherever the writer and the last recovery died" {
  second_commit().perform()
  count = each(0..=Source.steps.size)
  is_kept = count >= steps_until_hold() + 3  // The header is written in two parts after the hold.
  die_after(first_files(), count)

  crashed = Source.files
  _ = recover()
  die_after(crashed, each(0..=Source.steps.size))
  _ = recover()

  expected = if is_kept { settled_pages(2, [1, 2, 2]) } else { settled_pages(1, [1, 1]) }
  expect Source.files.pages == expected and journal.is_idle()
}

test "a header that was durable isn't written again, even if a power cut garbles every seal" {
  second_commit().perform()
  die_after(first_files(), Source.steps.size - 1)
  crashed = Source.files
  _ = recover()
  die_after(crashed, Source.steps.size - 1)
  for number in [0, 2, 3] { Source.files.pages[page.offset(number)] = 99 }

  expect recover() == :finished and Source.files.pages == settled_pages(2, [1, 2, 2])
  for step in Source.steps {
    if step is :write(:pages, at, bytes) { expect at % page.size + bytes.size <= page.seal(2).size }
  }
}

test "recovery keeps the journal, and reports damage, if an image that it needs is spoiled" {
  second_commit().perform()
  die_after(first_files(), steps_until_hold())
  Source.files.journal[page.offset(2) + 100] ^= 1
  expect recover() fails Damaged { page: 2, problem: :unsettled }
  expect not journal.is_idle()
}

test "a journal from an earlier commit undoes nothing" {
  second_commit().perform()
  die_after(first_files(), steps_until_hold())
  Source.files.pages = settled_pages(3, [1, 3, 2])
  expect recover() == :finished
  expect Source.files.pages == settled_pages(3, [1, 3, 2])
}

test "a journal isn't rolled back onto an older copy of the pages" {
  second_commit().perform()
  start = Source.files
  Source.steps = []
  pages = Map.of_pairs([(page.Number(2), sample(3))])
  Commit { ..second_commit(), version: 3, old_page_count: 4, pages }.perform()
  die_after(start, steps_until_hold())

  Source.files.pages = first_files().pages
  expect recover() fails Damaged { page: 0, problem: :mismatched }
  expect Source.steps.is_empty()
}

test "a commit isn't undone when its header is damaged after it was sealed" {
  second_commit().perform()
  die_after(first_files(), Source.steps.size - 1)
  Source.files.pages[100] ^= 1
  expect recover() fails Damaged { page: 2, problem: :mismatched }
  expect Source.steps.is_empty()
}

test "a journal from any other moment leaves a sound copy of the pages as it is" (seed: u64) {
  var rng = random.new(seed), files = Files { pages: stored.empty_store() }
  (history, _) = workload.random_history(edit rng, shrinks: each(false, true))
  var copies = List<List<u8>>(), journals = List<List<u8>>()
  for step in history.steps {
    if step is :truncate(:journal, _) {
      copies.push(files.pages)
      journals.push(files.journal)
    }

    files.apply(step)
  }

  for pages in copies {
    for left in journals {
      Source.files = Files { pages, journal: left }
      Source.steps = []
      _ = recover() catch Damaged(_) { :clean }
      expect Source.files.pages == pages
    }
  }
}

// Flips a bit, most often in the heading or the index, or cuts the journal short. It leaves either
// the index or the first image, since README.md gives the loss of both as a limit.
fn spoil(edit bytes: List<u8>, edit rng: random.Rng) {
  match rng.below(4) {
    0 => bytes[rng.below(min(40, bytes.size))] ^= 1
    1 => bytes[bytes.size - 1 - rng.below(12)] ^= 1
    2 => bytes[rng.below(bytes.size)] ^= 1
    else => bytes.truncate(page.offset(2) + rng.below(bytes.size))
  }
}

fn is_settled(files: Files, number: page.Number) -> Bool {
  page.inspect(number, files.read(:pages, page.offset(number), page.size)) is :settled(_)
}

test "with any journal spoiled, recovery does just what it reports, or refuses and changes nothing" (
  seed: u64,
) {
  var rng = random.new(seed)
  var start = workload.random_history(edit rng).0.files
  var work = workload.commit_of(start, workload.random_changes(edit rng)) else return
  if each(false, true) {
    if workload.commit_of(start, workload.deletes_from(0)) is none { return }
    start = start.changed(workload.deletes_from(0))
    work = workload.shrinking(start) else return
  }

  Source.files = start
  work.perform()
  (steps, end) = (Source.steps, Source.files)

  var crashed = copy start
  for step in steps {
    crashed.apply(step)
    Source.files = Files { ..crashed, held: none }
    Source.steps = []
    spoil(edit Source.files.journal, edit rng)
    outcome = recover() catch Damaged(damage) {
      expect Source.steps.is_empty()
      expect damage.page < work.header.page_count and not is_settled(crashed, damage.page)
      continue
    }

    expect journal.is_idle()
    match outcome {
      :rolled_back => expect Source.files.pages == start.pages
      :finished => expect Source.files.pages == end.pages
      :clean => expect crashed == end
    }
  }
}

test "a journal from an earlier commit isn't discarded while a page is unsettled" {
  second_commit().perform()
  die_after(first_files(), steps_until_hold())
  Source.files.pages = settled_pages(3, [1, 3, 2])
  number = each(0..4)
  Source.files.pages[page.offset(number)] = 0
  expect recover() fails Damaged { page: number, problem: :unsettled }
  expect Source.steps.is_empty()
}

test "beside an idle journal, recovery reads no page but the header" {
  expect recover() == :clean
  expect Source.read.calls.all(call => call.args.file == :journal or call.args.at == 0)
}

test "a transaction that only got as far as adding a page is rolled back with no journal" {
  Source.files.pages.extend(sample(2).unsettled_bytes(3))
  Source.files.journal.push(0)
  expect recover() == :rolled_back and Source.files == first_files()
}

test "discarding a journal cuts off no page that's in use past the header's count" {
  Source.files.pages.extend(sample(1).settled_bytes(3))
  Source.files.journal.push(0)
  expect recover() fails Damaged { page: 0, problem: :malformed }
  expect Source.steps.is_empty()
}

// A power cut can keep a new journal's heading, and the rest of the one before.
test "an earlier journal's image doesn't make an unfinished transaction look committed" {
  second_commit().perform()
  die_after(first_files(), Source.steps.size - 1)
  Sink.write(:journal, 0, journal.idle_bytes(3))
  expect recover() == :rolled_back
}

test "pages are cut off or they aren't, wherever the writer and the last recovery died" {
  remove_free_end()
  count = each(0..=Source.steps.size)
  is_kept = count >= steps_until_hold() + 3
  die_after(with_free_end(1, 4), count)

  crashed = Source.files
  _ = recover()
  die_after(crashed, each(0..=Source.steps.size))
  _ = recover()

  expected = if is_kept { with_free_end(2, 2) } else { with_free_end(1, 4) }
  expect Source.files.pages == expected.pages and journal.is_idle()
}

test "once pages are cut off, the header isn't written again" {
  remove_free_end()
  die_after(with_free_end(1, 4), steps_until_cut() + 1)
  expect recover() == :finished
  for step in Source.steps {
    if step is :write(:pages, at, bytes) { expect at + bytes.size <= page.seal(2).size }
  }
}

test "once pages are cut off, a damaged header doesn't undo the commit" {
  remove_free_end()
  die_after(with_free_end(1, 4), each(steps_until_cut() + 1..Source.steps.size))
  Source.files.pages[100] ^= 1
  expect recover() fails Damaged { page: 0, problem: :unsettled }
  expect Source.steps.is_empty()
}

test "finishing a commit cuts off no page that's in use past the header's count" {
  remove_free_end()
  die_after(with_free_end(1, 4), steps_until_cut())
  number = each(2, 3)
  damage.set_page(edit Source.files, number, sample(1))
  expect recover() fails Damaged { page: 0, problem: :malformed }
  expect Source.steps.is_empty()
}
