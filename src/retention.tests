import random
import ./memory { Files, History, Memory }
import ./stored
import ./transaction { Change }
import ./workload

fn retention_in(files: Files) -> Retention {
  with Source = Memory { files } { header.retention_of(storage.read_settled(header.number)) }
}

fn put(value: Int) -> List<Change> { [:put([], "{value}".bytes)] }

// Version 2 sets the limit, and versions 3 to 6 each change a key.
fn six_commits(limit: Limit) -> History {
  var history = History(Files { pages: stored.empty_store() })
  history.keep(limit)
  for value in 0..4 { history.change(put(value)) }
  history
}

test "the latest commits are kept, as in a plain list of them" (seed: u64) {
  var rng = random.new(seed), history = History(Files { pages: stored.empty_store() })
  var kept: List<page.Version> = [1], limit: Limit = 1
  for _ in 0..40 {
    asked = 1 + rng.below(8)
    is_keep = rng.below(5) == 0
    work = if is_keep {
      workload.keeping(history.files, asked)
    } else {
      workload.commit_of(history.files, workload.random_changes(edit rng)) else continue
    }

    if rng.below(4) == 0 {
      history.die_and_recover(work)
    } else {
      history.commit(work)
      if is_keep { limit = asked }
      kept = copy (kept + [work.version]).last_items(limit)
    }

    found = retention_in(history.files)
    expect archive.file_size(found.ring) <= history.files.kept.size
    expect (found.limit, found.commits, found.oldest) == (limit, kept.size, kept[0])
  }
}

test "under steady overwrites, the file stops growing" {
  var history = six_commits(each(2, 5))
  history.change(put(0))
  size = history.files.kept.size
  for value in 0..30 { history.change(put(value)) }
  expect history.files.kept.size == size == archive.file_size(retention_in(history.files).ring)
}

test "while only the latest commit is kept, nothing is written for it" {
  expect six_commits(1).steps.all(step => step is not :write(:kept, _, _))
}

test "a commit reads one label, however many commits are kept" {
  var history = six_commits(each(2, 6, 100))
  earlier = Source.read.calls.size
  history.change(put(9))
  expect Source.read.calls[earlier..].count(call => call.args.file == :kept) == 1
}

test "if what's kept is lost, the only write that works is to keep just the latest commit" {
  var history = six_commits(each(6, 100))
  history.files.kept = []
  expect history.change(put(9)) fails Unreadable.spoiled(1)
  expect workload.keeping(history.files, 2) fails Unreadable.spoiled(1)

  history.keep(1)
  expect retention_in(history.files) == Retention.only(7)
  history.keep(2)
  history.change(put(9))
  expect retention_in(history.files).oldest == 8
}
