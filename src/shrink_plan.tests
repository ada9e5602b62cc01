import random
import ./damage
import ./memory { Files, Memory }
import ./storage { Sink, Source }
import ./stored
import ./workload

with Source, Sink = Memory { files: Files { pages: stored.empty_store() } }

fn shrink() -> Size {
  work = workload.shrinking(Source.files) else return 0
  work.perform()
  work.removed_count()
}

// Adds pages to an empty store until it has this many, and then frees these, in order.
fn fill_and_free(page_count: Int, freed: [page.Number]) {
  var work = Draft.begin()
  for _ in 2..page_count { work.write(work.allocate(), :spill, 2, none, "in use") }
  for number in freed { work.free(number) }
  draft.perform(work)
}

test "in any order of freeing, just the free end goes, and the rest is used before the file grows" (
  seed: u64,
) {
  var rng = random.new(seed)
  page_count = 3 + rng.below(20)
  var freed = List.filled_by(page_count - 2, index => page.Number(2 + index))
  rng.shuffle(edit freed)
  in_use = freed.split_off(rng.below(freed.size + 1)) + [1]
  fill_and_free(page_count, freed)

  (before, end) = (Source.files, (in_use.max() else panic("the root is in use")) + 1)
  expect shrink() == page_count - end and Source.files.pages.size == end * 4096
  for number in in_use {
    expect damage.page_of(Source.files, number) == damage.page_of(before, number)
  }

  expect shrink() == 0
  var work = Draft.begin()
  expected = freed.reversed().filter(number => number < end) + [end]
  expect List.filled_by(expected.size, _ => work.allocate()) == expected
}

test "a shrink writes only the free pages that led to one that it removes" {
  fill_and_free(9, [2, 3, 7, 4, 5, 8])
  expect workload.shrinking(Source.files)?.pages.keys() == [4]
}

test "a shrink refuses a free list that loops, strays or leaves out a page at the end" {
  fill_and_free(6, [4, 5, 2])
  damage.set_page(edit Source.files, 7, page.free(2))
  (next, number, problem) = each<(page.Number?, page.Number, storage.Problem)>(
    (2, 2, :misplaced),
    (3, 3, :misplaced),
    (7, 7, :misplaced),
    (8, 8, :unsettled),
    (none, 4, :lost),
  )
  damage.set_page(edit Source.files, 5, page.free(2, next))
  expect shrink() fails Damaged { page: number, problem }
}

test "a shrink of a spoiled store is refused, or changes no page that isn't free" (seed: u64) {
  var rng = random.new(seed)
  (history, _) = workload.random_history(edit rng)
  for _ in 0..20 {
    var files = copy history.files
    damage.spoil(edit files, edit rng)
    Source.files = files
    Source.steps = []
    _ = shrink() catch Damaged(_) {
      expect Source.steps.is_empty()
      continue
    }

    for number in 1..files.pages.size / page.size {
      found = damage.page_of(files, number)
      if found.kind != :free { expect damage.page_of(Source.files, number) == found }
    }
  }
}

test "a shrink refuses a store whose root looks free" {
  damage.set_page(edit Source.files, stored.root.page, page.free(1))
  expect shrink() fails Damaged { page: 1, problem: :malformed }
}
