// These tests run the writer on a fake disk, where a power cut may garble a write that it tears.
import random
import system { FakeDisk }
import unix { FakeProcess }
import ./audit
import ./cursor { Cursor }
import ./reader { Reader }
import ./snapshot

fn garbling_disk() -> FakeDisk {
  var disk = FakeDisk.new()
  disk.garbles_torn_writes = true
  disk
}

with Fs, Disk, FileInfo, FileControl = garbling_disk(), Process = FakeProcess {}

const keys = "abc"

// Gives every key this number, padded so that some numbers add a page or free one.
fn set_all(number: Int) {
  value = "{number}".pad_end([1500, 10, 2500][number % 3])
  apply("s", keys.bytes.map(key => Change.put([key], value.bytes)))
}

// The number that a reader finds under every key of a sound store.
fn read_all() -> Int {
  var numbers = List<Int?>(), searcher = Reader(0), cursor = Cursor([], none)
  with Source = read_only.open("s") {
    _ = audit.run(0)
    searcher.scan(edit cursor, (_, value) => numbers.push(value.trim().to_int()))
  }

  expect numbers == List.filled(keys.size, numbers[0])
  numbers[0] else panic("only numbers are put")
}

fn recover_until_a_power_cut() {
  Disk.power_loss_after = each(0..10)
  _ = recover("s") catch io.Error(_) { :clean }
  Disk.restart(each(0..12))
}

test "a power cut during recovery doesn't undo a commit that was acknowledged" {
  create("s")
  set_all(1)
  set_all(2)
  Disk.restart(0)  // This brings the journal back.
  recover_until_a_power_cut()
  expect read_all() == 2
}

test "a power cut during recovery spoils no page that a failed writer never got to" {
  create("s")
  set_all(1)
  Disk.failing_changes = [each(0..8)]
  expect set_all(2) fails io.Error { .. }
  recover_until_a_power_cut()
  expect read_all() == 1
}

test "a recovery that looks done, but whose sync failed, is done again" {
  create("s")
  set_all(1)
  Disk.power_loss_after = each(0..24)
  set_all(2) catch io.Error(_) {}
  Disk.restart(0)
  seen = read_all()

  Disk.failing_changes = [each(0..14)]
  _ = recover("s") catch io.Error(_) { :clean }
  Disk.failing_changes = []
  _ = recover("s")
  io.sync("s/journal")  // Otherwise the journal would come back, and hide what's missing.
  Disk.restart(0)
  expect read_all() == seen
}

// Runs the work with a disk error, a power cut, both or neither. Returns whether it succeeded.
fn run_with_faults<E>(edit rng: random.Rng, max_changes: Size, work: fn() fails E) -> Bool {
  if rng.below(3) == 0 { Disk.failing_changes = [rng.below(max_changes)] }
  is_cut = rng.below(3) > 0
  if is_cut { Disk.power_loss_after = rng.below(max_changes) }

  var has_succeeded = true
  work() catch _ { has_succeeded = false }
  Disk.failing_changes = []
  if is_cut { Disk.restart(rng.below(1000)) }
  has_succeeded
}

test "no run of disk errors and power cuts splits a transaction, or undoes one that succeeded" (
  seed: u64,
) {
  create("s")
  set_all(0)

  // `possible` has the last number that was acknowledged, and those that were tried since.
  var rng = random.new(seed), seen = 0, possible: List<Int> = [0]
  for number in 1..=100 {
    if rng.below(4) == 0 {
      possible.push(number)
      if run_with_faults(edit rng, 30, () => set_all(number)) { possible = [number] }
    } else if run_with_faults(edit rng, 8, () => _ = recover("s")) {
      possible = [seen]
    }

    seen = read_all()
    expect possible.has(seen)
  }
}

// The number that a reader finds under every key as of this version, or none if it isn't kept.
fn read_at(version: page.Version) -> Int? {
  var numbers = List<Int?>(), searcher = Reader(0), cursor = Cursor([], none)
  with Source = read_only.open_with_archive("s") {
    searcher.stay_at(:numbered(version)) catch storage.Unreadable(reason) {
      expect reason == :not_kept
      return none
    }

    expect audit.run(0, :numbered(version)).version == version
    searcher.scan(edit cursor, (_, value) => numbers.push(value.trim().to_int()))
  }

  expect numbers == List.filled(keys.size, numbers[0])
  numbers[0]
}

// What a commit left: its limit, and each version that's kept, with its number.
data Left { limit: Limit, kept: List<(page.Version, Int)> }

fn Left.latest(self) -> (page.Version, Int) { @kept[@kept.size - 1] }

test "no run of disk errors and power cuts loses a kept commit, or changes how many are kept" (
  seed: u64,
) {
  create("s")
  set_all(0)
  var rng = random.new(seed), acknowledged = 2
  var commits: List<Left> = [Left { limit: 1, kept: [(2, 0)] }]
  for turn in 1..=60 {
    before = copy commits[commits.size - 1]
    (action, asked) = (rng.below(5), 1 + rng.below(5))
    (limit, number) = if action == 0 { (asked, before.latest().1) } else { (before.limit, turn) }
    has_succeeded = run_with_faults(edit rng, 60, () => match action {
      0 => keep("s", asked)
      1 => _ = recover("s")
      else => set_all(turn)
    })

    // A power cut may undo a commit that readers saw, if it was never acknowledged.
    (found, latest) = with Source = read_only.open("s") { snapshot.versions() }
    if latest > before.latest().0 {
      commits.push(Left { limit, kept: (before.kept + [(latest, number)]).last_items(limit) })
    } else {
      expect latest >= acknowledged and (action == 1 or not has_succeeded)
      commits.retain(left => left.latest().0 <= latest)
    }

    if has_succeeded { acknowledged = latest }
    now = commits[commits.size - 1]
    expect (found.oldest, latest, found.limit) == (now.kept[0].0, now.latest().0, now.limit)
    for version in found.oldest - 1..=latest + 1 {
      expect read_at(version) == now.kept.first_where(kept => kept.0 == version)?.1
    }
  }
}

fn audited(at: snapshot.Choice? = none) -> audit.Summary {
  with Source = read_only.open_with_archive("s") { audit.run(0, at) }
}

test "no run of disk errors and power cuts during shrinks loses a key, a free page or a kept commit" (
  seed: u64,
) {
  create("s")
  limit = each(1, 3)
  keep("s", limit)
  var rng = random.new(seed)
  for round in 0..8 {
    // The first number adds pages, and the second frees them.
    for number in [3 * round + 2, 3 * round + 1] { set_all(number) }
    before = audited()
    for _ in 0..6 {
      is_shrink = rng.below(2) == 0
      has_succeeded = run_with_faults(edit rng, if is_shrink { 30 } else { 10 }, () => {
        if is_shrink { _ = shrink("s") } else { _ = recover("s") }
      })

      if has_succeeded and rng.below(2) == 0 { Disk.restart(rng.below(1000)) }
      now = audited()
      expect read_all() == 3 * round + 1
      expect now == before or (now.version > before.version and now.free_pages == 0)
      expect now.pages - now.free_pages == before.pages - before.free_pages
      if has_succeeded and is_shrink { expect now.free_pages == 0 }
      if has_succeeded { expect io.stat("s/pages")?.size == page.offset(now.pages) }
      if limit > 1 { expect audited(:numbered(before.version)) == before }
    }
  }
}
