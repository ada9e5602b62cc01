// Searches the tree with no lock, while a writer may be changing it.
//
// Only the leaf has to be current. The writer overwrites every page that leaves the tree, so a leaf
// that was committed at some moment was in the tree then, and answered for all of its range. The
// branches above it are only directions, which may be stale, and so are kept between searches.
import ./cursor { Cursor }
import ./node { Entry, Node }
import ./page
import ./snapshot { Choice }
import ./storage { Busy, Damaged, Source }
import ./stored { Stored, root }
import ./tally
import ./view { View }
import ./viewpoint { Viewpoint }

pub const default_retries = 100

// `path` has the branches that led to the last leaf, from the root down. They may be from different
// commits, so one that has absorbed a sibling can answer for keys that those above it don't.
pub type Reader {
  retries: Size,
  path: List<Stored> = [],
  pub readonly viewpoint: Viewpoint = Viewpoint(),
  pub readonly lost_races: Int = 0,
  pub readonly levels_backed_up: Int = 0,
}
  claim every branch in @path { not branch.node.is_leaf() }
  claim every i in 1..@path.size { @path[i].node.level + 1 == @path[i - 1].node.level }
  claim every i in 0..@path.size { @path[i].node.level + i <= 255 }

// A link that led to the wrong page, and the version of the parent that had it.
data Dispute { child: page.Number, parent_version: page.Version }

pub fn Reader.new(retries: Size = default_retries) -> Reader { Reader { retries } }

// From now on, it answers as of this commit.
pub fn Reader.stay_at(edit self, choice: Choice) uses Source {
  @viewpoint.stay_at(choice)
  @path = []
}

// The key's value at some moment during this call.
pub fn Reader.get(edit self, key: [u8]) -> List<u8>? uses Source {
  claim if succeeds {
    last Reader.find_leaf(_, key) returned leaf and result == leaf.value_of(key)
  }

  @find_leaf(key).value_of(key)
}

// Passes on each key and value in the cursor's range, in order. Each leaf's are as they were at one
// moment, but different leaves may be from different commits. After Busy, the cursor can go on.
pub fn Reader.scan<E>(edit self, edit cursor: Cursor, handle: fn([u8], [u8]) fails E) {
  // It never comes back to a range that it has read.
  claim before Reader.find_leaf(_, key) {
    every Reader.find_leaf returned leaf { leaf.high is some(high) and high <= key }
  }

  // No key is given twice.
  claim before give(entry, _) {
    every give(earlier, _) returned _ { earlier.key < entry.key }
  }

  // Nothing is given that's outside the range, or that wasn't in the leaf.
  claim before give(entry, _) {
    (old cursor).is_ahead(entry.key)
      and last Reader.find_leaf returned leaf
      and leaf.entries.has(entry)
  }

  // An entry in the range is given, unless it was gone from the leaf that answered for it.
  claim every kept: Entry {
    if succeeds
        and (old cursor).is_ahead(kept.key)
        and (every Reader.find_leaf returned leaf { not is_gone(kept, leaf) }) {
      give(kept, _) called
    }
  }

  while cursor.next is some(key) {
    decreases cursor.keys_left()
    invariant every ahead: List<u8> {
      if cursor.is_ahead(ahead) { (old cursor).is_ahead(ahead) }
    }

    invariant every Reader.find_leaf returned earlier {
      if cursor.next is some(next) { earlier.high is some(high) and high <= next }
    }

    invariant every give(earlier, _) returned _ {
      if cursor.next is some(next) { earlier.key < next }
    }

    invariant every kept: Entry {
      if (old cursor).is_ahead(kept.key)
          and not cursor.is_ahead(kept.key)
          and (every Reader.find_leaf returned leaf { not is_gone(kept, leaf) }) {
        give(kept, _) called
      }
    }

    leaf = @find_leaf(key)

    // allow(slow-guard): it only compares the key with the ends of the range.
    for entry in cursor.advance(leaf) { give(entry, handle) }
  }
}

spec fn is_gone(entry: Entry, leaf: Node) -> Bool {
  leaf.covers(entry.key) and not leaf.entries.has(entry)
}

fn give<E>(entry: Entry, handle: fn([u8], [u8]) fails E) {
  :value(value) = entry.target else panic("a leaf holds only values")
  handle(entry.key, value)
}

// Whether a search for the key may go on from a node that a link led to. One that has been split or
// merged since its parent was read will do, so long as it still answers for the key.
fn is_sound_step(parent: read Stored?, child: Node, key: [u8]) -> Bool {
  child.covers(key)
    and if parent is some(above) { Int(child.level) + 1 == above.node.level } else { true }
}

// Returns the leaf that answered for the key at some moment during this call.
fn Reader.find_leaf(edit self, key: [u8]) -> Node {
  claim if succeeds { result.is_leaf() and result.covers(key) }
  claim if succeeds {
    last stored.load returned :found(found) and found.node == result
  }

  claim @viewpoint.chosen?.version == (old @viewpoint.chosen)?.version
  claim @viewpoint.view.trusted == old @viewpoint.view.trusted
  claim before View.consult_journal(view, _, _) { view.trusted == old @viewpoint.view.trusted }

  // However the races are counted, it can't go round forever.
  claim stored.load.calls.size <= 512 * (@retries + 256)

  // The store is only called busy if it was seen to change. But a chosen commit's pages are retried
  // one by one, so there the load itself may say busy.
  claim if fails Busy(_) { stored.load never failed or @viewpoint.chosen is not none }
  claim if fails Busy(_) { stored.load failed or saw_a_change() }
  claim if fails Busy(_) {
    stored.load failed or not stored.fetch returned none or View.read returned none
  }

  claim if fails Busy(_) {
    stored.load failed or @lost_races - old @lost_races > @retries
  }

  claim if succeeds { @lost_races - old @lost_races <= @retries }

  while @path.last() is some(branch) and not branch.node.covers(key) { _ = @path.pop() }

  // It's no lost race to find that a branch from an earlier search has gone stale.
  var inherited = @path.size, was_overtaken = false, losses = 0
  var dispute: Dispute? = none
  var link = if @path.last() is some(start) { start.node.child_for(key) } else { root }
  loop {
    invariant @lost_races == old @lost_races + losses and losses <= @retries
    invariant not stored.fetch returned none or View.read returned none
    invariant 0 <= inherited <= @path.size <= 255
    invariant stored.load.calls.size
        + loads_left(@retries - losses + inherited, was_overtaken, @path.size)
      <= 512 * (@retries + 256)
    decreases loads_left(@retries - losses + inherited, was_overtaken, @path.size)

    // A branch that this search backs up to is either found to differ, or is reported as damage.
    invariant every i in inherited..@path.size {
      @path[i].node.covers(key) and was_loaded(@path[i])
    }

    invariant if was_overtaken {
      saw_a_change()
        or (dispute is some(bad) and any stored.load(earlier, _) returned :found(was) {
          earlier == link
            and was.version == bad.parent_version
            and is_sound_step(@path.last(), was.node, key)
        })
    }

    match take stored.load(link, number => @viewpoint.read(number)) {
      :found(found) if is_sound_step(@path.last(), found.node, key) => {
        // A parent that's the same before and after its child was read has a bad link.
        if dispute.take() is some(bad) and bad.parent_version == found.version {
          fail Damaged { page: bad.child, problem: :misplaced }
        }

        if found.node.is_leaf() { return found.node }
        if replace(edit was_overtaken, false) { @lose_race(edit losses) }
        link = found.node.child_for(key)
        @path.push(found)
      }
      :raced => @lose_race(edit losses)
      :found(_) | :recycled => {
        parent = @path.pop() else fail Damaged { page: root.page, problem: :malformed }
        dispute = Dispute { child: link.page, parent_version: parent.version }

        // The branches above may not lead here for this key, so the parent's own link is used.
        link = parent.link
        if @path.size < inherited { inherited = @path.size } else { was_overtaken = true }
        tally.add_one(edit @levels_backed_up)
      }
    }
  }
}

spec fn was_loaded(branch: Stored) -> Bool {
  any stored.load(link, _) returned :found(found) { link == branch.link and found == branch }
}

// A load met a write, or two loads of one link found different things.
spec fn saw_a_change() -> Bool {
  stored.load returned :raced or any stored.load(link, _) returned first {
    any stored.load(again, _) returned second { again == link and second != first }
  }
}

// A search goes down at most 255 levels and back up again, and then has to use a turn: it loses a
// race, or drops a branch that an earlier search left.
spec fn loads_left(turns: Int, is_backing_up: Bool, depth: Int) -> Int {
  512 * turns + if is_backing_up { depth + 1 } else { 512 - depth }
}

fn Reader.lose_race(edit self, edit losses: Int) {
  tally.add_one(edit @lost_races)
  tally.add_one(edit losses)
  if losses > @retries { fail Busy {} }
}
