// Changes for generated tests to make, and a plain model of what they do.
import random
import ./commit { Commit }
import ./draft { Draft }
import ./memory { Files, History, Memory }
import ./retention { Limit }
import ./shrink_plan
import ./storage { Source }
import ./stored
import ./transaction { Change }

pub type Model = Map<List<u8>, List<u8>>

pub const key_count = 60

// A long prefix leaves room for few keys in a page, so a few dozen make a tree of several levels.
pub table Tree | prefix_size: Size {
  low          | 600   // up to three levels
  tall         | 1000  // up to six
  spilling     | 2000  // up to six, and most nodes take several pages
}

pub fn key_of(index: Int, tree: Tree = :low) -> List<u8> {
  concat(["-".repeat(tree.prefix_size), "{index.zero_pad(2)}"])
}

// Puts or deletes a run of neighboring keys, which makes nodes split, merge and be recycled. Every
// value starts with a different number, and some need several pages.
pub fn random_changes(edit rng: random.Rng, tree: Tree = :low) -> List<Change> {
  var changes = List<Change>()
  for _ in 0..=rng.below(3) {
    (first, is_put) = (rng.below(key_count), rng.below(5) < 3)
    for index in first..min(first + 1 + rng.below(25), key_count) {
      padding = if rng.below(20) == 0 { rng.below(9000) } else { rng.below(100) }
      value = concat(["{rng.below(1 << 40)}", ".".repeat(padding)])
      key = key_of(index, tree)
      changes.push(if is_put { :put(key, value) } else { :delete(key) })
    }
  }

  changes
}

pub fn deletes_from(first: Int, tree: Tree = :low) -> List<Change> {
  List.filled_by(key_count - first, index => Change.delete(key_of(first + index, tree)))
}

pub fn model_after(model: Model, changes: [Change]) -> Model {
  var result = copy model
  for change in changes {
    match change {
      :put(key, value) => result[key] = value
      :delete(key) => _ = result.swap_remove(key)
    }
  }

  result
}

pub fn commit_of(files: Files, changes: [Change]) -> Commit? {
  with Source = Memory { files } { transaction.prepare(changes) }
}

pub fn keeping(files: Files, limit: Limit) -> Commit {
  with Source = Memory { files } { Draft.begin().finish_keeping(limit) }
}

pub fn shrinking(files: Files) -> Commit? {
  with Source = Memory { files } { shrink_plan.prepare() }
}

// The next transaction of a history, and its changes. Returns none if it changes nothing.
pub fn random_commit(
  edit rng: random.Rng,
  files: Files,
  tree: Tree,
  shrinks: Bool,
  turn: Int,
) -> (Commit, List<Change>)? {
  if shrinks and turn % 4 == 3 { return (try shrinking(files), []) }

  // Deleting most of the keys leaves the shrink that follows something to remove.
  changes = if shrinks and turn % 4 == 2 {
    deletes_from(rng.below(key_count / 3), tree)
  } else {
    random_changes(edit rng, tree)
  }

  (try commit_of(files, changes), changes)
}

// A dozen transactions, of which some are rolled back, and the state after each that commits.
pub fn random_history(
  edit rng: random.Rng,
  tree: Tree = :low,
  shrinks: Bool = false,
) -> (History, List<Model>) {
  var history = History(Files { pages: stored.empty_store() }), states: List<Model> = [Model()]
  for turn in 0..12 {
    (work, changes) = random_commit(edit rng, history.files, tree, shrinks, turn) else continue
    if rng.below(4) == 0 {
      history.die_and_recover(work)
    } else {
      history.commit(work)
      states.push(model_after(states[states.size - 1], changes))
    }
  }

  (history, states)
}

// The writers mostly creep, so that a reader meets every stage of a commit, and sometimes leap.
pub fn random_pace(edit rng: random.Rng) -> List<Size> {
  leap_odds = 3 + rng.below(60)
  List.filled_by(2000, _ => if rng.below(leap_odds) == 0 { rng.below(150) } else { rng.below(3) })
}
