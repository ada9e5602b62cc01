// Changes for generated tests to make, and a plain model of what they do.
import random
import ./commit { Commit }
import ./memory { Files, Memory }
import ./storage { Source }
import ./transaction { Transaction }

pub type Change = put(key: List<u8>, value: List<u8>) | delete(key: List<u8>)
pub type Model = Map<List<u8>, List<u8>>

pub const key_count = 60

// The long prefix leaves room for few keys in a page, so a few dozen make a tree of three levels.
pub fn key_of(index: Int) -> List<u8> { concat(["-".repeat(600), "{index.zero_pad(2)}"]) }

// Puts or deletes a run of neighboring keys, which makes nodes split, merge and be recycled. Every
// value starts with a different number, and some need several pages.
pub fn random_changes(edit rng: random.Rng) -> List<Change> {
  var changes = List<Change>()
  for _ in 0..=rng.below(3) {
    (first, is_put) = (rng.below(key_count), rng.below(5) < 3)
    for index in first..min(first + 1 + rng.below(25), key_count) {
      padding = if rng.below(20) == 0 { rng.below(9000) } else { rng.below(100) }
      value = concat(["{rng.below(1 << 40)}", ".".repeat(padding)])
      changes.push(if is_put { :put(key_of(index), value) } else { :delete(key_of(index)) })
    }
  }

  changes
}

pub fn model_after(model: Model, changes: [Change]) -> Model {
  var result = copy model
  for change in changes {
    match change {
      :put(key, value) => result[key] = value
      :delete(key) => _ = result.swap_remove(key)
    }
  }

  result
}

pub fn commit_of(files: Files, changes: [Change]) -> Commit? {
  with Source = Memory { files } {
    var work = Transaction.begin()
    for change in changes {
      match change {
        :put(key, value) => work.put(key, value)
        :delete(key) => _ = work.delete(key)
      }
    }

    work.finish()
  }
}
