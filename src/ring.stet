// Which slots of the file of kept pages are in use. Each image that's kept gets the next position,
// and they're dropped in the same order, so the slots are used round and round.
import bytes { Bytes }

const max_slots = 1 << 32

// As many as fit in the header. `Ring.grown` uses up the slots before it makes this many.
pub const max_runs = 200

pub type Slot = Int where 0 <= it < max_slots
pub type Position = Int where 0 <= it < 1 << 62
pub type Count = Int where 1 <= it <= max_slots

// Slots that are side by side in the file.
pub data Run { start: Slot, size: Count } where start + size <= max_slots

// `runs` has each of the file's slots once: those of the positions from `first` up to `end`, and
// then the free ones. Those from `reached` on have never been used.
pub data Ring { runs: List<Run> = [], first: Position = 0, end: Position = 0, reached: Size = 0 }
  where first <= end, reached <= max_slots, runs.size <= max_runs

pub Ring is Bytes

pub fn Ring.capacity(self) -> Size { @runs.sum(run => Int(run.size)) }

spec fn slots_in(runs: [Run]) -> Int { runs.sum(run => Int(run.size)) }

// This many positions or more are in use, and each has a slot.
pub spec fn Ring.holds(self, count: Int) -> Bool { count <= @end - @first <= slots_in(@runs) }

// The position's slot, and those of the next positions as far as they're side by side with it.
// Returns none if the position isn't in use.
pub fn Ring.run_at(self, position: Position) -> Run? {
  claim if @holds(0) { (result is not none) == (@first <= position < @end) }

  if position < @first or position >= @end { return none }

  var skipped = position - @first
  for at, run in @runs {
    invariant 0 <= skipped == position - @first - slots_in(@runs[..at])

    if skipped < run.size {
      return Run { start: run.start + skipped, size: min(run.size - skipped, @end - position) }
    }

    skipped -= run.size
  }

  none
}

// Takes slots for this many more positions. Returns none if there aren't so many.
pub fn Ring.extended(self, count: Size) -> Ring? {
  claim if result is some(longer) { longer.first == @first and longer.end == @end + count }
  claim if result is some(longer) { longer.holds(count) }

  end = try Position.of(@end + count)
  shortfall = end - @first - @capacity()
  runs = if shortfall > 0 { try @grown(shortfall) } else { copy @runs }
  if runs.size > max_runs { return none }

  var reached = @reached, left = end - @first
  for run in runs {
    size = min(left, run.size)
    left -= size
    if size > 0 { reached = max(reached, run.start + size) }
  }

  Ring { runs, first: @first, end, reached }
}

// A ring that grows after it has come round gains up to two runs for good. So the more runs it
// has, the more it grows by.
fn Ring.grown(self, shortfall: Int) -> List<Run>? {
  require shortfall > 0
  claim if result is some(runs) { slots_in(runs) >= slots_in(@runs) + shortfall }

  start = try Slot.of(@capacity())
  if shortfall > max_slots - start { return none }

  step = start * (@runs.size - 1) / 256
  var runs = copy @runs
  append(edit runs, Run { start, size: min(max(shortfall, step), max_slots - start) })
  runs
}

// Frees the slots of the positions before this one. Returns none if that makes too many runs.
pub fn Ring.starting_at(self, first: Position) -> Ring? {
  require @first <= first <= @end
  claim if result is some(shorter) { shorter.first == first and shorter.end == @end }
  claim if result is some(shorter) { slots_in(shorter.runs) == slots_in(@runs) }

  var runs = List<Run>(), freed = List<Run>(), left = first - @first
  for at, run in @runs {
    invariant left >= 0 and slots_in(runs) + slots_in(freed) == slots_in(@runs[..at])

    size = min(left, run.size)
    left -= size
    if size > 0 { freed.push(Run { start: run.start, size }) }
    if size < run.size {
      runs.push(Run { start: run.start + size, size: run.size - size })
    }
  }

  for run in freed { append(edit runs, run) }

  if runs.size > max_runs { return none }
  Ring { runs, first, end: @end, reached: @reached }
}

fn append(edit runs: List<Run>, run: Run) {
  claim slots_in(runs) == slots_in(old runs) + run.size

  if runs.last() is some(last) and last.start + last.size == run.start {
    runs[runs.size - 1] = Run { start: last.start, size: last.size + run.size }
  } else {
    runs.push(run)
  }
}
