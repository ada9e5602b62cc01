import random

fn Ring.with_more(self, count: Size) -> Ring { @extended(count) else panic("there are slots") }

fn Ring.with_fewer(self, count: Size) -> Ring {
  @starting_at(@first + count) else panic("there are few runs")
}

fn Ring.slots(self) -> List<Slot> {
  List.filled_by(@end - @first, index => @run_at(@first + index)?.start else panic("it's in use"))
}

test "freed slots are used again, and new ones come after them" {
  ring = Ring {}.with_more(5).with_fewer(2).with_more(3)
  expect ring.slots() == [2, 3, 4, 0, 1, 5]
  expect ring.run_at(3) == Run { start: 3, size: 2 }
  expect ring.run_at(each(1, 8)) is none
}

test "a position keeps its slot, and shares it with no other" (seed: u64) {
  var rng = random.new(seed), ring = Ring {}, slots = List<Slot>(), used = Set<Slot>()
  for _ in 0..100 {
    ring = ring.with_more(rng.below(40))
    expect ring.slots()[..slots.size] == slots
    slots = ring.slots()
    expect Set.of(slots).size == slots.size and slots.all(slot => slot < ring.capacity())

    // The file is written from its start, with no gap.
    used.extend(slots)
    expect used.size == ring.reached and slots.all(slot => slot < ring.reached)

    dropped = rng.below(min(35, slots.size + 1))
    ring = ring.with_fewer(dropped)
    slots.remove_range(0, dropped)
    expect ring.slots() == slots
  }
}

test "commits of one size need no more slots than are in use at once" {
  (kept, size) = (each(1, 7, 300), each(2, 3, 50))
  var ring = Ring {}.with_more(kept * size)
  for _ in 0..1000 { ring = ring.with_more(size).with_fewer(size) }
  expect ring.capacity() == (kept + 1) * size
}

test "commits of mixed sizes need few more" (seed: u64) {
  var rng = random.new(seed), ring = Ring {}, sizes = Deque<Size>(), most = 0
  for _ in 0..5000 {
    size = 2 + rng.below(10)
    sizes.push_back(size)
    ring = ring.with_more(size)
    most = max(most, ring.end - ring.first)
    if sizes.size == 500 and sizes.pop_front() is some(oldest) { ring = ring.with_fewer(oldest) }
  }

  expect ring.capacity() <= most + most / 10
}

test "a ring that's cut every time that it grows runs out of slots before it has too many runs" {
  var ring = Ring {}.with_more(1)
  while ring.extended(ring.capacity() - (ring.end - ring.first) + 1) is some(longer) {
    ring = longer.with_fewer(max((longer.end - longer.first) * 3 / 8, 1))
  }

  expect ring.capacity() == max_slots and 150 < ring.runs.size < max_runs
}
