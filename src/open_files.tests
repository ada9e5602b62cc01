import system { FakeDisk }
import unix { FileControl, FileInfo }
import ./read_only

with Fs, Disk, FileInfo, FileControl = FakeDisk.new()

// A lock on the whole file gives the same answer about every byte.
test "a lock that comes and goes in a steady rhythm isn't taken for a hold" {
  for name in ["s/pages", "s/journal"] { Fs.write_file(name, []) }
  (on, off) = (each(1..=8), each(0..=8))
  start = each(0..on + off)
  for moment in start..start + questions.size {
    Disk.is_locked.answer_next(if moment % (on + off) < on { :locked } else { :unlocked })
  }

  files = read_only.open("s")
  expect not files.is_held(5)

  // Use up the answers that it didn't need.
  for _ in Disk.is_locked.calls.size..questions.size { _ = files.is_locked(5) }
}
