// Runs the real main on a simulated machine, and interferes with it as crashes and other programs
// do. The tests are in commands/, one file for each subject.
import file_details
import sim
import system { Disk }
import unix { FileControl }
import server/scenarios { CommandResult, main_host, read_file_bytes, run_command, write_file }

// Runs the scene on a new machine, whose disk is empty.
pub fn on_machine(scene: fn()) { scenarios.run(main, autostart: false, scene) }

pub fn succeed(arguments: Str, input: Str = "") -> Text {
  result = run_command(arguments, input: input)
  expect result.exit_code == 0 and result.stderr == ""
  result.stdout
}

// Works on the machine's files, as another program would.
pub fn on_disk<R>(work: fn() -> R fails io.Error) -> R {
  main_host().run_function(() => work() catch e { panic("{e}") })
}

pub fn bytes_in(path: Str) -> List<u8> { read_file_bytes(path) else panic("the file exists") }

const file_names: List<Text> = ["journal", "kept-pages", "pages"]

// The bytes of each file in a store's folder.
pub type Contents = List<List<u8>?>

pub fn contents_of(store: Str) -> Contents {
  file_names.map(name => read_file_bytes("{store}/{name}"))
}

pub fn write_store(store: Str, contents: Contents) {
  for index, name in file_names {
    if contents[index] is some(bytes) { write_file("{store}/{name}", bytes) }
  }
}

pub fn set_modes(folder_mode: Int, file_mode: Int) {
  on_disk(() => {
    for name in ["pages", "journal"] { file_details.chmod("s/{name}", file_mode) }
    file_details.chmod("s", folder_mode)
  })
}

// Runs the command again and again, each time from the disk as it is now, and pauses it before a
// later file operation to run `meanwhile`. `check` gets both results. In the last round the command
// ends first, so that no operation is left out, and the second result is none.
pub fn at_each_operation<A, B>(
  command: concurrent fn() -> A,
  meanwhile: concurrent fn(Int) -> B,
  check: fn(A, B?),
) {
  start = main_host().edit_disk((edit disk) => copy disk)
  var operation = 0, was_paused = true
  while was_paused {
    operation += 1
    main_host().edit_disk((edit disk) => disk = copy start)
    (result, seen) = sim.pause_at_file_operation(operation, 1m, command, meanwhile)
    was_paused = seen is not none
    check(result, seen)
  }

  expect operation > 1
}

// Kills the command before each of its file operations, and at last lets it end.
pub fn after_each_kill(command: concurrent fn() -> CommandResult, check: fn()) {
  at_each_operation(command, caller => sim.kill(caller), (_, _) => check())
}

// What a commit syncs, in order. It has kept pages only if the store keeps earlier commits.
pub type Stage = journal | kept_pages | pages | header | seals

// The fault that kills the next commit in s just before it syncs what it wrote at this stage.
pub fn crash_syncing(stage: Stage) -> Text {
  has_kept_pages = not succeed("s versions").ends_with("keep: 1\n")
  stages = Stage.all.filter(other => has_kept_pages or other != :kept_pages)
  "crash(Disk.sync, {1 + (stages.find(stage) else panic("the commit has that stage"))})"
}

// Runs a command that these faults kill.
pub fn run_killed(faults: Str, arguments: Str, input: Str = "") -> CommandResult {
  result = simulate(replay: faults, () => run_command(arguments, input: input))
  expect result.exit_code == 137
  result
}

pub fn kill_syncing(stage: Stage, arguments: Str, input: Str = "") {
  _ = run_killed(crash_syncing(stage), arguments, input)
}

pub type LockKind = fcntl | flock

pub const whole_file = 1 << 61

// Another program's shared lock on a file of the store, or none if it would have to wait for that.
// An fcntl lock covers `size` bytes from the start. It lasts until the result is dropped.
pub fn try_lock(name: Str, kind: LockKind = :fcntl, size: Int = whole_file) -> io.File? {
  on_disk(() => {
    file = io.open("s/{name}")
    is_granted = match kind {
      :fcntl => Disk.lock(file.handle, 0, size, :shared) == :done
      :flock => FileControl.flock(file.handle, :shared) == :done
    }

    if is_granted { file } else { none }
  })
}

pub fn lock_shared(name: Str, kind: LockKind = :fcntl, size: Int = whole_file) -> io.File {
  try_lock(name, kind, size) else panic("no writer has its turn")
}

pub fn set_lock(file: io.File, mode: system.Lock) {
  expect on_disk(() => Disk.lock(file.handle, 0, whole_file, mode)) == :done
}
