// Runs the real main on a simulated machine, and interferes with it as crashes and other programs
// do. The tests are in commands/, one file for each subject.
import file_details
import sim
import system { Disk }
import unix { FileControl }
import server/scenarios {
  CommandResult, becomes_true, check_concurrent, main_host, power_loss, read_file_bytes,
  run_command, start_command, write_file,
}
import ./commands/stores { diary, kept_versions, long_value, with_store }

// Runs the scene on a new machine, whose disk is empty.
pub fn on_machine(scene: fn()) { scenarios.run(main, autostart: false, scene) }

pub fn succeed(arguments: Str, input: Str = "") -> Text {
  result = run_command(arguments, input: input)
  expect result.exit_code == 0 and result.stderr == ""
  result.stdout
}

// Works on the machine's files, as another program would.
pub fn on_disk<R>(work: fn() -> R fails io.Error) -> R {
  main_host().run_function(() => work() catch e { panic("{e}") })
}

pub fn bytes_in(path: Str) -> List<u8> { read_file_bytes(path) else panic("the file exists") }

const file_names: List<Text> = ["journal", "kept-pages", "pages"]

// The bytes of each file in a store's folder.
pub type Contents = List<List<u8>?>

pub fn contents_of(store: Str) -> Contents {
  file_names.map(name => read_file_bytes("{store}/{name}"))
}

pub fn write_store(store: Str, contents: Contents) {
  for index, name in file_names {
    if contents[index] is some(bytes) { write_file("{store}/{name}", bytes) }
  }
}

pub fn set_modes(folder_mode: Int, file_mode: Int) {
  on_disk(() => {
    for name in ["pages", "journal"] { file_details.chmod("s/{name}", file_mode) }
    file_details.chmod("s", folder_mode)
  })
}

// Runs the command again and again, each time from the disk as it is now, and pauses it before a
// later file operation to run `meanwhile`. `check` gets both results. In the last round the command
// ends first, so that no operation is left out, and the second result is none.
pub fn at_each_operation<A, B>(
  command: concurrent fn() -> A,
  meanwhile: concurrent fn(Int) -> B,
  check: fn(A, B?),
) {
  start = main_host().edit_disk((edit disk) => copy disk)
  var operation = 0, was_paused = true
  while was_paused {
    operation += 1
    main_host().edit_disk((edit disk) => disk = copy start)
    (result, seen) = sim.pause_at_file_operation(operation, 1m, command, meanwhile)
    was_paused = seen is not none
    check(result, seen)
  }

  expect operation > 1
}

// Kills the command before each of its file operations, and at last lets it end.
pub fn after_each_kill(command: concurrent fn() -> CommandResult, check: fn()) {
  at_each_operation(command, caller => sim.kill(caller), (_, _) => check())
}

// What a commit syncs, in order. It has kept pages only if the store keeps earlier commits.
pub type Stage = journal | kept_pages | pages | header | seals

// The fault that kills the next commit in s once it has written this stage, and is about to sync
// it.
pub fn crash_syncing(stage: Stage) -> Text {
  has_kept_pages = not succeed("s versions").ends_with("keep: 1\n")
  stages = Stage.all.filter(other => has_kept_pages or other != :kept_pages)
  "crash(Disk.sync, {1 + (stages.find(stage) else panic("the commit has that stage"))})"
}

// Runs a command that these faults kill.
pub fn run_killed(faults: Str, arguments: Str, input: Str = "") -> CommandResult {
  result = simulate(replay: faults, () => run_command(arguments, input: input))
  expect result.exit_code == 137
  result
}

pub fn kill_syncing(stage: Stage, arguments: Str, input: Str = "") {
  _ = run_killed(crash_syncing(stage), arguments, input)
}

pub type LockKind = fcntl | flock

pub const whole_file = 1 << 61

// Another program's shared lock on a file of the store, or none if it would have to wait for that.
// An fcntl lock covers `size` bytes from the start. It lasts until the result is dropped.
pub fn try_lock(name: Str, kind: LockKind = :fcntl, size: Int = whole_file) -> io.File? {
  on_disk(() => {
    file = io.open("s/{name}")
    is_granted = match kind {
      :fcntl => Disk.lock(file.handle, 0, size, :shared) == :done
      :flock => FileControl.flock(file.handle, :shared) == :done
    }

    if is_granted { file } else { none }
  })
}

pub fn lock_shared(name: Str, kind: LockKind = :fcntl, size: Int = whole_file) -> io.File {
  try_lock(name, kind, size) else panic("no writer has its turn")
}

pub fn set_lock(file: io.File, mode: system.Lock) {
  expect on_disk(() => Disk.lock(file.handle, 0, whole_file, mode)) == :done
}

// Runs the scene with a store named s at version 6, or 7 if it keeps more than one commit. Of its
// eleven pages, the last three are free, and so are two others.
fn with_free_end(limit: Limit, scene: fn()) {
  on_machine(() => {
    expect succeed("s create") == ""
    if limit > 1 { _ = succeed("s keep {limit}") }
    input = "put\ta\t{long_value("x")}\nput\tm\t{long_value("y")}\nput\tz\t{long_value("z")}\n"
      + "put\ta\tsmall\ndelete\tz\n"
    expect succeed("s apply --batch 1", input)
      == "committed 1\ncommitted 2\ncommitted 3\ncommitted 4\ncommitted 5\n"
    scene()
  })
}

fn summary(version: Int, pages: Int, free_pages: Int) -> Text {
  "version: {version}\nkeys: 2\nheight: 2\npages: {pages}\nfree pages: {free_pages}\n"
}

fn pages_in_file() -> Int {
  size = bytes_in("s/pages").size
  expect size % 4096 == 0
  size / 4096
}

test "shrink removes the free pages at the end, and the others are used again" with scenarios {
  with_free_end(1, () => {
    expect succeed("s check") == summary(6, 11, 5)
    expect run_command("s shrink 2").exit_code == 2
    expect succeed("s shrink") == "pages removed: 3\n"
    expect succeed("s check") == summary(7, 8, 2) and pages_in_file() == 8

    files = contents_of("s")
    expect succeed("s shrink") == "pages removed: 0\n" and contents_of("s") == files
    expect succeed("s apply", "put\ta\t{long_value("z")}\n") == "committed 1\n"
    expect succeed("s check") == summary(8, 8, 0)
    expect succeed("s scan") == "a\t{long_value("z")}\nm\t{long_value("y")}\n"
  })
}

test "a shrink counts among the kept commits only if it removes a page" with scenarios {
  with_free_end(3, () => {
    reads = ["s scan --at 6", "s check --at 6", "s scan --at 7", "s check --at 7"]
    answers = reads.map(command => succeed(command))
    for removed in [3, 0] {
      expect succeed("s shrink") == "pages removed: {removed}\n"
      expect succeed("s versions") == kept_versions(6, 8, 3) and pages_in_file() == 8
      expect reads.map(command => succeed(command)) == answers
    }

    // The pages that were removed are put to another use.
    _ = succeed("s put q {"q".repeat(40000)}")
    expect succeed("s check --at 7") == answers[3] and succeed("s check --at 8") == summary(8, 8, 2)
  })
}

test "while what's kept is lost, a shrink is refused like any other commit" with scenarios {
  with_free_end(3, () => {
    write_file("s/kept-pages", "")
    files = contents_of("s")
    expect run_command("s shrink").exit_code == 4 and contents_of("s") == files
    expect succeed("s keep 1") == "" and succeed("s shrink") == "pages removed: 3\n"
  })
}

test "a shrink that removes no page still cuts off what no commit added" with scenarios {
  with_store(() => {
    write_file("s/pages", concat([bytes_in("s/pages"), diary.repeat(each(1, 200))]))
    expect succeed("s shrink") == "pages removed: 0\n" and pages_in_file() == 2
    expect succeed("s versions") == kept_versions(3, 3, 1)
  })
}

test "a lookup that stays open carries on after its pages are cut off" with scenarios {
  with_free_end(1, () => {
    _ = succeed("s put z {long_value("z")}")
    process = start_command("s lookup --retries 0")
    process.type_text("a\n")
    expect becomes_true(1s, () => process.stdout() == "a\tsmall\n")

    _ = succeed("s apply", "delete\tm\ndelete\tz\n")
    expect succeed("s shrink") == "pages removed: 9\n"
    process.type_text("z\na\n")
    process.close_input()
    expect process.wait_for_exit(1s) == 0 and process.stdout() == "a\tsmall\nz\na\tsmall\n"
  })
}

test "whatever fails, a shrink is made or it isn't" with scenarios {
  with_free_end(1, () => {
    is_garbling = each(false, true)
    main_host().edit_disk((edit disk) => disk.garbles_torn_writes = is_garbling)
    rows = succeed("s scan")

    // Any power cut comes before the reads, since it may undo a commit that wasn't acknowledged.
    is_cut = each(false, true)
    written =
      simulate(except: if is_cut { [] } else { [:power_loss] }, () => run_command("s shrink"))
    if is_cut { power_loss() }

    seen = succeed("s check")
    is_made = seen == summary(7, 8, 2)
    expect is_made or (seen == summary(6, 11, 5) and written.exit_code != 0)
    expect succeed("s scan") == rows

    _ = succeed("s recover")
    power_loss()
    expect succeed("s check") == seen and succeed("s scan") == rows
    expect pages_in_file() == if is_made { 8 } else { 11 }
  })
}

test "wherever a shrink is killed, readers see one commit, and the next shrink does what's left"
    with scenarios {
  limit = each(1, 3)
  with_free_end(limit, () => {
    (rows, before) = (succeed("s scan"), succeed("s check"))
    version = if limit == 1 { 6 } else { 7 }
    after_each_kill(
      () => run_command("s shrink"),
      () => {
        set_modes(0o555, 0o444)
        seen = succeed("s check")
        is_made = seen != before
        if is_made { expect seen == summary(version + 1, 8, 2) }
        if limit > 1 or not is_made { expect succeed("s check --at {version}") == before }
        {
          _lock = lock_shared("pages")
          expect succeed("s check") == seen and succeed("s check --at latest") == seen
          expect succeed("s scan") == rows
        }

        set_modes(0o755, 0o644)
        expect succeed("s shrink") == "pages removed: {if is_made { 0 } else { 3 }}\n"
        expect pages_in_file() == 8 and succeed("s scan") == rows
        expect succeed("s check").ends_with("pages: 8\nfree pages: 2\n")
      },
    )
  })
}

test "a shrink and another command at once act as if one ran after the other" with scenarios {
  with_free_end(1, () => {
    other = each("s shrink", "s put z {long_value("z")}", "s delete m", "s check", "s scan")
    check_concurrent("s shrink", other, reads: ["s scan", "s check"])
  })
}
