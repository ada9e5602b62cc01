// Other programs' locks, which writers wait for and readers ignore.
import sim
import system
import tasks
import server/scenarios { becomes_true, main_host, start_command }
import ../main {
  LockKind, after_each_kill, at_each_operation, bytes_in, contents_of, kill_syncing, lock_shared,
  on_machine, run_killed, set_lock, succeed, try_lock, whole_file,
}
import ./stores {
  Past, store_with, undisturbed, with_store, with_tall_store, with_thousand_keys, write_b,
}

with scenarios

test "a put waits for a shared flock on the pages, and readers don't" {
  with_store(() => {
    lock = lock_shared("pages", :flock)
    process = start_command("s put a 2")
    expect process.wait_for_exit(1s) is none and succeed("s get a") == "1\n"
    _ = take lock
    expect process.wait_for_exit(1s) == 0 and succeed("s get a") == "2\n"
  })
}

test "a shared lock of either kind is granted only between transactions, and then no file changes" {
  on_machine(() => {
    (kind, past) = (each(LockKind.all), each(Past.all))
    command = each("put z 1", "delete z", "keep 2", "keep 1", "shrink", "recover")
    _ = store_with(past, "s")
    if command == "shrink" and past != :dead_writer { _ = succeed("s delete z") }
    before = contents_of("s")
    after = undisturbed(command, before).1

    at_each_operation(
      () => succeed("s {command}"),
      caller => {
        _lock = try_lock("pages", kind) else return
        copied = contents_of("s")
        expect copied == before or copied == after
        sim.pause(caller, 0s)
        expect tasks.sleep(100ms) == :woke and contents_of("s") == copied

        // A writer that's waiting keeps nobody from taking the other kind as well.
        expect becomes_true(
          1s,
          () => LockKind.all.all(other => try_lock("pages", other) is not none),
        )
      },
      (_, _) => { expect contents_of("s") == after },
    )
  })
}

test "a disk that has no flock can be written" {
  with_store(() => {
    main_host().edit_disk((edit disk) => disk.has_flock = false)
    expect succeed("s put a 2") == "" and succeed("s get a") == "2\n"
  })
}

// The writer's last three writes, of eleven, seal the header and two leaves.
test "another program's shared lock hides no part of a commit whose writer died sealing it" {
  with_thousand_keys(() => {
    changes = "put\tk0000\tnew\nput\tk0999\tnew\n"
    _ = run_killed("crash(Disk.write_at, {each(11, 10)})", "s apply", changes)

    (keys, answers) = ("k0000\nk0999\n", "k0000\tnew\nk0999\tnew\n")
    expect succeed("s lookup", keys) == answers
    _lock = lock_shared("pages")
    expect succeed("s lookup", keys) == answers
  })
}

fn every_reader() -> List<Text> {
  ["s get k00", "s lookup", "s scan", "s check"].map(command => succeed(command, "k00\nk11\n"))
}

test "wherever a writer died, shared locks on whole files change no reader's answer" {
  with_tall_store(() => after_each_kill(write_b, () => {
    answers = every_reader()
    for names in ["pages", "journal", "pages journal"] {
      for size in [bytes_in("s/pages").size, whole_file] {
        _locks = names.words().map(name => lock_shared(name, size: size))
        expect every_reader() == answers
      }
    }
  }))
}

test "a shared lock that comes or goes at any point in a read doesn't change its answer" {
  with_store(() => {
    kill_syncing(:header, "s put a 9")
    file = lock_shared("pages")
    (first, second) = each((system.Lock.shared, system.Lock.unlock), (:unlock, :shared))
    set_lock(file, first)
    at_each_operation(
      () => succeed("s get a"),
      _ => set_lock(file, second),
      (seen, _) => { expect seen == "9\n" },
    )
  })
}
