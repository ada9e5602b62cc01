// A store's folder: moving it, links in it, and its permissions.
import file_details
import io
import tasks
import server/scenarios { run_command, start_command }
import ../main {
  at_each_operation, contents_of, lock_shared, on_disk, on_machine, set_lock, set_modes, succeed,
  write_store,
}
import ./stores { Past, store_with, undisturbed, with_store }

with scenarios

// Runs the scene with stores named s and t, which have the same history but share no value.
fn with_two_stores(scene: fn()) {
  on_machine(() => {
    for name in ["s", "t"] {
      for command in ["create", "keep 9", "put a {name}3", "put a {name}4"] {
        _ = succeed("{name} {command}")
      }
    }

    scene()
  })
}

test "a writer whose store is moved away while it waits leaves both stores' kept commits alone" {
  with_two_stores(() => {
    lock = lock_shared("pages")
    process = start_command("s put b 1")
    expect tasks.sleep(100ms) == :woke
    is_replaced = each(true, false)
    on_disk(() => {
      io.rename("s", "old")
      if is_replaced { io.rename("t", "s") }
    })

    set_lock(lock, :unlock)
    expect process.wait_for_exit(1s) == 0
    expect succeed("old get b") == "1\n" and succeed("old get a --at 3") == "s3\n"
    expect succeed("{if is_replaced { "s" } else { "t" }} get a --at 3") == "t3\n"
  })
}

// How the store at home/live makes way for the one at home/next.
type Move = replace_folder | rename_folder | replace_files

// Returns where the first store and the second are afterward.
fn Move.make(self) -> (Text, Text) {
  on_disk(() => match self {
    :rename_folder => io.rename("home/live", "home/old")
    :replace_folder => {
      io.rename("home/live", "home/old")
      io.rename("home/next", "home/live")
    }
    :replace_files => {
      io.make_folders("home/old")
      for (from, to) in [("live", "old"), ("next", "live")] {
        for name in io.list_names("home/{from}") {
          io.rename("home/{from}/{name}", "home/{to}/{name}")
        }
      }
    }
  })

  ("home/old", if self == :rename_folder { "home/next" } else { "home/live" })
}

test "whenever its store is moved, a command uses just one store, or fails and changes none" {
  on_machine(() => {
    (past, move) = (each(Past.all), each(Move.all))
    command = each(
      "put a 1",
      "keep 2",
      "keep 1",
      "shrink",
      "recover",
      "create",
      "scan",
      "scan --at 3",
      "lookup --at 3",
      "check --at 3",
      "versions",
    )

    (first, second) = (store_with(past, "s"), store_with(past, "t"))
    (on_first, on_second) = (undisturbed(command, first), undisturbed(command, second))
    write_store("home/live", first)
    write_store("home/next", second)
    at_each_operation(
      () => run_command("home/live {command}", input: "a\nz\n"),
      _ => move.make(),
      (result, moved) => {
        (first_name, second_name) = moved else return
        var left = [contents_of(first_name), contents_of(second_name)]

        // Files can also be moved one by one just as `keep` makes its own, which it does after any
        // recovery. Either store may then get that file, empty.
        if move == :replace_files and command == "keep 2" and result.exit_code == 5 {
          for edit contents in left {
            if contents[1]?.size == 0 { contents[1] = none }
          }

          if left[0] == undisturbed("recover", first).1 { left[0] = first }
        }

        expect (result, left) == (on_first.0, [on_first.1, second])
          or (result, left) == (on_second.0, [first, on_second.1])
          or (result.exit_code, result.stdout, left) == (5, "", [first, second])
      },
    )
  })
}

test "a store's file may be a link to another in its folder" {
  with_store(() => {
    name = each("pages", "journal")
    on_disk(() => {
      io.rename("s/{name}", "s/real")
      file_details.make_symlink("real", "s/{name}")
    })

    for command in ["s keep 2", "s put a 2", "s create"] { _ = succeed(command) }
    expect succeed("s get a") == "2\n" and succeed("s get a --at 4") == "1\n"
  })
}

test "a reader needn't be able to list the store's folder" {
  with_store(() => {
    if each(false, true) { _ = succeed("s keep 2") }
    set_modes(0o111, 0o444)
    expect succeed("s get a --at 3") == "1\n"
  })
}

test "a writer needn't be able to list the store's folder" {
  with_store(() => {
    _ = succeed("s keep 2")
    set_modes(0o111, 0o644)
    expect succeed("s put a 2") == "" and succeed("s get a --at 4") == "1\n"
  })
}
