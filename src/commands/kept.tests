// Keeping earlier commits, and reading them with --at.
import file_details
import io
import server/scenarios {
  CommandResult, becomes_true, main_host, power_loss, read_file_bytes, run_command, start_command,
  write_file,
}
import ../main {
  after_each_kill, at_each_operation, kill_syncing, lock_shared, on_disk, on_machine, set_modes,
  succeed,
}
import ./stores { diary, kept_versions, letters, not_kept, set_all, with_store, with_tall_store }

with scenarios

test "keep is a commit of its own, which drops commits at once and brings none back" {
  with_store(() => {
    expect succeed("s versions") == kept_versions(3, 3, 1)
    for (command, oldest, latest, limit) in [
      ("keep 1", 4, 4, 1),
      ("keep 4", 4, 5, 4),
      ("put a 2", 4, 6, 4),
      ("delete c", 4, 6, 4),
      ("keep 4", 4, 7, 4),
      ("delete b", 5, 8, 4),
      ("keep 2", 8, 9, 2),
      ("keep 1000000", 8, 10, 1000000),
      ("keep 1", 11, 11, 1),
    ] {
      expect succeed("s {command}") == ""
      expect succeed("s versions") == kept_versions(oldest, latest, limit)
    }

    expect succeed("s scan") == "a\t2\n" and read_file_bytes("s/kept-pages")?.size == 0
  })
}

test "keep takes only a whole number from 1 to a million" {
  with_store(() => {
    limit = each("", "0", "-1", "1000001", "2.5", "1e3", "all", "99999999999999999999", "2 3")
    expect run_command("s keep {limit}").exit_code == 2
    expect succeed("s versions") == kept_versions(3, 3, 1)
  })
}

test "putting a key's present value is a commit, which may drop an earlier one" {
  with_store(() => {
    expect succeed("s keep 2") == "" and succeed("s get a --at 3") == "1\n"
    expect succeed("s put a 1") == "" and succeed("s versions") == kept_versions(4, 5, 2)
    expect run_command("s get a --at 3") == not_kept
  })
}

test "a keep 1 that's killed has given its space back once the next write has run" {
  with_store(() => {
    for command in ["s keep 5", "s put a 2"] { _ = succeed(command) }
    next_write = each("s recover", "s delete c")
    after_each_kill(
      () => run_command("s keep 1"),
      () => {
        _ = succeed(next_write)
        is_empty = read_file_bytes("s/kept-pages")?.size == 0
        expect succeed("s versions")
          == if is_empty { kept_versions(6, 6, 1) } else { kept_versions(3, 5, 5) }
      },
    )
  })
}

test "the file of kept pages gets the permissions of the pages, even if a keep was killed" {
  with_store(() => {
    mode = each(0o600, 0o664)
    set_modes(0o755, mode)
    after_each_kill(
      () => run_command("s keep 2"),
      () => {
        _ = succeed("s keep 2")
        expect on_disk(() => file_details.metadata("s/kept-pages", true))?.mode == mode
      },
    )
  })
}

test "a kept commit can be read by its version" {
  on_machine(() => {
    expect succeed("s create") == "" and succeed("s keep 3") == ""
    input = "put\tann\t70\nput\tbob\t30\nput\tann\t45\nput\tbob\t55\n"
      + "delete\tann\nput\tcy\t45\nput\tbob\t10\nput\tcy\t90\n"
    expect succeed("s apply --batch 2", input)
      == "committed 2\ncommitted 4\ncommitted 6\ncommitted 8\n"
    expect succeed("s scan --at 4") == "ann\t45\nbob\t55\n"
    expect succeed("s keep 9") == "" and succeed("s versions") == kept_versions(4, 7, 9)
    expect run_command("s get ann --at 3") == not_kept
    expect succeed("s lookup --at 5", "ann\nbob\ncy\n") == "ann\nbob\t55\ncy\t45\n"

    expect succeed("s get ann --at 4") == "45\n"
    expect run_command("s get ann --at latest") == CommandResult { exit_code: 1 }
    expect succeed("s check --at 5") == "version: 5\nkeys: 2\nheight: 1\npages: 2\nfree pages: 0\n"
  })
}

test "a version that's too old, was rolled back or is yet to come is not kept" {
  with_store(() => {
    _ = succeed("s keep 2")
    kill_syncing(:pages, "s put a 9")
    expect succeed("s versions") == kept_versions(3, 4, 2)
      and run_command("s scan --at 5") == not_kept
    _ = succeed("s put a 3")
    expect succeed("s versions") == kept_versions(4, 6, 2)

    for command in ["get a", "lookup", "scan", "scan --from b --before a", "check"] {
      for version in ["0", "3", "5", "7", "99999999999999999999"] {
        expect run_command("s {command} --at {version}") == not_kept
      }
    }
  })
}

test "--at takes only a version or latest, and only for the four readers" {
  with_store(() => {
    for word in ["", "oldest", "LATEST", "-1", "+3", "3.0", "3x"] {
      expect run_command("s get a --at={word}").exit_code == 2
    }

    for command in [
      "create", "put a 5", "delete a", "apply", "keep 2", "shrink", "recover", "versions",
    ] {
      expect run_command("s {command} --at {each("3", "latest")}").exit_code == 2
    }

    expect succeed("s versions") == kept_versions(3, 3, 1)
  })
}

test "an open lookup stays on its commit until that's dropped, even if the store is moved" {
  with_store(() => {
    if each(false, true) { _ = succeed("s keep 2") }
    process = start_command("s lookup --at latest")
    process.type_text("a\n")
    expect becomes_true(1s, () => process.stdout() == "a\t1\n")

    on_disk(() => io.rename("s", "t"))
    for command in ["s create", "s keep 3", "t keep 3", "t put a 2"] { _ = succeed(command) }
    process.type_text("a\n")
    expect becomes_true(1s, () => process.stdout() == "a\t1\na\t1\n")

    _ = succeed("t keep 1")
    process.type_text("a\n")
    expect process.wait_for_exit(1s) == 6 and process.stdout() == "a\t1\na\t1\n"
  })
}

test "if what's kept is spoiled or lost, other reads work, and keep 1 gets rid of it" {
  with_store(() => {
    for command in ["s keep 5", "s put a 2"] { _ = succeed(command) }
    match each(0..3) {
      0 => write_file("s/kept-pages", "")
      1 => write_file("s/kept-pages", diary.repeat(500))
      else => on_disk(() => io.remove("s/kept-pages"))
    }

    stderr = "pagetree: what's kept of version 3 is spoiled or lost, and `keep 1` gets rid of that damage\n"
    for command in ["s get a --at 3", "s scan --at 3", "s check --at 3", "s put a 3", "s keep 9"] {
      expect run_command(command) == CommandResult { exit_code: 4, stderr }
    }

    expect succeed("s get a") == "2\n" and succeed("s check --at latest") == succeed("s check")
    expect succeed("s versions") == kept_versions(3, 5, 5)
    for command in ["s keep 1", "s keep 5", "s put a 3"] { _ = succeed(command) }
    expect succeed("s get a --at 6") == "2\n" and run_command("s get a --at 5") == not_kept
  })
}

// Versions 4 to 6 are kept, in which every key is b, c and d. The next commit uses old slots again.
fn with_three_kept(scene: fn()) {
  with_tall_store(() => {
    _ = succeed("s keep 3")
    for letter in ["b", "c", "d"] { _ = succeed("s apply", set_all(letter, 900)) }
    scene()
  })
}

test "whatever fails, a user who can't write can read every commit that's kept" {
  with_three_kept(() => {
    main_host().edit_disk((edit disk) => disk.garbles_torn_writes = true)
    (command, newest, versions_after) = each(
      ("s apply", "e", kept_versions(5, 7, 3)),
      ("s keep 2", "d", kept_versions(6, 7, 2)),
      ("s keep 1", "d", kept_versions(7, 7, 1)),
    )

    // Any power cut comes before the reads, since it may undo a commit that wasn't acknowledged.
    is_cut = each(false, true)
    written = simulate(
      except: if is_cut { [] } else { [:power_loss] },
      () => run_command(command, input: set_all("e", 1500)),
    )
    if is_cut { power_loss() }

    set_modes(0o555, 0o444)
    on_disk(() => file_details.chmod("s/kept-pages", 0o444))
    _locks = ["pages", "journal", "kept-pages"].map(name => lock_shared(name))

    listed = succeed("s versions")
    expect listed == versions_after or (written.exit_code != 0 and listed == kept_versions(4, 6, 3))
    bounds = listed.lines().filter_map(line => (try line.cut(' ').1).to_int())
    for index, letter in ["b", "c", "d", newest] {
      seen = run_command("s scan --at {4 + index}")
      if bounds[0] <= 4 + index <= bounds[1] {
        expect seen.exit_code == 0 and letters(seen.stdout) == letter.repeat(12)
      } else {
        expect seen == not_kept
      }
    }
  })
}

test "wherever a reader is overtaken, it has its commit's answers, or stops with them as not kept" {
  with_three_kept(() => {
    (command, commits) = (each("s scan", "s check"), each(2, 4))
    expected = succeed(command)
    at_each_operation(
      () => run_command("{command} --at 6 --retries 0"),
      _ => for turn in 0..commits { _ = succeed("s apply", set_all("e", [10, 5000][turn % 2])) },
      (seen, _) => if seen != CommandResult { stdout: expected } {
        expect commits == 4 and CommandResult { ..seen, stdout: "" } == not_kept
        expect expected.starts_with(seen.stdout)
      },
    )
  })
}
