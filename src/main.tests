// These tests run the real main on a simulated machine.
import server/scenarios {
  CommandResult, becomes_true, check_all_or_nothing, check_concurrent, read_file_bytes, run_command,
  start_command, write_file,
}

fn succeed(arguments: Str, input: Str = "") -> Text {
  result = run_command(arguments, input: input)
  expect result.exit_code == 0 and result.stderr == ""
  result.stdout
}

// Runs the scene with a store named s, in which a is 1 and b is 2.
fn with_store(scene: fn()) {
  scenarios.run(main, autostart: false, () => {
    for command in ["s create", "s put a 1", "s put b 2"] { _ = succeed(command) }
    scene()
  })
}

test "keys can be put, replaced, read and deleted" with scenarios {
  with_store(() => {
    for command in ["s put a -5", "s delete b", "s delete b", "s create"] { _ = succeed(command) }
    expect succeed("s get a") == "-5\n"
    expect run_command("s get b") == CommandResult { exit_code: 1 }
    expect succeed("s recover") == "nothing to recover\n"
    expect succeed("s check") == "version: 5\nkeys: 1\nheight: 1\npages: 2\nfree pages: 0\n"
    expect run_command("s get a --stats").stderr
      == "pages read: 1\ntaken from the journal: 0\nraces lost: 0\nlevels backed up: 0\n"
  })
}

test "apply, scan and lookup work with lines" with scenarios {
  with_store(() => {
    expect succeed("s apply", "put\tc\tx\\ty\ndelete\ta\nput\t\t\nput\td\t4") == "committed 4\n"
    expect succeed("s scan") == "\t\nb\t2\nc\tx\\ty\nd\t4\n"
    expect succeed("s scan --from b --before d") == "b\t2\nc\tx\\ty\n"
    expect succeed("s scan --from d --before b") == ""
    expect succeed("s lookup", "d\na\n\n") == "d\t4\na\n\t\n"
    expect succeed("s get c") == "x\ty\n"
    expect succeed("s apply") == "committed 0\n"
  })
}

test "a bad line stops apply, and none of its batch is committed" with scenarios {
  with_store(() => {
    input = "delete\ta\nput\tc\t3\ndelete\tb\ndelete\t\\\n"
    stderr = "pagetree: line 4: a backslash has to be followed by t, n, r or another backslash\n"
    expect run_command("s apply", input: input) == CommandResult { exit_code: 2, stderr }
    expect succeed("s scan") == "a\t1\nb\t2\n"

    expect run_command("s apply --batch 2", input: input)
      == CommandResult { exit_code: 2, stdout: "committed 2\n", stderr }
    expect succeed("s scan") == "b\t2\nc\t3\n"
  })
}

test "a lookup that stays open answers each key from the latest commit" with scenarios {
  with_store(() => {
    process = start_command("s lookup")
    process.type_text("a\n")
    expect becomes_true(1s, () => process.stdout() == "a\t1\n")
    _ = succeed("s put a 2")
    process.type_text("a\n")
    expect becomes_true(1s, () => process.stdout() == "a\t1\na\t2\n")
    process.close_input()
    expect process.wait_for_exit(1s) == 0
  })
}

test "only create makes a store" with scenarios {
  with_store(() => {
    expect run_command(each("t get a", "t put a 1", "t recover", "t scan", "t lookup", "t apply"))
      == CommandResult { exit_code: 5, stderr: "pagetree: \"t/pages\": no such file or folder\n" }
  })
}

test "a damaged page is reported, and neither read nor written" with scenarios {
  with_store(() => {
    var pages = read_file_bytes("s/pages") else panic("the store exists")
    pages[4096 + 60] ^= 1
    write_file("s/pages", pages)
    message = "page 1 is torn or unsettled, and the journal doesn't explain it"
    expect run_command(each("s get a", "s scan", "s check", "s put a 2"))
      == CommandResult { exit_code: 4, stderr: "pagetree: the store is damaged: {message}\n" }
  })
}

table Concurrent | arguments: Str {
  get            | "s get a"
  scan           | "s scan"
  check          | "s check"
  put            | "s put a 3"
  put_other      | "s put b 4"
  delete         | "s delete a"
  create         | "s create"
  recover        | "s recover"
}

test "two commands at once act as if one ran after the other" (
  first: Concurrent,
  second: Concurrent,
) with scenarios {
  with_store(() => check_concurrent(first.arguments, second.arguments, reads: [
    "s get a", "s get b",
  ]))
}

test "whatever fails, a change is made or it isn't" with scenarios {
  with_store(() => {
    command = each("s put a {"x".repeat(9000)}", "s delete a")

    // The idle journal differs after a rollback, since that uses up a version.
    check_all_or_nothing(command, reads: ["s scan"], ignored_files: ["s/journal"])
  })
}

test "whatever fails, a store is created or it isn't" with scenarios {
  scenarios.run(main, autostart: false, () => check_all_or_nothing("s create", reads: ["s get a"]))
}
