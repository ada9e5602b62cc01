// Making a store, and leaving alone what isn't one.
import server/scenarios {
  CommandResult, check_all_or_nothing, check_concurrent, power_loss, read_file_bytes, run_command,
  write_file,
}
import ../main { on_machine, succeed }
import ./stores { diary, with_store }

with scenarios

test "only create makes a store" {
  with_store(() => {
    expect run_command(
      each(
        "t get a",
        "t put a 1",
        "t recover",
        "t scan",
        "t lookup",
        "t apply",
        "t keep 2",
        "t shrink",
        "t versions",
      )
    ) == CommandResult { exit_code: 5, stderr: "pagetree: \"t/pages\": no such file or folder\n" }
  })
}

test "create doesn't replace somebody's file named journal" {
  on_machine(() => {
    write_file("s/journal", diary)
    expect run_command("s create").exit_code == 5
    expect read_file_bytes("s/journal") == diary.bytes
  })
}

test "files that only have a store's names aren't taken for one, and aren't cut" {
  on_machine(() => {
    for name in ["pages", "journal"] { write_file("s/{name}", diary) }
    expect run_command(each("s create", "s put a 1", "s recover", "s keep 2", "s shrink")).exit_code
      == 4
    expect read_file_bytes("s/journal") == diary.bytes
  })
}

test "check calls files that only have a store's names damaged" {
  on_machine(() => {
    for name in ["pages", "journal"] { write_file("s/{name}", diary) }
    result = run_command("s check")
    expect result.exit_code == 4 and result.stdout == "" and result.stderr.contains("damaged")
  })
}

test "in a folder with no store, a write changes no file, and succeeds only by making a store" (
  pages: List<u8>?,
  journal: List<u8>?,
) {
  on_machine(() => {
    start = diary.repeat(each(0, 1, 200))
    var files = Map<Text, List<u8>>()
    if pages is some(rest) { files["s/pages"] = concat([start, rest]) }
    if journal is some(rest) { files["s/journal"] = concat([start, rest]) }
    for name, contents in files { write_file(name, contents) }

    for command in ["s put a 1", "s delete a", "s apply", "s shrink", "s recover", "s create"] {
      expect (run_command(command).exit_code == 0) == (files.is_empty() and command == "s create")
      for name, contents in files { expect read_file_bytes(name) == contents }
    }
  })
}

test "two commands that create the same store both succeed" {
  on_machine(() => check_concurrent("s create", "s create", reads: ["s get a"]))
}

test "whatever fails, a store is created or it isn't" {
  on_machine(() => check_all_or_nothing("s create", reads: ["s get a"]))
}

test "a commit is durable even in a store whose creation was cut short" {
  on_machine(() => {
    _ = simulate(() => run_command("s create"))
    if run_command("s put a 1").exit_code == 0 {
      power_loss()
      expect succeed("s get a") == "1\n"
    }
  })
}
