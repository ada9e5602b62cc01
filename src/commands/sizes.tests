// Large values, long keys and a store that's full.
import server/scenarios { CommandResult, read_file_bytes, run_command, write_file }
import ../header
import ../main { bytes_in, on_machine, succeed }
import ./stores { with_store }

with scenarios

test "a large value is kept like any other" {
  on_machine(() => {
    video = "x".repeat(70_000)
    expect succeed("s create") == "" and succeed("s keep 4") == ""
    input = "put\ta\t1\nput\tvideo\t{video}\nput\twork:1\tx\nput\tlog:1\tv\n"
      + "put\tvideo\tsmall\ndelete\twork:1\n"
    expect succeed("s apply --batch 2", input) == "committed 2\ncommitted 4\ncommitted 6\n"

    expect succeed("s lookup --at 4", "zone:1\nvide\nvideo\nvideo0\nwork:1\na\n")
      == "zone:1\nvide\nvideo\t{video}\nvideo0\nwork:1\tx\na\t1\n"
    expect succeed("s scan") == "a\t1\nlog:1\tv\nvideo\tsmall\n"
  })
}

test "a large value slows no work on the keys around it" {
  on_machine(() => {
    _ = succeed("s create")
    _ = succeed("s apply", "put\tvideo\t{"x".repeat(2_000_000)}\n")
    for key in ["zone:1", "a", "vide", "video0"] {
      expect run_command("s get {key} --stats").stderr.starts_with("pages read: 2\n")
    }

    _ = succeed("s keep 100")
    for round in 1..=10 {
      for command in ["s put work:{round} x", "s delete work:{round}"] { _ = succeed(command) }
    }

    expect (read_file_bytes("s/kept-pages")?.size else 0) < 500_000
  })
}

test "long keys are kept like any others" {
  on_machine(() => {
    query = "query:{"x".repeat(4100)}"
    expect succeed("s create") == "" and succeed("s keep 4") == ""
    input = "put\ta\t1\nput\t{query}1\tv\nput\t{query}2\tv\ndelete\t{query}1\n"
      + "put\tlog:1\tv\nput\tlog:2\tv\n"
    expect succeed("s apply --batch 2", input) == "committed 2\ncommitted 4\ncommitted 6\n"

    expect succeed("s lookup --at 4", "log:1\n{query}1\n{query}2\na\n")
      == "log:1\n{query}1\n{query}2\tv\na\t1\n"
    expect succeed("s scan") == "a\t1\nlog:1\tv\nlog:2\tv\n{query}2\tv\n"
  })
}

test "a write that needs a page when every number is taken fails, and changes nothing" {
  with_store(() => {
    var pages = bytes_in("s/pages")
    full = header.Header { page_count: (1 << 32) - 1, first_free: none }
    pages[..4096].copy_from(full.to_page(3).settled_bytes(header.number))
    write_file("s/pages", pages)
    expect run_command("s put a {"x".repeat(9000)}")
      == CommandResult { exit_code: 5, stderr: "pagetree: the store has no page numbers left\n" }
    expect read_file_bytes("s/pages") == pages
  })
}
