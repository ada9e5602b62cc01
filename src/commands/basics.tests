// Putting, deleting and reading keys, by arguments and by lines.
import server/scenarios { CommandResult, run_command }
import ../main { on_machine, succeed }
import ./stores { with_store }

with scenarios

test "keys can be put, replaced, read and deleted" {
  with_store(() => {
    for command in ["s put a -5", "s delete b", "s delete b", "s create"] { _ = succeed(command) }
    expect succeed("s get a") == "-5\n"
    expect run_command("s get b") == CommandResult { exit_code: 1 }
    expect succeed("s recover") == "nothing to recover\n"
    expect succeed("s check") == "version: 5\nkeys: 1\nheight: 1\npages: 2\nfree pages: 0\n"
    expect run_command("s get a --stats").stderr
      == "pages read: 1\ntaken from the journal: 0\nraces lost: 0\nlevels backed up: 0\n"
  })
}

test "apply, scan and lookup work with lines" {
  with_store(() => {
    expect succeed("s apply", "put\tc\tx\\ty\ndelete\ta\nput\t\t\nput\td\t4\n") == "committed 4\n"
    expect succeed("s scan") == "\t\nb\t2\nc\tx\\ty\nd\t4\n"
    expect succeed("s scan --from b --before d") == "b\t2\nc\tx\\ty\n"
    expect succeed("s scan --from d --before b") == ""
    expect succeed("s lookup", "d\na\n\n") == "d\t4\na\n\t\n"
    expect succeed("s get c") == "x\ty\n"
    expect succeed("s apply") == "committed 0\n"
  })
}

test "keys are in byte order, are escaped only in lines, and may look like options" {
  on_machine(() => {
    _ = succeed("s create")
    input = "put\té\t3\nput\tb\t2\nput\ta\\\\\tback\nput\ta\\tb\tone\\ntwo\nput\tZed\t\n"
      + "put\t\tempty key\nput\tc\tgone\n"
    expect succeed("s apply", input) == "committed 7\n"
    expect succeed("s put -- -h --help") == "" and succeed("s delete c") == ""

    expect succeed("s scan --from=-h --before é")
      == "-h\t--help\nZed\t\na\\tb\tone\\ntwo\na\\\\\tback\nb\t2\n"
    expect succeed("s get 'a\tb'") == "one\ntwo\n"
    expect run_command("s get c") == CommandResult { exit_code: 1 }
  })
}

test "a bad line stops apply, and none of its batch is committed" {
  with_store(() => {
    input = "delete\ta\nput\tc\t3\ndelete\tb\ndelete\t\\\n"
    stderr = "pagetree: line 4: a backslash has to be followed by t, n, r or another backslash\n"
    expect run_command("s apply", input: input) == CommandResult { exit_code: 2, stderr }
    expect succeed("s scan") == "a\t1\nb\t2\n"

    expect run_command("s apply --batch 2", input: input)
      == CommandResult { exit_code: 2, stdout: "committed 2\n", stderr }
    expect succeed("s scan") == "b\t2\nc\t3\n"
  })
}

fn no_newline(line_number: Int) -> Text {
  "pagetree: line {line_number}: the line has no newline, so it may have been cut short\n"
}

test "apply refuses a last line with no newline, and lookup answers one" {
  on_machine(() => {
    _ = succeed("s create")
    expect succeed("s apply", "put\tbalance\t12500\nput\tlimit\t900\nput\tuser:12\tkeep\n")
      == "committed 3\n"
    expect run_command("s apply", input: "put\tbalance\t7\nput\tlimit\t90")
      == CommandResult { exit_code: 2, stderr: no_newline(2) }
    expect run_command(
      "s apply --batch 2",
      input: "put\ta\t1\nput\tb\t2\nput\tc\t3\ndelete\tuser:12",
    ) == CommandResult { exit_code: 2, stdout: "committed 2\n", stderr: no_newline(4) }
    expect succeed("s apply") == "committed 0\n"
    expect succeed("s lookup", "c\nuser:12\nlimit") == "c\nuser:12\tkeep\nlimit\t900\n"
    expect succeed("s scan") == "a\t1\nb\t2\nbalance\t12500\nlimit\t900\nuser:12\tkeep\n"
  })
}

test "wherever its input is cut, apply commits only whole lines, and no batch with a cut one" {
  with_store(() => {
    input = "put\ta\t34\ndelete\tbb\nput\tc\t\\n\n"
    states = ["a\t1\nb\t2\n", "a\t34\nb\t2\n", "a\t34\nb\t2\n", "a\t34\nb\t2\nc\t\\n\n"]
    (given, batch) = (input[..each(0..=input.size)], each(1..=4))
    result = run_command("s apply --batch {batch}", input: given)

    whole_lines = given.count("\n")
    is_cut = not given.is_empty() and not given.ends_with("\n")
    kept = if is_cut { whole_lines - whole_lines % batch } else { whole_lines }
    expect succeed("s scan") == states[kept]
    expect (result.exit_code, result.stderr)
      == if is_cut { (2, no_newline(whole_lines + 1)) } else { (0, "") }
    expect result.stdout.lines().last()
      == if is_cut and kept == 0 { none } else { "committed {kept}" }
  })
}
