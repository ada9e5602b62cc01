// Commands that run at the same time.
import tasks
import server/scenarios {
  CommandResult, HostProcess, becomes_true, check_concurrent, run_command, start_command,
}
import ../main { at_each_operation, on_machine, succeed }
import ./stores { letters, long_value, set_all, with_store, with_tall_store }

with scenarios

table Concurrent | arguments: Str {
  get            | "s get a"
  scan           | "s scan"
  check          | "s check"
  put            | "s put a 3"
  put_other      | "s put b 4"
  delete         | "s delete a"
  create         | "s create"
  recover        | "s recover"
  keep           | "s keep 2"
  versions       | "s versions"
}

test "two commands at once act as if one ran after the other" (
  first: Concurrent,
  second: Concurrent,
) {
  set_time_limit(120s)
  with_store(() => check_concurrent(first.arguments, second.arguments, reads: [
    "s get a", "s get b",
  ]))
}

test "two writers and two readers can all run at once" {
  with_tall_store(() => {
    keys = "k00\nk11\nk00\nk11\n"
    results = simulate(only: [], () => tasks.map_index(4, index => match index {
      0 => succeed("s apply", set_all("b", 1500))
      1 => succeed("s apply", set_all("c", 10))
      2 => succeed("s scan")
      else => succeed("s lookup", keys)
    }))

    scanned = results[2].lines().map(line => line[..3])
    expect scanned.join(" ") == List.filled_by(12, index => "k{index.zero_pad(2)}").join(" ")

    // Once a reader has seen a commit, it never sees an earlier one.
    last = letters(succeed("s scan"))
    expect last == "b".repeat(12) or last == "c".repeat(12)
    order = if last.starts_with("b") { "acb" } else { "abc" }
    for seen in results[2..] {
      expect letters(seen).bytes
        .map(letter => order.find(letter) else panic("it was put"))
        .is_sorted()
    }

    _ = succeed("s check")
  })
}

test "a reader that's overtaken retries, or says that the store is busy if it may not" {
  with_store(() => {
    (old_value, new_value) = (long_value("o"), long_value("n"))
    _ = succeed("s put a {old_value}")
    retries = each(0, 1)
    var outcomes = List<CommandResult>()
    at_each_operation(
      () => run_command("s get a --retries {retries}"),
      _ => succeed("s put a {new_value}"),
      (result, _) => outcomes.push_unique(result),
    )

    busy = CommandResult { exit_code: 3, stderr: "pagetree: the store is busy\n" }
    var expected: List<CommandResult> = [CommandResult { stdout: "{new_value}\n" }]
    if retries == 0 { expected.push(busy) }
    expected.push(CommandResult { stdout: "{old_value}\n" })
    expect outcomes == expected
  })
}

test "a check that's overtaken starts again, or says that the store is busy if it may not" {
  with_store(() => {
    retries = each(0, 1)
    var exit_codes = List<Int>()
    at_each_operation(
      () => run_command("s check --retries {retries}"),
      _ => succeed("s put a 1"),
      (result, _) => exit_codes.push_unique(result.exit_code),
    )

    expect exit_codes == if retries == 0 { [0, 3] } else { [0] }
  })
}

test "a lookup that stays open answers each key from the latest commit" {
  with_store(() => {
    process = start_command("s lookup")
    process.type_text("a\n")
    expect becomes_true(1s, () => process.stdout() == "a\t1\n")
    _ = succeed("s put a 2")
    process.type_text("a\n")
    expect becomes_true(1s, () => process.stdout() == "a\t1\na\t2\n")
    process.close_input()
    expect process.wait_for_exit(1s) == 0
  })
}

// Keys this long leave room for few in a page, so sixteen make a tree of five levels.
fn long_key(number: Int) -> Text { "{"k".repeat(2000)}{number.zero_pad(3)}" }

fn delete_long_keys(from: Int, to: Int) {
  input = List.filled_by(to - from, index => "delete\t{long_key(from + index)}\n").join("")
  expect succeed("s apply", input) == "committed {to - from}\n"
}

// Asks a lookup that's open, and then a fresh one.
fn expect_answer(process: HostProcess, number: Int, answer: Str) {
  (question, earlier) = ("{long_key(number)}\n", process.stdout())
  process.type_text(question)
  expect becomes_true(1s, () => process.stdout() == earlier + answer)
  expect succeed("s lookup", question) == answer
}

test "a lookup that stays open carries on after runs of keys are deleted" {
  on_machine(() => {
    records = List.filled_by(16, number => "{long_key(number)}\tv{number}\n")
    expect succeed("s create") == ""
    expect succeed("s apply", records.map(line => "put\t{line}").join("")) == "committed 16\n"

    process = start_command("s lookup")
    expect_answer(process, 7, records[7])
    delete_long_keys(1, 6)
    expect_answer(process, 3, "{long_key(3)}\n")
    delete_long_keys(0, 10)
    expect_answer(process, 11, records[11])
    expect_answer(process, 7, "{long_key(7)}\n")
    process.close_input()
    expect process.wait_for_exit(1s) == 0
    expect succeed("s scan") == records[10..].join("")
  })
}
