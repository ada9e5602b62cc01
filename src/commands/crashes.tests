// Kills, power cuts and disk errors during a commit, and what readers and recovery then see.
import server/scenarios {
  CommandResult, check_all_or_nothing, main_host, power_loss, run_command, write_file,
}
import ../main {
  Stage, at_each_operation, crash_syncing, kill_syncing, on_machine, run_killed, set_modes, succeed,
}
import ./stores { letters, set_all, with_store, with_tall_store, write_b }

with scenarios

test "whatever fails, a change is made or it isn't" {
  with_store(() => {
    command = each("s put a {"x".repeat(9000)}", "s delete a")

    // The idle journal differs after a rollback, since that uses up a version.
    check_all_or_nothing(command, reads: ["s scan"], ignored_files: ["s/journal"])
  })
}

test "whatever fails, a transaction that splits or merges pages is made or it isn't" {
  with_tall_store(() => {
    is_garbling = each(false, true)
    main_host().edit_disk((edit disk) => disk.garbles_torn_writes = is_garbling)
    deletes = List.filled_by(10, index => "delete\tk{index.zero_pad(2)}\n").join("")
    input = each(set_all("b", 1500), deletes)
    check_all_or_nothing("s apply", input: input, reads: ["s scan"], ignored_files: ["s/journal"])
  })
}

test "recover says whether it undid a transaction or finished it" {
  with_store(() => {
    (stage, report, value) = each(
      (Stage.pages, "rolled back an unfinished transaction\n", "1\n"),
      (:header, "finished a committed transaction\n", "9\n"),
    )
    kill_syncing(stage, "s put a 9")
    expect succeed("s recover") == report and succeed("s get a") == value
  })
}

fn expect_readers_agree_with_recovery(written: CommandResult) {
  set_modes(0o555, 0o444)
  expect run_command("s recover").exit_code == 5
  (seen, checked) = (succeed("s scan"), succeed("s check"))
  if written.exit_code == 0 or letters(seen) != "a".repeat(12) {
    expect letters(seen) == "b".repeat(12)
  }

  set_modes(0o755, 0o644)
  _ = succeed("s recover")
  power_loss()
  expect succeed("s scan") == seen and succeed("s check") == checked
}

// The next two tests have the power cuts, before the reader runs and after.
test "after a writer dies, a user who can't write sees what recovery will keep" {
  with_tall_store(
    () => expect_readers_agree_with_recovery(simulate(except: [:power_loss], write_b))
  )
}

test "after a power cut, a user who can't write sees what recovery will keep" {
  with_tall_store(() => {
    written = simulate(write_b)
    power_loss()
    expect_readers_agree_with_recovery(written)
  })
}

// README.md gives this as a limit. No reader can tell whether the header is on the disk.
test "a power cut undoes all of a commit whose writer was killed while syncing it" {
  with_tall_store(() => {
    faults = "{crash_syncing(:header)}, power_loss(end_of_command, 1)"
    written = run_killed(faults, "s apply", set_all("b", 1500))
    expect letters(succeed("s scan")) == "b".repeat(12)
    expect letters(succeed("s scan")) == "a".repeat(12)
    expect_readers_agree_with_recovery(written)
  })
}

test "a power cut never undoes what a reader saw under a live writer" {
  with_store(() => {
    at_each_operation(
      () => run_command("s put a 9"),
      _ => {
        value = succeed("s get a")
        power_loss()
        value
      },
      (_, seen) => if seen != "1\n" { expect succeed("s get a") == "9\n" },
    )
  })
}

// Changes that give each of 400 keys a page of this letter.
fn set_many(letter: Str) -> Text {
  List.filled_by(400, index => "put\t{index.zero_pad(3)}\t{letter.repeat(3000)}\n").join("")
}

// An index of more than 341 pages is longer than a page, and is read in another way.
test "after a writer dies in a transaction of many pages, readers see all of it or none" {
  on_machine(() => {
    _ = succeed("s create")
    _ = succeed("s apply", set_many("a"))
    (stage, kept) = each((Stage.pages, "a"), (:header, "b"))
    kill_syncing(stage, "s apply", set_many("b"))

    seen = succeed("s scan")
    expect letters(seen) == kept.repeat(400)
    _ = succeed("s recover")
    expect succeed("s scan") == seen
  })
}

// An earlier build wrote these, and was killed before it committed a change to a. They have a
// branch, a spill page and a free page. If this fails, people's stores can no longer be read.
const golden_pages: [u8] = embed "../golden/pages"
const golden_journal: [u8] = embed "../golden/journal"

test "a store that an earlier build left can be read and recovered" {
  with_store(() => {
    write_file("s/pages", golden_pages)
    write_file("s/journal", golden_journal)
    rows = "a\t{"a".repeat(2500)}\nb\t{"b".repeat(2500)}\nlong\t{"l".repeat(5000)}\n"
    expect succeed("s scan") == rows
    expect succeed("s recover") == "rolled back an unfinished transaction\n"
    expect succeed("s scan") == rows
    expect succeed("s check") == "version: 3\nkeys: 3\nheight: 2\npages: 7\nfree pages: 1\n"
  })
}
