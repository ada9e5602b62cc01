// Giving back the free pages at the end of a store.
import server/scenarios {
  becomes_true, check_concurrent, main_host, power_loss, run_command, start_command, write_file,
}
import ../main {
  after_each_kill, bytes_in, contents_of, lock_shared, on_machine, set_modes, succeed,
}
import ../retention { Limit }
import ./stores { diary, kept_versions, long_value, with_store }

with scenarios

// Runs the scene with a store named s at version 6, or 7 if it keeps more than one commit. Of its
// eleven pages, the last three are free, and so are two others.
fn with_free_end(limit: Limit, scene: fn()) {
  on_machine(() => {
    expect succeed("s create") == ""
    if limit > 1 { _ = succeed("s keep {limit}") }
    input = "put\ta\t{long_value("x")}\nput\tm\t{long_value("y")}\nput\tz\t{long_value("z")}\n"
      + "put\ta\tsmall\ndelete\tz\n"
    expect succeed("s apply --batch 1", input)
      == "committed 1\ncommitted 2\ncommitted 3\ncommitted 4\ncommitted 5\n"
    scene()
  })
}

fn summary(version: Int, pages: Int, free_pages: Int) -> Text {
  "version: {version}\nkeys: 2\nheight: 2\npages: {pages}\nfree pages: {free_pages}\n"
}

fn pages_in_file() -> Int {
  size = bytes_in("s/pages").size
  expect size % 4096 == 0
  size / 4096
}

test "shrink removes the free pages at the end, and the others are used again" {
  with_free_end(1, () => {
    expect succeed("s check") == summary(6, 11, 5)
    expect run_command("s shrink 2").exit_code == 2
    expect succeed("s shrink") == "pages removed: 3\n"
    expect succeed("s check") == summary(7, 8, 2) and pages_in_file() == 8

    files = contents_of("s")
    expect succeed("s shrink") == "pages removed: 0\n" and contents_of("s") == files
    expect succeed("s apply", "put\ta\t{long_value("z")}\n") == "committed 1\n"
    expect succeed("s check") == summary(8, 8, 0)
    expect succeed("s scan") == "a\t{long_value("z")}\nm\t{long_value("y")}\n"
  })
}

test "a shrink counts among the kept commits only if it removes a page" {
  with_free_end(3, () => {
    reads = ["s scan --at 6", "s check --at 6", "s scan --at 7", "s check --at 7"]
    answers = reads.map(command => succeed(command))
    for removed in [3, 0] {
      expect succeed("s shrink") == "pages removed: {removed}\n"
      expect succeed("s versions") == kept_versions(6, 8, 3) and pages_in_file() == 8
      expect reads.map(command => succeed(command)) == answers
    }

    // The pages that were removed are put to another use.
    _ = succeed("s put q {"q".repeat(40000)}")
    expect succeed("s check --at 7") == answers[3] and succeed("s check --at 8") == summary(8, 8, 2)
  })
}

test "while what's kept is lost, a shrink is refused like any other commit" {
  with_free_end(3, () => {
    write_file("s/kept-pages", "")
    files = contents_of("s")
    expect run_command("s shrink").exit_code == 4 and contents_of("s") == files
    expect succeed("s keep 1") == "" and succeed("s shrink") == "pages removed: 3\n"
  })
}

test "a shrink that removes no page still cuts off what no commit added" {
  with_store(() => {
    write_file("s/pages", concat([bytes_in("s/pages"), diary.repeat(each(1, 200))]))
    expect succeed("s shrink") == "pages removed: 0\n" and pages_in_file() == 2
    expect succeed("s versions") == kept_versions(3, 3, 1)
  })
}

test "a lookup that stays open carries on after its pages are cut off" {
  with_free_end(1, () => {
    _ = succeed("s put z {long_value("z")}")
    process = start_command("s lookup --retries 0")
    process.type_text("a\n")
    expect becomes_true(1s, () => process.stdout() == "a\tsmall\n")

    _ = succeed("s apply", "delete\tm\ndelete\tz\n")
    expect succeed("s shrink") == "pages removed: 9\n"
    process.type_text("z\na\n")
    process.close_input()
    expect process.wait_for_exit(1s) == 0 and process.stdout() == "a\tsmall\nz\na\tsmall\n"
  })
}

test "whatever fails, a shrink is made or it isn't" {
  with_free_end(1, () => {
    is_garbling = each(false, true)
    main_host().edit_disk((edit disk) => disk.garbles_torn_writes = is_garbling)
    rows = succeed("s scan")

    // Any power cut comes before the reads, since it may undo a commit that wasn't acknowledged.
    is_cut = each(false, true)
    written =
      simulate(except: if is_cut { [] } else { [:power_loss] }, () => run_command("s shrink"))
    if is_cut { power_loss() }

    seen = succeed("s check")
    is_made = seen == summary(7, 8, 2)
    expect is_made or (seen == summary(6, 11, 5) and written.exit_code != 0)
    expect succeed("s scan") == rows

    _ = succeed("s recover")
    power_loss()
    expect succeed("s check") == seen and succeed("s scan") == rows
    expect pages_in_file() == if is_made { 8 } else { 11 }
  })
}

test "wherever a shrink is killed, readers see one commit, and the next shrink does what's left" {
  limit = each(1, 3)
  with_free_end(limit, () => {
    (rows, before) = (succeed("s scan"), succeed("s check"))
    version = if limit == 1 { 6 } else { 7 }
    after_each_kill(
      () => run_command("s shrink"),
      () => {
        set_modes(0o555, 0o444)
        seen = succeed("s check")
        is_made = seen != before
        if is_made { expect seen == summary(version + 1, 8, 2) }
        if limit > 1 or not is_made { expect succeed("s check --at {version}") == before }
        {
          _lock = lock_shared("pages")
          expect succeed("s check") == seen and succeed("s check --at latest") == seen
          expect succeed("s scan") == rows
        }

        set_modes(0o755, 0o644)
        expect succeed("s shrink") == "pages removed: {if is_made { 0 } else { 3 }}\n"
        expect pages_in_file() == 8 and succeed("s scan") == rows
        expect succeed("s check").ends_with("pages: 8\nfree pages: 2\n")
      },
    )
  })
}

test "a shrink and another command at once act as if one ran after the other" {
  with_free_end(1, () => {
    other = each("s shrink", "s put z {long_value("z")}", "s delete m", "s check", "s scan")
    check_concurrent("s shrink", other, reads: ["s scan", "s check"])
  })
}
