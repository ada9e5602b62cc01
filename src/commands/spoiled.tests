// Pages and journals that have been spoiled.
import server/scenarios { CommandResult, run_command, write_file }
import ../main { Stage, bytes_in, contents_of, kill_syncing, succeed }
import ./stores { with_store, with_thousand_keys }

with scenarios

test "a damaged page is reported, and neither read nor written" {
  with_store(() => {
    var pages = bytes_in("s/pages")
    pages[4096 + 60] ^= 1
    write_file("s/pages", pages)
    message = "page 1 is torn or unsettled, and the journal doesn't explain it"
    expect run_command(each("s get a", "s scan", "s check", "s put a 2", "s shrink"))
      == CommandResult { exit_code: 4, stderr: "pagetree: the store is damaged: {message}\n" }
  })
}

// Kills a put at this stage, and flips a bit of its journal, which has two images.
fn spoil_journal_of_put(stage: Stage, at: Size) {
  kill_syncing(stage, "s put k0500 new")
  var bytes = bytes_in("s/journal")
  bytes[at] ^= 1
  write_file("s/journal", bytes)
}

const in_heading = 10
const in_leaf_image = 2 * 4096 + 100
const in_index = 3 * 4096 + 5

test "a spoiled journal that a page depends on stops every write, and nothing changes" {
  with_thousand_keys(() => {
    spoil_journal_of_put(:pages, each(in_heading, in_index, in_leaf_image))
    (files, refusal) = (contents_of("s"), run_command("s get k0500"))
    expect refusal.exit_code == 4 and refusal.stderr.contains("damaged: page ")
    for command in ["s recover", "s put k0000 new", "s delete k0999", "s apply", "s shrink"] {
      expect run_command(command) == refusal
      expect contents_of("s") == files
    }
  })
}

test "a commit that was sealed isn't said to be rolled back when its journal is spoiled" {
  with_thousand_keys(() => {
    spoil_journal_of_put(:seals, each(in_heading, in_index))
    expect succeed("s recover") == "finished a committed transaction\n"
    expect succeed("s get k0500") == "new\n"
  })
}

test "a journal that no page depends on is discarded" {
  with_store(() => {
    write_file("s/journal", "This journal was never finished, and no page depends on it.\n")
    expect succeed("s recover") == "rolled back an unfinished transaction\n"
    expect succeed("s recover") == "nothing to recover\n"
    expect succeed("s scan") == "a\t1\nb\t2\n"
  })
}

test "giving up on a spoiled journal lets writes reach the pages that are sound" {
  with_thousand_keys(() => {
    spoil_journal_of_put(:pages, in_index)
    write_file("s/journal", bytes_in("s/journal")[..each(0, 40)])
    expect succeed("s recover") == "nothing to recover\n"
    expect succeed("s put k0000 new") == "" and succeed("s get k0000") == "new\n"
    expect run_command(each("s get k0500", "s put k0500 new", "s check")).exit_code == 4
  })
}
