// The stores that several of these files start from, and what commands print of them.
import io
import server/scenarios { CommandResult, run_command, write_file }
import ../main { Contents, contents_of, on_disk, on_machine, succeed, write_store }

// Runs the scene with a store named s, in which a is 1 and b is 2.
pub fn with_store(scene: fn()) {
  on_machine(() => {
    for command in ["s create", "s put a 1", "s put b 2"] { _ = succeed(command) }
    scene()
  })
}

// Changes that give each of a dozen keys this value, padded so that the keys take several pages.
pub fn set_all(value: Str, padding: Size) -> Text {
  List.filled_by(12, index => "put\tk{index.zero_pad(2)}\t{value.pad_end(padding, '.')}\n").join("")
}

// The first letter of each value that `set_all` put.
pub fn letters(scanned: Str) -> Text { scanned.lines().map(line => line[4..5]).join("") }

pub fn with_tall_store(scene: fn()) {
  on_machine(() => {
    _ = succeed("s create")
    _ = succeed("s apply", set_all("a", 900))
    scene()
  })
}

pub fn write_b() -> CommandResult { run_command("s apply", input: set_all("b", 1500)) }

// Runs the scene with a store named s, in which the keys k0000 to k0999 are all old.
pub fn with_thousand_keys(scene: fn()) {
  on_machine(() => {
    _ = succeed("s create")
    _ = succeed("s apply", List.filled_by(1000, key => "put\tk{key.zero_pad(4)}\told\n").join(""))
    scene()
  })
}

pub fn long_value(letter: Str) -> Text { letter.repeat(9000) }

pub type Past = one_commit | kept_commits | dead_writer

// Makes a store whose values start with its name.
pub fn store_with(past: Past, name: Str) -> Contents {
  _ = succeed("{name} create")
  fill = "put z {name.repeat(5000)}"
  match past {
    :one_commit => _ = succeed("{name} {fill}")
    :kept_commits => for command in ["keep 9", "put a {name}", fill] {
      _ = succeed("{name} {command}")
    }
    :dead_writer =>
      write_file("{name}/journal", "{name}: the very first journal was never finished.\n")
  }

  contents_of(name)
}

// What the command prints and leaves if nothing is moved.
pub fn undisturbed(command: Str, contents: Contents) -> (CommandResult, Contents) {
  write_store("alone", contents)
  outcome = (run_command("alone {command}", input: "a\nz\n"), contents_of("alone"))
  on_disk(() => io.remove_tree("alone"))
  outcome
}

pub const diary = "Monday: walked to the harbor, and saw the boats come in.\n"

pub fn kept_versions(oldest: Int, latest: Int, limit: Int) -> Text {
  "oldest: {oldest}\nlatest: {latest}\nkeep: {limit}\n"
}

pub const not_kept = CommandResult { exit_code: 6, stderr: "pagetree: that commit is not kept\n" }
