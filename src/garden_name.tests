import server/scenarios { main_host, run_command }
import ./testing/machine { Window, files, on_machine }

with scenarios

test "a name can be 1 to 20 letters and digits, and XDG_STATE_HOME comes before HOME" {
  on_machine(() => {
    name = each("0", "help", "abcdefghijklmnopqz09")
    expect Window.new("XDG_STATE_HOME=/state {name}").leave(:quit) == 0
    expect files() == ["/state/three-robots/{name}.garden", "/state/three-robots/{name}.lock"]
  })
}

test "a bad name exits with 2, and makes no file" {
  on_machine(() => {
    name = each("../x", "Home", "abcdefghijklmnopqrstu", "''", "a.b", "é", "one two")
    expect run_command(name, has_terminal: true).exit_code == 2
    expect files().is_empty()
  })
}

test "--help says how to name a garden, and makes no file or folder" {
  on_machine(() => {
    folders = main_host().edit_disk(disk => disk.folders)
    usage = run_command("--help")
    expect usage.exit_code == 0 and usage.stdout.starts_with("usage: robots [GARDEN]")
    expect files().is_empty() and main_host().edit_disk(disk => disk.folders) == folders
  })
}
