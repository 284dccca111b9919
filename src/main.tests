// These tests run the real main on a fake terminal. Time is simulated, so waiting takes no time.
import sockets { FakeSignals }
import system { FakeDisk, FakeEnv, FakeLog, FakeStdin, FakeStdout }
import unix { FakeProcess, FakeTerminal, OperatingSystem, Process }

with Env = FakeEnv { vars: Map.of_pairs([("HOME", "/home/ann")]) },
  Fs, Disk, FileInfo, FileControl = FakeDisk.new(),
  Log = FakeLog.new(),
  Process = FakeProcess.new(),
  Signals = FakeSignals.new(),
  Stdin = FakeStdin { input: [], stays_open: true },
  Stdout, Console = FakeStdout.new(),
  Terminal = FakeTerminal.new()

test "q and y quit, and the terminal is put back" {
  // If the q were lost, the program would rightly keep running.
  run_as_written()
  Stdin.after(1s, "2")
  Stdin.after(2s, "qy")
  expect main() == 0 and Terminal.mode is :normal
  expect Stdout.out.contains("tomato bed")
}

test "on a terminal that's too small, q still asks, n stays and y leaves" {
  run_as_written()
  (Terminal.columns, Terminal.rows) = (60, 20)
  started = Clock.monotonic()
  for second, key in ["q", "n", "y", "q", "y"] { Stdin.after(1s * (second + 1), key) }
  expect main() == 0 and Clock.monotonic() - started >= 5s
  expect Stdout.out.contains("Leave the greenhouse?")
}

test "Ctrl-C isn't a success" {
  run_as_written()
  Terminal.columns = each(80, 60)
  Stdin.after(1s, "\x03")
  expect main() == 130
}

test "the terminal is put back after SIGTERM" {
  run_as_written()  // If the signal were lost, the program would rightly keep running.
  Signals.after(1s, :term)
  _ = main()
  expect Terminal.mode is :normal and Signals.exit_signal == :term
}

test "it says so if there's no terminal" {
  Terminal.attached = false
  expect main() == 1 and Log.lines.any(line => line.contains("can't use the terminal"))
}

type RunningOn { system: OperatingSystem }

RunningOn is Process {
  fn system(self) -> OperatingSystem { @system }
  forward pid,
    user,
    group,
    identity,
    groups,
    is_alive,
    resource_limit,
    priority,
    host_name,
    program_name,
    program_path,
    uname,
    cpu_count,
    cpus,
    resource_usage,
    read_clock
}

test "gardens go in XDG_STATE_HOME, or else on Windows alone in LOCALAPPDATA, or else under HOME" {
  run_as_written()
  running_on = each(OperatingSystem.all)
  (has_xdg, has_local) = (each(false, true), each(false, true))
  if has_xdg { Env.vars["XDG_STATE_HOME"] = "/xdg" }
  if has_local { Env.vars["LOCALAPPDATA"] = "/local" }
  Stdin.after(1s, "qy")
  with Process = RunningOn { system: running_on } { expect main() == 0 }

  state = match (has_xdg, has_local, running_on) {
    (true, _, _) => "/xdg"
    (false, true, :windows) => "/local"
    else => "/home/ann/.local/state"
  }

  expect Fs.files.keys().sorted()
    == ["garden", "lock"].map(kind => "{state}/three-robots/home.{kind}")
}
