// These tests run the real main on a fake terminal. Time is simulated, so waiting takes no time.
import sockets { FakeSignals }
import system { FakeDisk, FakeEnv, FakeLog, FakeStdin, FakeStdout }
import unix { FakeTerminal }
import extra/tui
import ./player { ctrl_c, right }
import ./tables { port_town, textbook_file }

with Env = FakeEnv.new(),
  Fs, Disk, FileInfo, FileControl = FakeDisk.new(),
  Log = FakeLog.new(),
  Signals = FakeSignals.new(),
  Stdin = FakeStdin { input: [], stays_open: true },
  Stdout, Console = FakeStdout.new(),
  Terminal = FakeTerminal.new()

test "q quits, and the terminal is put back" {
  // If the q were lost, the program would rightly keep running.
  run_as_written()
  Stdin.after(1s, "+")
  Stdin.after(2s, "q")
  expect main() == 0 and Terminal.mode is :normal
  expect Stdout.out.contains("Sawmills")
}

test "Ctrl-C isn't a success" {
  run_as_written()
  Stdin.after(1s, ctrl_c)
  expect main() == 130
}

test "the terminal is put back after SIGTERM" {
  run_as_written()  // If the signal were lost, the program would rightly keep running.
  Signals.after(1s, :term)
  _ = main()
  expect Terminal.mode is :normal and Signals.exit_signal == :term
}

test "it says so if there's no terminal" {
  Terminal.attached = false
  expect main() == 1 and Log.lines.any(line => line.contains("can't use the terminal"))
}

// Only the cells that change are sent, so the output has to be played on a terminal to be read.
fn last_screen() -> Text {
  (drawing, _) = Stdout.out.cut_bytes("\x1b[?1049l")
  var screen = tui.Pane.new(80, 24, 0)
  _ = screen.push(drawing)
  screen.frame(0).text()
}

const mill_town = "Mill Town,Mills\nMills,1\nImports,0\nTotal output,4\n"

test "the tables on the command line become scenarios A and B" {
  run_as_written()
  io.save("a.csv", mill_town)
  io.save("b.csv", "Pit Town,Mills\nMills,1\nTotal output,2")
  Env.arguments = ["a.csv", "b.csv"]
  Stdin.after(1s, "c")
  Stdin.after(2s, "q")
  expect main() == 0 and last_screen().contains("B makes $66.67 more than A")
  expect not Stdout.out.contains("You edited")
}

test "a table that can't be read is reported before the screen opens" {
  run_as_written()
  io.save("bad.csv", "T,Mills\nMills,1,2")
  (file, message) = each(
    ("bad.csv", `ripple: bad.csv: line 2: expected 1 amount after "Mills", but found 2`),
    ("gone.csv", "ripple: gone.csv: no such file or folder"),
  )
  Env.arguments = [file]
  expect main() == 1 and Log.lines == [message] and Stdout.out.is_empty()
}

test "a table with several faults is refused for the first" {
  run_as_written()
  (text, problem) = each(
    (
      "T,Mills\nMills,x\nFarms,1",
      `line 2: "x", under "Mills", isn't a number from 0 to under a trillion, with at most 6 decimal places`,
    ),
    (
      "T,Mills\nMills,1\nFarms,1",
      `line 3: "Farms" isn't an industry in the first line, Wages, Imports or Total output`,
    ),
    ("T,Mills\nMills,1", `there's no row for "Total output"`),
    ("T,Mills,\nMills,1,\nTotal output,2,", "line 1: an industry needs a name"),
  )

  io.save("a.csv", text)
  Env.arguments = ["a.csv"]
  expect main() == 1 and Log.lines == ["ripple: a.csv: {problem}"]
}

test "a table with the outside world as an industry is refused, with what to do" {
  run_as_written()
  io.save("port.csv", port_town)
  Env.arguments = ["port.csv"]
  Stdin.after(1s, "q")
  expect main() == 1 and Stdout.out.is_empty()
  expect Log.lines == [
    `ripple: port.csv: line 1: "Rest of world" is outside the region, so it can't be an industry. Call the row Imports and the column Exports`,
  ]
}

test "an edited table is printed however the run ends, and its file is left alone" {
  run_as_written()
  io.save("a.csv", mill_town)
  Env.arguments = ["a.csv"]
  Stdin.after(1s, "t2.5\r")
  Stdin.after(2s, each("q", ctrl_c))
  _ = main()
  expect Stdout.out.ends_with("\nMill Town,Mills\nMills,2.5\nImports,0\nTotal output,4\n\n")
  expect io.read_text("a.csv") == mill_town
}

test "an edited table is printed even if another has taken its place" {
  run_as_written()
  io.save("a.csv", mill_town)
  Env.arguments = ["a.csv"]
  Stdin.after(1s, "t2.5\r")
  Stdin.after(2s, each("o\r", "sd"))
  Stdin.after(3s, "q")
  expect main() == 0
  expect Stdout.out.ends_with("\nMill Town,Mills\nMills,2.5\nImports,0\nTotal output,4\n\n")
}

test "a textbook's table is printed only once it's edited, and then plainly" {
  run_as_written()
  io.save("a.csv", textbook_file)
  Env.arguments = ["a.csv"]
  is_edited = each(false, true)
  if is_edited { Stdin.after(1s, "t{right}1,250.50\rr") }
  Stdin.after(2s, "q")
  expect main() == 0 and last_screen().contains(if is_edited { "168.51" } else { "151.82" })
  expect Stdout.out.contains("You edited") == is_edited
  expect Stdout.out.ends_with(
    "\nTwo Rivers,Farms,Factories\nFarms,150,1250.5\nFactories,200,100\nImports,0,0\nTotal output,1000,2000\n\n"
  ) == is_edited
}
