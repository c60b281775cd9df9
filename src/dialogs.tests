import io
import system { FakeDisk }
import ./player { Player, down, escape, open_first_file, right }
import ./samples { Sample }

with Fs, Disk, FileInfo, FileControl = FakeDisk.new()

test "opening a sample starts it at round 0, and can be undone" {
  run_as_written()
  var user = Player()
  before = user.press("")
  expect user.press("{right}o").contains("Runaway Gulch rounds that never die away")
  screen = user.press("{down}{down}\r")
  expect screen.contains("A Gull Island") and user.line("Hotels").starts_with("Hotels +100 +100.00")
  expect user.app.edited_tables().is_empty()
  expect user.press("u") == before
}

test "a file in the folder is offered, and keeps the demand for industries of the same name" {
  run_as_written()
  io.save("mine.CSV", "Mine,Inns,SAWMILLS\nInns,0,0\nSawmills,0,1\nTotal output,1,2")
  io.save("notes.txt", "")
  var user = Player()
  screen = user.press("{down}>o")
  expect screen.contains("mine.CSV") and not screen.contains("notes.txt")
  _ = user.press("{down.repeat(Sample.all.size)}\r")
  expect user.line("SAWMILLS") == "SAWMILLS +100 +100.00 100.00 100.00 200.00 2.00"
  expect user.line("Inns").starts_with("Inns · 0.00")
}

test "a bad file is explained, and changes nothing" {
  run_as_written()
  io.save("bad.csv", "T,A\nA,1")
  var user = Player()
  before = user.press(right)
  expect user.press(open_first_file).contains(`./bad.csv: there's no row for "Total output"`)
  expect user.press(escape) == before
}

test "the help fits on a standard screen" {
  var user = Player()
  screen = user.press("?")
  expect screen.contains("To make more") and screen.contains("Esc close")
  for term in ["(Type I)", "(Type II)", "The direct", "the indirect", "the induced"] {
    expect screen.contains(term)
  }
}
