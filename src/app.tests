// Whole sessions of keys, chosen at random.
import system { FakeDisk }
import ./made_up { idle_region }
import ./player { Player, down, escape, home, left, open_sample, page_down, page_up, right, up }
import ./samples { Sample }

// The samples all have households, so there's a file that doesn't.
fn disk_with_table() -> FakeDisk {
  var disk = FakeDisk.new()
  disk.files["plain.csv"] = copy "Plain,Energy,Inns\nEnergy,1,2\nInns,3,0\nTotal output,9,9".bytes
  disk
}

with Fs, Disk, FileInfo, FileControl = disk_with_table()

// Each is complete, so that a session gets past the dialogs.
const moves: List<Text> = [
  up,
  down,
  down,
  left,
  right,
  right,
  home,
  page_up,
  page_down,
  "\t",
  "r",
  "t",
  "c",
  "e",
  "h",
  "h",
  "tw",
  "+",
  "-",
  ">",
  "<",
  "0",
  " ",
  "\r",
  escape,
  "?",
  "s",
  "d",
  "u",
  "i",
  "l",
  "x",
  "t{right.repeat(7)}",
  "t999\r",
  "t0\r",
  "t0.000001\r",
  "t999999999999\r",
  "ta製鉄所 with a name that's far too long to fit\r",
  "tnMills\r",
  open_sample(:gull_island),
  open_sample(:runaway_gulch),
  "o{page_down}\r",
]

type Columns = Int where 1 <= it <= 130
type Rows = Int where 1 <= it <= 40

fn is_same(a: Scenario, b: Scenario) -> Bool {
  a.region == b.region and a.ripple.demand == b.ripple.demand
}

test "no keys on any screen leave stale figures, or change both scenarios" (
  sample: Sample,
  columns: Columns,
  rows: Rows,
  choices: [u8; 24],
) {
  set_time_limit(120s)
  run_as_written()
  var user = Player(sample, size: (columns, rows))
  for choice in choices {
    (before, side) = (user.app.scenarios(), user.app.side)
    keys = moves[choice % moves.size]
    _ = user.press(keys)

    // Only duplicating and undoing reach the scenario that wasn't picked.
    spared = if keys is "d" | "u" { 1 - user.app.side } else { 1 - side }
    expect is_same(user.app.scenarios()[spared], before[spared])
  }

  for shown in user.app.scenarios() {
    fresh = Scenario(shown.region.value, shown.demand(), user.app.round(), shown.is_spending())
    expect shown.without_trail() == fresh.without_trail()
  }
}

test "every page and dialog can be drawn at any size" {
  run_as_written()
  var user = Player(
    each(Sample.cedar_valley, Sample.runaway_gulch),
    size: (each(1, 12, 30, 60), each(1, 5, 9, 14)),
  )
  for keys in [
    "{down}<{right}{right}",
    "\r",
    escape,
    "c",
    "e",
    "h",
    "r",
    "t",
    "1",
    escape,
    "o",
    escape,
    "?",
  ] {
    _ = user.press(keys)
  }

  expect user.app.dialog == :help
}

test "undoing everything gives back the starting scenarios" (choices: [u8; 12]) {
  set_time_limit(120s)
  run_as_written()
  var user = Player()
  start = user.app.scenarios()
  for choice in choices { _ = user.press(moves[choice % moves.size]) }
  for _ in choices { user.app.undo() }
  expect is_same(user.app.scenarios()[0], start[0]) and is_same(user.app.scenarios()[1], start[1])
}

fn is_table_edit(keys: Str) -> Bool {
  keys is "+" | "-" | "i" | "l" | "x" | "tw" or (keys.starts_with("t") and keys.ends_with("\r"))
}

test "an edited table is kept until it's edited again or undone" (choices: [u8; 24]) {
  set_time_limit(120s)
  run_as_written()
  var user = Player()
  _ = user.press("t5\rs7\r")  // Both scenarios have something to lose from the start.
  for choice in choices {
    (kept, shown) = (user.app.edited_tables(), user.app.current.region.value)
    keys = moves[choice % moves.size]
    _ = user.press(keys)
    _ = user.press(escape)

    lost = kept.filter(table => not user.app.edited_tables().has(table))
    expect lost.is_empty() or keys == "u" or (is_table_edit(keys) and lost == [shown])
  }
}

const rearrangements: List<Text> = ["x", "aDye\r", "nEggs\r", "s", "d", "u", "w", "h"]

type Steps = Int where 0 <= it <= 4

fn row_keys(app: App) -> List<Text> {
  (app.current.region.seller_names() + ["Total output"]).map(name => name.lower_ascii())
}

fn column_keys(app: App) -> List<Text> {
  app.current.region.buyer_names().map(name => name.lower_ascii())
}

// The selected bar, the cursor's row and the cursor's column.
fn pointed_at(app: App) -> List<Text> {
  keys = row_keys(app)
  [keys[app.selected], keys[app.cursor.row], column_keys(app)[app.cursor.buyer]]
}

test "the selection and the cursor stay on their industries, for as long as those are there" (
  start: [Steps; 3],
  choices: [u8; 10],
) {
  set_time_limit(120s)
  var user = Player.of_both(
    idle_region(["Ale", "Bread", "Coal"]),
    idle_region(["Flax", "COAL", "Glass", "ale"]),
  )
  _ = user.press("{down.repeat(start[0])}t{down.repeat(start[1])}{right.repeat(start[2])}")
  for choice in choices {
    before = pointed_at(user.app)
    keys = rearrangements[choice % rearrangements.size]
    _ = user.press(keys)
    _ = user.press(escape)

    // Adding an industry takes the cursor to its column.
    after = pointed_at(user.app)
    for i in 0..(if keys.starts_with("a") { 1 } else { 3 }) {
      expect after[i] == before[i]
        or not (row_keys(user.app) + column_keys(user.app)).has(before[i])
    }
  }
}
