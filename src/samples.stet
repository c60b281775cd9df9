// The made-up regions that come with the program.
import ./region { Region }
import ./table_file

pub table Sample  | lesson: Str {
  cedar_valley    | "new houses reach the sawmills and the forest"
  imported_lumber | "the same valley, with a leak"
  gull_island     | "nearly everything comes by boat"
  forge_basin     | "heavy industry, with a long echo"
  runaway_gulch   | "rounds that never die away"
}

const cedar_valley: [u8] = embed "../samples/cedar-valley.csv"
const imported_lumber: [u8] = embed "../samples/imported-lumber.csv"
const gull_island: [u8] = embed "../samples/gull-island.csv"
const forge_basin: [u8] = embed "../samples/forge-basin.csv"
const runaway_gulch: [u8] = embed "../samples/runaway-gulch.csv"

pub fn Sample.region(self) -> Region {
  file = match self {
    :cedar_valley => cedar_valley
    :imported_lumber => imported_lumber
    :gull_island => gull_island
    :forge_basin => forge_basin
    :runaway_gulch => runaway_gulch
  }

  table_file.parse(file.utf8() else panic("a sample is UTF-8")) catch e { panic("{e.message}") }
}
