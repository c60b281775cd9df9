// Tables, and helpers for their files, that the tests of several modules use.
import ./region { Region }
import ./table_file { parse }

pub const two_rivers_file = """
  Two Rivers,Farms,Factories,Households
  Farms,150,500,50
  Factories,200,100,400
  Wages,300,500,50
  Imports,50,300,200
  Total output,1000,2000,1000
  """

pub fn two_rivers() -> Region { parse(two_rivers_file) }

// The same industries as a textbook prints them, without households.
pub const textbook_file = """
  Two Rivers,Farms,Factories,Final demand,Total output
  Farms,150,500,350,"1,000"
  Factories,200,100,"1,700","2,000"
  Value added,650,"1,400","1,100","3,150"
  Total output,"1,000","2,000","3,150","6,150"
  """

// The outside world has a row and a column, so this is refused.
pub const port_town = """
  Port,Farms,Factories,Rest of world
  Farms,150,500,100
  Factories,200,100,400
  Rest of world,200,300,0
  Total output,1000,2000,500
  """

// Why this file is refused.
pub fn problem(text: Str) -> Text {
  _ = parse(text) catch e { return e.message }
  "no problem"
}

// The digits of a number of millionths, written with none of the program's code.
pub fn plain_text(units: Int) -> Text { "{units / 1_000_000}.{(units % 1_000_000).zero_pad(6)}" }

// The same, as a textbook prints it.
pub fn printed_text(units: Int) -> Text {
  "{(units / 1_000_000).with_commas()}.{(units % 1_000_000).zero_pad(6)}".without_trailing_zeros()
}
