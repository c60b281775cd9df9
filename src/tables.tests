// Tables that the tests of several modules use.
import ./region { Region }
import ./table_file { parse }

pub const two_rivers_file = """
  Two Rivers,Farms,Factories,Households
  Farms,150,500,50
  Factories,200,100,400
  Wages,300,500,50
  Imports,50,300,200
  Total output,1000,2000,1000
  """

pub fn two_rivers() -> Region { parse(two_rivers_file) }
