// The named places along the road.
import csv
import ./input { BadInput }
import ./road { Direction, Position }

pub data Interchange { name: Text, position: Position }

data Row { name: Text, km: Text }
Row is csv.Csv

// Returns the interchanges in the order that traffic passes them.
pub fn parse(text: Str, direction: Direction) -> List<Interchange> {
  var interchanges = List<Interchange>()
  input.each_row<Row>(text, row => {
    if row.name.is_empty() { fail BadInput { message: "the interchange has no name" } }
    interchanges.push(Interchange { name: row.name, position: input.position(row.km, direction) })
  })

  interchanges.sorted_by(interchange => interchange.position)
}

expect parse("name,km\n四惠桥,K1+200\nAirport,9\n", :decreasing) == [
  Interchange { name: "Airport", position: -9000 },
  Interchange { name: "四惠桥", position: -1200 },
]

expect parse("name,km\n,1\n", :increasing) fails BadInput {
  message: "line 2: the interchange has no name",
}
