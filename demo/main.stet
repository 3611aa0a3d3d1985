// An analyst has a list of shipments, and asks which tables could add to it: first by country, and
// then by country and year together.
import csv
import joinable { Index, Suggestion }

const countries = """
  code,name,currency
  PT,Portugal,EUR
  ES,Spain,EUR
  FR,France,EUR
  NO,Norway,NOK
  """

const tariffs = """
  year,origin,percent
  2024,PT,2.5
  2025,PT,2.0
  2024,ES,3.0
  2025,ES,3.5
  2025,FR,1.5
  2025,n/a,9.0
  """

const survey = """
  member,renewed
  Ann,YES
  Bo,NO
  Cy,NO
  """

fn add_csv(edit index: Index, name: Str, text: Str) {
  var reader = csv.named_reader(text, ','), rows = List<List<Text>>()
  while reader.next() { rows.push(reader.row) }
  index.add_table(name, reader.names, rows)
}

fn print_join<K>(found: Suggestion<K>, column: Str, unmatched: [Text]) {
  coverage = found.coverage
  join = found.join
  Console.print("  {found.table}.{column} has {coverage.matched} of {coverage.total}")
  if not unmatched.is_empty() { Console.print("    it lacks {unmatched.join(", ")}") }
  Console.print("    rows kept: {join.kept}, multiplied: {join.multiplied}, out: {join.inner_rows}")
}

fn main() {
  var index = Index.new(blanks: ["", "n/a"])
  add_csv(edit index, "countries", countries)
  add_csv(edit index, "tariffs", tariffs)
  add_csv(edit index, "survey", survey)

  shipments: List<joinable.Pair> = [
    ("PT", "2024"),
    ("PT", "2025"),
    ("ES", "2025"),
    ("FR", "2024"),
    ("NO", "2025"),
    ("n/a", "2025"),
  ]

  Console.print("Joining {shipments.size} shipments by country:")
  for found in index.search(shipments.map(shipment => shipment.0)) {
    print_join(found, found.column, found.unmatched)
  }

  Console.print("By country and year:")
  for found in index.search_pairs(shipments) {
    unmatched = found.unmatched.map(pair => "{pair.0} {pair.1}")
    print_join(found, "({found.column.0}, {found.column.1})", unmatched)
  }
}
