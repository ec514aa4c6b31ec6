#!/bin/sh
# Checks that a program which imports this package can be proved, as its release has to be.
# Every member of its Record may panic, so this fails if importers have to prove anything about
# their rows. A `proved require` that `join` or `settle` reaches would ask that of them.
set -eu

package=$PWD
folder=$(mktemp -d)
trap 'rm -rf "$folder"' EXIT

stet new "$folder/importer" tool empty
cd "$folder/importer"
rm -f src/main.tests
stet add "$package" local/stitch

cat > src/main.stet <<'END'
import local/stitch { Export, Period }
import time { Date }

data Visit { day: Int, cells: List<Text> }

Visit is stitch.Record {
  fn date(self) -> Date { Date.from_day_number(@day) }
  fn stable_fields(self) -> (Text, Int) { (@cells[0], @cells[1].to_int() else panic("a number")) }
  fn is_provisional(self) -> Bool { @cells[2] == "booked" }
  fn lasting_fields(self) -> Text? { @cells[0] }
}

fn main() {
  period = Period(Date.from_day_number(0), Date.from_day_number(9))
  visit = Visit { day: 3, cells: ["Ann", "30", "booked"] }
  history = stitch.join([Export { name: "a", period, rows: [visit] }])
  Console.print("{history.entries.size}")

  decision = stitch.Decision { export_name: "a", row_index: 0, action: :keep }
  settled = stitch.settle([Export { name: "a", period, rows: [visit] }], decisions: [decision])
  Console.print("{settled.kept_rows().size}")
}
END

stet prove
