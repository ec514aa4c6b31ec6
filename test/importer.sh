#!/bin/sh
# Checks that a program which imports this package can be proved, as its release has to be.
set -eu

package=$PWD
folder=$(mktemp -d)
trap 'rm -rf "$folder"' EXIT

stet new "$folder/importer" tool empty
cd "$folder/importer"
rm -f src/main.tests
stet add "$package" local/stitch

cat > src/main.stet <<'END'
import local/stitch { Export, Period }
import time { Date }

data Visit { day: Int, name: Text }

Visit is stitch.Record {
  fn date(self) -> Date { Date.from_day_number(@day) }
  fn stable_fields(self) -> Text { @name }
}

fn main() {
  period = Period(Date.from_day_number(0), Date.from_day_number(9))
  history = stitch.join([Export { name: "a", period, rows: [Visit { day: 3, name: "Ann" }] }])
  Console.print("{history.entries.size}")
}
END

stet prove
