import ./tests/samples { bank, days, march, missing }

test "exports are joined by their named columns, in whatever order and with whatever others" {
  earlier = """
    Date,Payee,Amount,Status
    2026-03-07,"Tea, etc.",3.50,Posted
    2026-03-08,Diner,20.00,Pending
    """
  later = """
    Status; Amount; Balance; Payee; Date
    Posted; 24.00; 72.50; Diner; 2026-03-11
    Posted; 3.50; 96.50; Tea, etc.; 2026-03-07
    """
  history = stitch.join([
    stitch.Export { name: "a", period: days(1, 8), rows: read_csv(earlier, bank()) },
    stitch.Export { name: "b", period: days(5, 15), rows: read_csv(later, bank(), ';') },
  ])
  expect history.entries.map(entry => entry.sources.size) == [2, 2]
  expect history.disagreements == []

  dinner = history.entries[1].row
  expect dinner.get("Balance") == " 72.50" and dinner.get("Memo") is none
}

test "a file that's read twice is the same export" {
  text = "Date,Payee,Amount,Status\n2026-03-07,Cafe,3.50,Posted\n"
  exports = [text, "\u{feff}{text.replace("\n", "\r\n")}"].map(file => stitch.Export {
    name: "a",
    period: days(1, 8),
    rows: read_csv(file, bank()),
  })

  expect stitch.join(exports) == stitch.join(exports[..1])
}

test "every column that's named has to be there, even if there are no rows" {
  header = "Date,Payee,Amount,Status"
  expect read_csv(header, bank()).is_empty()
  column = each("Date", "Payee", "Amount", "Status")
  expect read_csv(header.replace(column, "Other"), bank()) fails LayoutError.no_column(_)
}

test "a row with a bad date or too few cells is refused" {
  start = "Date,Payee,Amount,Status\n2026-03-07,Cafe,3.50,Posted\n"
  expect read_csv("{start}2026-02-30,Cafe,3.50,Posted", bank()) fails LayoutError.bad_date(
    3,
    "2026-02-30",
  )
  expect read_csv("{start}2026-03-08,Cafe", bank()) fails csv.ParseError { line: 3, .. }
}

fn read_day_first(cell: Str) -> Date? {
  [day, month, year] = cell.split('/').list() else return none
  Date.of(try year.to_int(), try month.to_int(), try day.to_int())
}

test "dates can be read in another format" {
  layout = Layout { date: "Date", stable: ["Payee"], read_date: read_day_first }
  expect read_csv("Date,Payee\n7/3/2026,Cafe", layout).map(row => row.date) == [march(7)]
}

test "spaces are ignored around the names and the marker that the caller gives" {
  layout = Layout {
    date: " Date",
    stable: ["Payee "],
    provisional: Marker { column: " Status", value: " Pending" },
  }

  [row] = read_csv("Payee, Date, Status\nCafe, 2026-03-07, Pending", layout) else panic("one row")
  expect row.is_provisional and row.get(" Payee") == "Cafe"
}

test "two columns whose names differ only in spaces are refused, since either could be meant" {
  header = "Date,Payee,Amount,Status,{each("Amount", " Amount")}"
  expect read_csv(header, bank()) fails csv.ParseError { kind: :duplicate_column, .. }
}

test "rows that have nothing in their lasting columns aren't paired by them" {
  layout = Layout { ..bank(), lasting: each<List<Text>>([], ["Reference"]) }
  header = "Date,Payee,Amount,Status,Reference\n"
  hold = read_csv("{header}2026-03-08,Hotel,100.00,Pending,", layout)
  salary = read_csv("{header}2026-03-12,Salary,-900.00,Posted,", layout)
  history = stitch.join([
    stitch.Export { name: "a", period: days(1, 9), rows: hold },
    stitch.Export { name: "b", period: days(1, 15), rows: salary },
  ])
  expect history.entries.map(entry => entry.row) == hold + salary
  expect history.disagreements == [missing(0, "b")]
}
