// The rows that the tests of several subjects start from.
pub const plain_rates: List<Str> = ["2026-01-01,,30,90"]

pub const winter_scans: List<Str> = [
  "K1,2026-01-05,08:00,ship,North",
  "K2,2026-01-31,08:00,ship,North",
  "K3,2026-01-20,08:00,ship,South",
  "K4,2026-01-06,08:00,ship,North",
  "K1,2026-02-10,07:00,return,South",
  "K1,2026-02-10,09:00,fill,",
  "K1,2026-02-10,15:00,ship,North",
  "K5,2026-02-01,08:00,ship,North",
  "K2,2026-02-28,06:00,fill,",
  "K6,2026-02-14,08:00,ship,South",
  "K7,2026-02-15,08:00,return,South",
  "K3,2026-03-04,06:00,fill,",
]

pub const winter_statements: List<Str> = [
  "North,2026-01-01,2026-02-28,5,1,3",
  "South,2026-01-01,2026-02-28,3,2,2",
]

pub const winter_rates: List<Str> = [
  "2026-02-01,,35,100",
  "2026-01-01,,30,90",
  "2026-01-15,South,25.50,80",
]

pub const summer_scans: List<Str> = [
  "K1,2026-01-01,08:00,ship,North",
  "K2,2026-01-02,08:00,ship,North",
  "K3,2026-01-01,08:00,ship,North",
  "K3,2026-07-02,08:00,fill,",
]

pub const summer_rates: List<Str> = ["2026-01-01,,30,90", "2026-06-01,,35,100"]

pub const example_scans_file: Str = embed "../../example/scans.csv"
pub const example_statements_file: Str = embed "../../example/statements.csv"
pub const example_output: Str = embed "../../example/reconciliation.txt"
pub const example_scans: List<Str> = example_scans_file.lines()[1..]
pub const example_statements: List<Str> = example_statements_file.lines()[1..]

// There are so few instants that scans often share one. `rank` is the row's place in a shuffle.
pub type Few = Int where 0 <= it <= 2
pub data DrawnRow { day: Few, minute: Few, event: DrawnEvent, rank: u8 }
pub type DrawnRows = List<DrawnRow> where it.size <= 8

pub table DrawnEvent | cells: Str {
  fill               | "fill,"
  ship_to_north      | "ship,North"
  ship_to_south      | "ship,South"
  return_via_north   | "return,North"
  return_via_south   | "return,South"
  lost               | "lost,"
}

pub fn scans_from(rows: [DrawnRow]) -> List<Text> {
  rows.map(row => "K1,2026-01-0{row.day + 1},08:0{row.minute},{row.event.cells}")
}
