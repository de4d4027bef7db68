import ./fixtures { north, shipment, south }

fn row(from: Day, deposit: Price) -> DatedRate {
  DatedRate { from, rate: Rate { deposit, lost_fee: deposit * 3 } }
}

fn example() -> Rates {
  everyone = Schedule([row(30, 35), row(10, 30)])
  :dated(everyone, Map.of_pairs([(south, Schedule([row(25, 26), row(20, 25.50)]))]))
}

fn deposit_of(account: AccountId, shipped: Day) -> Price? {
  example().of(shipment(shipped, to: account))?.deposit
}

test "a rate applies from its first day until the next one starts" {
  expect deposit_of(north, 9) is none
  expect deposit_of(north, 10) == 30 and deposit_of(north, 29) == 30
  expect deposit_of(north, 30) == 35 and deposit_of(north, days.last_day) == 35
}

test "an account's own rate wins once it has started, even over a later one for everyone" {
  expect deposit_of(south, 9) is none
  expect deposit_of(south, 19) == 30
  expect deposit_of(south, 20) == 25.50
  expect deposit_of(south, 30) == 26
}

test "a trip keeps its rate, whenever it ends and whoever brings it back" {
  trip = shipment(29, :scanned(40, south))
  expect example().of(trip) == Rate { deposit: 30, lost_fee: 90 }
}
