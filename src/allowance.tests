import ./samples { observer, tonight }

fn ann() -> Observer { observer("ann,52,0,18:00,04:00,13,2") }

test "an allowance lasts past midnight, and is renewed for the next night" {
  var ledger = Ledger.new()
  expect ledger.spend(ann(), tonight) and ledger.spend(ann(), tonight + 2h)
  expect not ledger.spend(ann(), tonight + 6h)
  expect ledger.spend(observer("bob,52,0,18:00,04:00,13,1"), tonight + 6h)
  expect ledger.spend(ann(), tonight + 21h)
}

test "an allowance is renewed in the middle of the daylight" {
  var ledger = Ledger.new()
  expect ledger.spend(ann(), tonight)
  expect ledger.used(ann(), tonight + 14h - 1s) == 1 and ledger.used(ann(), tonight + 14h) == 0
}

test "an allowance of 0 means never" {
  var ledger = Ledger.new()
  expect not ledger.spend(observer("ann,52,0,18:00,04:00,13,0"), tonight)
}

test "editing the dark hours doesn't renew an allowance" {
  var ledger = Ledger.new()
  expect ledger.spend(ann(), tonight) and ledger.spend(ann(), tonight)
  expect not ledger.spend(observer("ann,52,0,22:00,03:00,13,2"), tonight + 2h)
}

test "a clock that's set back doesn't renew an allowance" {
  var ledger = Ledger.new()
  expect ledger.spend(ann(), tonight) and ledger.spend(ann(), tonight)
  expect ledger.spend(ann(), tonight + 24h)
  expect not ledger.spend(ann(), tonight + 1h)
}

test "swapping an observer's codes doesn't renew their allowance" {
  var ledger = Ledger.new()
  swapped = Observer { ..ann(), code: "ANN-CCD", second_code: "ANN" }
  expect ledger.spend(ann(), tonight) and ledger.spend(swapped, tonight)
  expect not ledger.spend(swapped, tonight) and ledger.spend(swapped, tonight + 24h)
}
