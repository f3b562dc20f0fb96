import ./bookmobile { Loan }
import ./fixtures { ann, bo, ford, january, mill, ridge, valley }

const emma = Book { title: "Emma" }

test "a stop asks for what's overdue, or would be by the next visit" {
  var log = Logbook { van: Bookmobile(valley()) }
  for day in [1, 8, 21, 22] {
    log.van.add_copy("{day}", emma, loan: Loan { reader: ann, due: january(day) })
  }

  expect handover(log, ford).incoming.map(task => task.barcode) == ["1", "21", "8"]
  log.take_back("21")
  expect handover(log, ford).incoming.map(task => task.job)
    == [:take_back(january(1)), :done(:returned), :take_back(january(8))]
  expect handover(log, mill).incoming.is_empty()
}

test "a missed stop's returns and deliveries move to the alternate's list" {
  var log = Logbook { van: Bookmobile(valley()) }
  log.van.add_copy("D1", Book { title: "Dune" }, loan: Loan { reader: bo, due: january(8) })
  log.van.add_copy("E1", emma)
  ticket = log.van.reserve(bo, emma, january(1))
  log.van.miss_stop(mill)
  expect handover(log, mill).unfinished().is_empty()
  expect handover(log, ridge).unfinished().map(task => task.barcode) == ["D1", "E1"]
  expect missed_deliveries(log.van, mill) == [ticket]
  expect missed_collections(log.van, mill) == ["D1"]
}
