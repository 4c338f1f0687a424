import ./samples { is_close }
import ./sheet

test "the figures are those found by following every combination" (seed: u32) {
  table = samples.sound_table(seed)
  chart = Chart.new(table)
  shares = samples.shares(table)
  var by_route = Map<List<Id>, F64>()
  for at, answers in samples.combinations(table) {
    by_route.get_or_insert(samples.route(chart, answers), 0.0) += shares[at]
  }

  found = measure(chart, table)
  routes = by_route.map((boxes, share) => Route { boxes, share })
  expect is_close(by_route[found.busiest.boxes], found.busiest.share)
  expect routes.all(route => route.share < found.busiest.share + 1e-8)
  expect is_close(
    found.questions_per_call,
    routes.sum(route => route.share * F64(route.boxes.size - 1)),
  )
  for id, share in found.shares {
    expect is_close(share, routes.filter(route => route.boxes.has(id)).sum(route => route.share))
  }
}

test "the busiest route needn't begin with the commonest answer" {
  table = sheet.read_table("A,B,Action,Count\nyes,yes,X,30\nyes,no,Y,30\nno,,Z,40")
  chart = Chart.new(table)
  busiest = measure(chart, table).busiest
  expect busiest.boxes == samples.route(chart, [1, 0]) and is_close(busiest.share, 0.4)
}

test "the largest counts add up" {
  table = sheet.read_table("A,Action,Count\nyes,X,18446744073709551615\nno,Y,18446744073709551615")
  expect measure(Chart.new(table), table).shares == [0.5, 0.5, 1.0]
}
