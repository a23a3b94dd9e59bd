import ./cakes { Group }

fn see(edit forecast: Forecast, trays: Int, beans_on_each: Int) {
  for _ in 0..trays {
    forecast.note(Finding {
      cakes: Group { from: 0, to: 500 },
      beans: beans_on_each,
      evidence: :weighed(30_000 + beans_on_each),
    })
  }
}

expect tray_size(Forecast().lately()) == smallest_tray
expect tray_size(Sample { cakes: 5000, beans: 4 }) == 700
expect tray_size(Sample { cakes: 96, beans: 96 }) == smallest_tray

test "trays shrink in a streak of beans, and grow again once it's forgotten" {
  var forecast = Forecast()
  see(edit forecast, 12, 0)
  expect tray_size(forecast.lately()) == largest_tray

  see(edit forecast, 4, 5)
  expect forecast.lately() == Sample { cakes: 6000, beans: 20 }
  expect tray_size(forecast.lately()) == 200

  see(edit forecast, 11, 0)
  expect forecast.lately().beans == 5
  see(edit forecast, 1, 0)
  expect tray_size(forecast.lately()) == largest_tray
}
