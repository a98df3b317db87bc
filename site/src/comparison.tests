import ./collection { Specimen }

fn card(meters_short: F64, seconds: F64) -> Specimen {
  Specimen { recipe: "skull", binomial: "Homo repens", meters_short, seconds }
}

fn home_in(seconds: F64) -> Outcome { Outcome.after(3000.0, seconds) }

test compare {
  :short(25.8), :short(25.8) => "Did just as well as before."
  :short(10.8), :short(11.2) => "Ended 0.4 m nearer home than before."
  :short(41.0), :short(0.1)  => "Ended 40.9 m farther from home than before."
  :home(25.0), :home(27.0)   => "Got home 2.0 seconds sooner than before."
  :home(42.5), :home(27.0)   => "Got home 15.5 seconds later than before."
  :home(45.0), :short(5.5)   => "Got home, where before it fell 5.5 m short."
  :short(27.0), :home(27.0)  => "Fell short, where before it got home in 27.0 seconds."
}

test "it goes by the rounded figures, and not by the difference rounded" {
  expect compare(home_in(27.04), home_in(26.96)) == "Did just as well as before."
  expect compare(home_in(27.06), home_in(27.04)) == "Got home 0.1 seconds later than before."
}

test "it quotes the card's own figure, for any tick of the night and any distance" {
  for tick in 1..=45 * 180 {
    seconds = F64(tick) / 180.0
    figure = card(0.0, seconds).result().replace("Home in ", "").replace(" s", "")
    expect compare(:short(1.0), home_in(seconds))
      == "Fell short, where before it got home in {figure} seconds."
  }

  for tenths in 1..=1000 {
    before = Outcome.after(3000.0 - 10.0 * F64(tenths), 45.0)
    expect compare(:home(9.0), before)
      == "Got home, where before it fell {card(F64(tenths) / 10.0, 45.0).result()}."
  }
}
