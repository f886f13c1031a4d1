fn tray_with_a_spare_rinse() -> Tray {
  Tray.new([
    Vial { contents: :sample(none), microliters: 900 },
    Vial { contents: :rinse, microliters: 500 },
    Vial { contents: :rinse, microliters: 300 },
  ])
}

test "a vial can be emptied exactly, and no further" {
  var tray = tray_with_a_spare_rinse()
  expect not tray.can_supply(Draw { vial: 0, microliters: 901 })
  tray.withdraw(Draw { vial: 0, microliters: 900 })
  expect tray.vials.map(vial => vial.microliters) == [0, 500, 300]
  expect not tray.can_supply(Draw { vial: 0, microliters: 1 })
}

test "a position off the tray supplies nothing" {
  expect not tray_with_a_spare_rinse().can_supply(Draw { vial: 3, microliters: 0 })
}

test "a spare vial takes over when the first runs low" {
  var tray = tray_with_a_spare_rinse()
  for vial in [1, 2] {
    draw = Draw { vial, microliters: 300 }
    expect tray.find(300, contents => contents is :rinse) == draw
    tray.withdraw(draw)
  }

  expect tray.find(300, contents => contents is :rinse) is none
}

test "the most diluent is what the fullest vial of it has" {
  spares = [100, 700, 200].map(left => Vial { contents: :diluent, microliters: u32(left) })
  expect tray_with_a_spare_rinse().most_diluent == 0
  var tray = Tray.new(tray_with_a_spare_rinse().vials + spares)
  expect tray.most_diluent == 700
  tray.withdraw(Draw { vial: 4, microliters: 600 })
  expect tray.most_diluent == 200
}
