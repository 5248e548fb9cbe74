test "heating values match hand calculations" {
  expect Gas(Composition { methane: 1.0 }).heating_value == 37_706
  expect Gas(Composition { air: 0.5, nitrogen: 0.3, carbon_dioxide: 0.2 }).heating_value == 0
  expect Gas(Composition { propane: 0.55, air: 0.45 }).heating_value == 51_665
}

// A mole of ideal gas takes up 23.6448 liters at 15 °C, and these are heats of combustion in
// kJ/mol.
test "each fuel's factor agrees with its heat of combustion" {
  (pure, per_mole) = each(
    (Composition { methane: 1.0 }, 891.56),
    (Composition { ethane: 1.0 }, 1562.14),
    (Composition { propane: 1.0 }, 2221.10),
    (Composition { butane: 1.0 }, 2879.76),
    (Composition { pentane: 1.0 }, 3538.60),
    (Composition { hydrogen: 1.0 }, 286.15),
  )

  expect (F64(Gas(pure).heating_value) - per_mole / 0.0236448).abs() < 2.0
}

test "an analysis that's slightly off is scaled to 1" {
  expect Gas(Composition { methane: each(0.99, 1.01) }) == Gas(Composition { methane: 1.0 })
}

test "an analysis that adds up to exactly 99% or 101% is accepted" {
  expect Gas(Composition { methane: 0.82, ethane: 0.06, nitrogen: 0.11 }).heating_value == 35_235
  expect Gas(Composition { methane: 0.81, ethane: 0.06, nitrogen: 0.14 }).heating_value == 34_164
}

test "an analysis that can't be right is refused" {
  expect Gas(Composition {}) fails :wrong_total(_)
  expect Gas(Composition { methane: 95.0, ethane: 5.0 }) fails :wrong_total(_)
  expect Gas(Composition { methane: 0.98 }) fails :wrong_total(_)
  expect Gas(Composition { methane: F64.infinity() }) fails :wrong_total(_)
  expect Gas(Composition { methane: 1.1, air: -0.1 }) fails :not_a_fraction
  expect Gas(Composition { methane: 1.0, air: 0.0 / 0.0 }) fails :not_a_fraction
}

test "an analysis is refused just past 1% either way" {
  expect Gas(Composition { methane: each(0.989_999, 1.010_001, 1.5) }) fails :wrong_total(_)
}

const pure_gases: List<Composition> = [
  Composition { methane: 1.0 },
  Composition { ethane: 1.0 },
  Composition { propane: 1.0 },
  Composition { butane: 1.0 },
  Composition { pentane: 1.0 },
  Composition { hydrogen: 1.0 },
  Composition { nitrogen: 1.0 },
  Composition { carbon_dioxide: 1.0 },
  Composition { air: 1.0 },
]

test "every component counts toward the total, and none may be negative" {
  index = each(0..pure_gases.size)
  (pure, other) = (pure_gases[index], pure_gases[(index + 1) % pure_gases.size])
  expect Gas(pure).composition == pure
  expect Gas(other + pure * 0.5) fails :wrong_total(_)
  expect Gas(other * 1.001 - pure * 0.001) fails :not_a_fraction
}

// A lab's figures are decimals, so this adds them up exactly, in parts per million.
test "an analysis is judged by the total of its figures as they're written" (others: [u16; 8]) {
  total = each(989_999, 990_000, 1_000_000, 1_010_000, 1_010_001)
  parts = [total - others.sum(part => Int(part))].list() + others.map(part => Int(part))

  var analysis = Composition {}
  for index, part in parts { analysis += pure_gases[index] * (F64(part) / 1_000_000.0) }

  if 990_000 <= total <= 1_010_000 {
    _ = Gas(analysis)
  } else {
    expect Gas(analysis) fails :wrong_total(_)
  }
}

test "gases blend component by component" {
  methane = Gas(Composition { methane: 1.0 })
  propane_air = Gas(Composition { propane: 0.5, air: 0.5 })
  blend = Gas.blend([Portion { gas: methane, volume: 3 }, Portion { gas: propane_air, volume: 1 }])
  expect blend?.composition == Composition { methane: 0.75, propane: 0.125, air: 0.125 }
  expect blend?.heating_value == 40_022
}

test "there's no blend of nothing" {
  expect Gas.blend([]) is none
  expect Gas.blend([Portion { gas: Gas(Composition { methane: 1.0 }), volume: 0 }]) is none
}

test "a blend's heating value is that of its composition" (draws: [(u8, u8, u8, u32)]) {
  portions = draws.map(((methane, propane, air, volume)) => {
    parts = Composition { methane: F64(methane), propane: F64(propane), air: F64(air) + 1.0 }
    Portion { gas: Gas(parts / (parts.methane + parts.propane + parts.air)), volume }
  })

  blend = Gas.blend(portions) else return

  // The gases and the blend are each rounded by up to half a kJ.
  expect (F64(blend.heating_value) - blend.composition.kilojoules()).abs() <= 1.000_001
}
