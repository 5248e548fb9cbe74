// Gases, their heating values, and blends of them.

// Gross heating value, in kJ per standard cubic meter (15 °C and 101.325 kPa). It's a whole number
// so that rounding can't take a blend past its components, or blur a comparison with a limit.
pub type HeatingValue = u32

// The fraction of a gas, by volume, that each component makes up.
pub data Composition {
  methane: F64 = 0.0,
  ethane: F64 = 0.0,
  propane: F64 = 0.0,
  butane: F64 = 0.0,
  // Pentane, and anything heavier.
  pentane: F64 = 0.0,
  hydrogen: F64 = 0.0,
  nitrogen: F64 = 0.0,
  carbon_dioxide: F64 = 0.0,
  air: F64 = 0.0,
}

pub Composition is vector

fn Composition.fractions(self) -> [F64; 9] {
  [@methane, @ethane, @propane, @butane, @pentane, @hydrogen, @nitrogen, @carbon_dioxide, @air]
}

// The factors are each fuel's gross heating value as an ideal gas. The other components don't burn.
fn Composition.kilojoules(self) -> F64 {
  @methane * 37_706.0
    + @ethane * 66_067.0
    + @propane * 93_936.0
    + @butane * 121_794.0
    + @pentane * 149_657.0
    + @hydrogen * 12_102.0
}

pub type BadComposition = not_a_fraction | wrong_total(F64)

BadComposition is Shown {
  fn text(self) -> Text {
    match self {
      :not_a_fraction => "a component's fraction is negative, or isn't a number"
      :wrong_total(total) => "the fractions add up to {total}, and not to 1"
    }
  }
}

// A composition that has been checked, and its heating value.
pub type Gas { pub readonly composition: Composition, pub readonly heating_value: HeatingValue }

pub Gas is Equal

// Decimal fractions aren't exact as floats, so 0.82 + 0.06 + 0.11 comes to just under 0.99. This is
// far more than such an error, and far less than any analysis measures.
const rounding_slack = 1e-9

// An analysis seldom adds up to exactly 1, so one that's within 1% is scaled to it. One that's
// further off is in the wrong unit or has lost a component, and would give a wrong heating value.
pub fn Gas.new(analysis: Composition) -> Gas fails BadComposition {
  claim succeeds
    == (has_only_fractions(analysis) and 0.99 - 1e-9 <= total_fraction(analysis) <= 1.01 + 1e-9)

  var total = 0.0
  for fraction in analysis.fractions() {
    if fraction.is_nan() or fraction < 0.0 { fail :not_a_fraction }
    total += fraction
  }

  if total < 0.99 - rounding_slack or total > 1.01 + rounding_slack { fail :wrong_total(total) }

  composition = analysis / total
  kilojoules = composition.kilojoules().round().to_int() else panic("each fraction is at most 1")
  Gas { composition, heating_value: u32(kilojoules) }
}

spec fn has_only_fractions(analysis: Composition) -> Bool {
  analysis.methane >= 0.0
    and analysis.ethane >= 0.0
    and analysis.propane >= 0.0
    and analysis.butane >= 0.0
    and analysis.pentane >= 0.0
    and analysis.hydrogen >= 0.0
    and analysis.nitrogen >= 0.0
    and analysis.carbon_dioxide >= 0.0
    and analysis.air >= 0.0
}

spec fn total_fraction(analysis: Composition) -> F64 {
  0.0
    + analysis.methane
    + analysis.ethane
    + analysis.propane
    + analysis.butane
    + analysis.pentane
    + analysis.hydrogen
    + analysis.nitrogen
    + analysis.carbon_dioxide
    + analysis.air
}

// One of the gases in a blend. Any unit of volume will do, if all the portions share it.
pub data Portion { gas: Gas, volume: u32 }

// Mixes gases by volume. Returns none if there's no volume to mix.
pub fn Gas.blend(portions: [Portion]) -> Gas? {
  claim (result is none) == portions.all(portion => portion.volume == 0)

  // The blend lies between the lowest and the highest of the gases that are really in it.
  claim if result is some(blend) {
    portions.any(portion => portion.volume > 0 and portion.gas.heating_value <= blend.heating_value)
  }

  claim if result is some(blend) {
    portions.any(portion => portion.volume > 0 and portion.gas.heating_value >= blend.heating_value)
  }

  // It's their mean by volume, to the nearest kJ.
  claim if result is some(blend) {
    blend.heating_value
      == (total_heat(portions) + total_volume(portions) / 2) / total_volume(portions)
  }

  var volume: i128 = 0, heat: i128 = 0, components = Composition {}
  for portion in portions {
    volume += portion.volume
    heat += i128(portion.volume) * portion.gas.heating_value
    components += portion.gas.composition * F64(portion.volume)
  }

  if volume == 0 { return none }
  Gas { composition: components / F64(volume), heating_value: u32((heat + volume / 2) / volume) }
}

spec fn total_volume(portions: [Portion]) -> Int { portions.sum(portion => portion.volume) }

spec fn total_heat(portions: [Portion]) -> Int {
  portions.sum(portion => portion.volume * portion.gas.heating_value)
}
