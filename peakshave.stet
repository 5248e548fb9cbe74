// Plans and fires the actions that keep a propane-air blend inside its heating value limits.

pub module

import ./gas

pub type BadComposition = gas.BadComposition
pub type Composition = gas.Composition
pub type Gas = gas.Gas
pub type HeatingValue = gas.HeatingValue
pub type Portion = gas.Portion
