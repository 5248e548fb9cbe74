// Plans and fires the actions that keep a propane-air blend inside its heating value limits.

pub module

part setup, planner, misses, opposite_gas, episodes, holds, wind_down, plan, rules
part proofs/planner

import clock
import tasks
import ./forecast { Outlook, Spell, begins_spell, leaves_plant }
import ./gas
import ./pipe
import ./timetable { Request, Timetable, is_for, latest_end }

pub type BadComposition = gas.BadComposition
pub type Composition = gas.Composition
pub type Gas = gas.Gas
pub type HeatingValue = gas.HeatingValue
pub type Portion = gas.Portion

pub type Flow = pipe.Flow
pub type Segment = pipe.Segment
pub type Share = pipe.Share

pub type Crossing = forecast.Crossing
pub type District = forecast.District
pub type Forecast = forecast.Forecast
pub type Hour = forecast.Hour
pub type Limit = forecast.Limit
pub type Limits = forecast.Limits
pub type Plant = forecast.Plant

pub type Action = timetable.Action
pub type Reason = timetable.Reason
pub type Span = timetable.Span
pub type Step = timetable.Step
