// Switches a record between variants. It carries over the values that fit, parks the rest and
// clears the dependent choices that no longer make sense.

pub module

import ./core/value

pub type Value = value.Value
pub type Misfit = value.Misfit
