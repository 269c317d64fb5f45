// Switches a record between variants. It carries over the values that fit, parks the rest and
// clears the dependent choices that no longer make sense.

pub module

import ./core/cells
import ./core/description
import ./core/record
import ./core/report
import ./core/schema
import ./core/value

// Describing a kind of record.
pub type Description = description.Description
pub type Field = description.Field
pub type Variant = description.Variant
pub type Table = description.Table
pub type Row = description.Row
pub type Translation = description.Translation
pub type Flaw = description.Flaw
pub type Schema = schema.Schema

// Filling one in.
pub type Value = value.Value
pub type Misfit = value.Misfit
pub type Record = record.Record
pub type Entry = cells.Entry
pub type Outcome = record.Outcome
pub type Refusal = record.Refusal
pub type Loss = report.Loss
pub type Reason = report.Reason
pub type Translated = report.Translated
