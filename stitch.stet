// Joins overlapping exports of records that have no identifiers. It removes the overlap, and keeps
// the rows that really did happen twice.

pub module

import ./src/gaps
import ./src/period

pub type Period = period.Period
pub type BackwardPeriod = period.BackwardPeriod
pub type Gap = gaps.Gap
