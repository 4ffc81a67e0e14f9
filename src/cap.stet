// The cap on how much of a tree's crown may be removed over a rolling span of years.
import json { Json }
import sql { Row }

pub type CapPercent = Int where 0 <= it <= 100
pub type Years = Int where 1 <= it <= 100

pub data Policy { cap_percent: CapPercent, window_years: Years }
pub Policy is Json
pub Policy is Row
