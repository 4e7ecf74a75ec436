// Adjusts a whole-number difficulty, so that randomly timed events keep a target pace.

pub module

must not panic

import ./limits

pub type Positive = limits.Positive

pub type Difficulty = limits.Difficulty
pub type Limits = limits.Limits
pub type Ratio = limits.Ratio
