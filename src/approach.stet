// The part of an attempt that the keeper can see.
import ./goal { Direction, Side }

pub const max_steps = 3

// A step to the middle is one straight ahead. A stutter goes nowhere, so it isn't among these.
pub type Steps = List<Side> where it.size <= max_steps

pub data Approach { steps: Steps = [], fake: Direction? = none }
