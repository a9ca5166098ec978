// Routes, and the light that they may lose in this joint.
import json { Json }

pub type Decibels = Decimal(3)
pub type Loss = Decibels where 0 <= it <= 99, "Enter from 0 to 99 dB."

// Strands that run in parallel carry their own light, so each has the whole allowance. In series,
// the same light crosses every splice, as on a ring that goes down a spur and comes back.
pub type Layout = parallel | series

pub data Route { name: Text, allowance: Loss, layout: Layout }
pub Route is Json
