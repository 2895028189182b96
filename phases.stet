// Spreads equipment across a three-phase supply, so that no phase trips.

pub module
