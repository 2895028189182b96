# phases
A Stet package that spreads equipment across a three-phase supply, so that no phase trips.
