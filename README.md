# Metal Flakes in the Oil

A library for C programs. It wears a simulated gearbox and carries the particles through its oil
passages, to show which damage reaches a magnetic plug and which hides in the filter.
