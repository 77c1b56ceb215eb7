# floormap
A Stet package that turns, shifts and merges two-bit floor maps while they stay packed, so a robot vacuum can fit today's map onto yesterday's.
