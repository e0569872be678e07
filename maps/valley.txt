# Seven villages with just enough links: the securer wins, but has none to spare.
Ash - Birch - Cedar - Dale - Elm - Ford - Upper Mill - Ash
Ash - Cedar - Elm - Upper Mill
Birch - Ford
Dale - Upper Mill
