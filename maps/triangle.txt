# Three villages in a ring. Whoever moves first wins.
Ash - Birch - Cedar - Ash
