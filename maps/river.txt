# Each bank has links to spare, but only one crosses the river, and Tor hangs by another.
Ash - Birch - Cedar - Dale - Ash - Cedar
Birch - Dale
Ash - Birch
Elm - Ford - Glen - Holt - Elm - Glen
Ford - Holt
Ford - Glen
Dale - Elm
Holt - Tor
