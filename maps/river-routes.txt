# Quotes for the links that could be built on the river map.
Cedar - Tor: 9000
Elm - Holt: 100
Cedar - Elm: 3400
Glen - Tor: 900
Ford - Tor: 1100
