
2193222152 24912 36 2 5250
