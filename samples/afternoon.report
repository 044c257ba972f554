Receipt for herder 7
  sack 1     12400 g -   400 g = 12000 g
  total: 12000 g in 1 sack

Receipt for herder 8
  sack 2      7400 g -   400 g =  7000 g
  repeat 1    9400 g -   400 g =  9000 g
  sack 3      6400 g -   400 g =  6000 g
  total: 22000 g in 3 sacks

Rulings
  before: 25000 g in 3 sacks
  sack 2: was 7000 g for herder 7, now 7000 g for herder 8
  repeat 1: now 9000 g for herder 8
  repeat 2: now struck
  after: 34000 g in 4 sacks

Empty sacks weighed
  400 g, before any sack (byte 0)

Stream
  valid frames: 135
  half-updated or unreadable: 0
  damaged bytes: 0
  disagreements with the old decoder: 0
