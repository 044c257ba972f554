Receipt for herder 1042
  sack 1     12400 g -   400 g = 12000 g
  sack 2      9410 g -   400 g =  9010 g
  total: 21010 g in 2 sacks

Receipt for herder 2077
  sack 3      7650 g -   400 g =  7250 g
  total: 7250 g in 1 sack

Weighings to repeat
  repeat 1: herder 2077, after sack 2 (byte 1590): it never settled

Empty sacks weighed
  400 g, before any sack (byte 300)

Stream
  valid frames: 139
  half-updated or unreadable: 1
  damaged bytes: 0
  disagreements with the old decoder: 0
