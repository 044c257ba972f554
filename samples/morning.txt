# A short morning at the scale, for act_out.c.
zero 0
hold 0

hold 400      # The buyer weighs an empty sack.
tare 400
hold 0

tag 1042
swing 15800   # This sack swings through zero, and settles twice.
torn 9100
swing 0
hold 12460
swing 12700
hold 12400
hold 0
hold 9410
hold 0

tag 2077
swing 8300    # This one is taken off too soon.
swing 6900
swing 7800
hold 0
hold 7650
hold 0
