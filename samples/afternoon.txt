# A late tag and a sack that was weighed again, for act_out.c.
hold 400
tare 400
hold 0

tag 7
hold 12400
hold 0

# Herder 8 only shows a tag once their second sack is on the hook.
hold 7400
hold 0
hold 9400
tag 8
hold 9400
hold 0

# The third comes off too soon, and is weighed again.
swing 6000
swing 6900
swing 6200
hold 0
hold 6400
hold 0
