sack 2 herder 8    # the tag was shown late
repeat 1 herder 8
repeat 2 strike    # weighed again as sack 3
