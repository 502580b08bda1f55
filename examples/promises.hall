# What the hall is judged on.

setting longest_wait = 45m

target border = 95% of visitor, family within longest_wait in north, south
target residents = 90% of resident within 15m
