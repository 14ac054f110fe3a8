tick 1m
sensor tremor
rule quiet = tremor < 1 for 2m
rule high = tremor > 4.5
