# An invented station on Katla. Tremor is in µm/s, and tilt in µrad.
tick 1m
sensor tremor, tilt

let high = tremor > 4.5
let quiet_spell = tremor < 1 for 5m

rule unrest = high for 10m once since quiet_spell
rule onset = high for 3m and quiet_spell within 15m
rule pulsing = high for 8m of 20m and not (high for 10m within 20m)
rule alarm = unrest and tilt >= 2 and tilt < 1 15m ago
