time,tremor
2027-01-07T03:00:00Z,0.4
2027-01-07T03:01:00Z,0.3
2027-01-07T03:02:00Z,
2027-01-07T03:03:00Z,0.5
2027-01-07T03:04:00Z,6.2
