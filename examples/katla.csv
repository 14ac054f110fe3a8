time,tremor,tilt
2027-01-07T03:00:00Z,0.45,0.20
2027-01-07T03:01:00Z,0.42,0.20
2027-01-07T03:02:00Z,0.48,0.20
2027-01-07T03:03:00Z,0.43,0.20
2027-01-07T03:04:00Z,0.41,0.20
2027-01-07T03:05:00Z,0.48,0.20
2027-01-07T03:06:00Z,0.58,0.20
2027-01-07T03:07:00Z,0.56,0.20
2027-01-07T03:08:00Z,0.55,0.20
2027-01-07T03:09:00Z,,0.20
2027-01-07T03:10:00Z,0.44,0.20
2027-01-07T03:11:00Z,0.51,0.20
2027-01-07T03:12:00Z,0.46,0.20
2027-01-07T03:13:00Z,0.43,0.20
2027-01-07T03:14:00Z,0.42,0.20
2027-01-07T03:15:00Z,0.44,0.20
2027-01-07T03:16:00Z,0.59,0.20
2027-01-07T03:17:00Z,0.57,0.20
2027-01-07T03:18:00Z,0.56,0.20
2027-01-07T03:19:00Z,0.56,0.20
2027-01-07T03:20:00Z,0.44,0.20
2027-01-07T03:21:00Z,0.46,0.20
2027-01-07T03:22:00Z,2.63,0.20
2027-01-07T03:23:00Z,2.73,0.20
2027-01-07T03:24:00Z,2.85,0.20
2027-01-07T03:25:00Z,6.91,0.20
2027-01-07T03:26:00Z,5.01,0.20
2027-01-07T03:27:00Z,6.25,0.20
2027-01-07T03:28:00Z,3.21,0.20
2027-01-07T03:29:00Z,3.01,0.20
2027-01-07T03:30:00Z,5.23,0.20
2027-01-07T03:31:00Z,5.94,0.20
2027-01-07T03:32:00Z,5.01,0.20
2027-01-07T03:33:00Z,3.52,0.20
2027-01-07T03:34:00Z,3.44,0.20
2027-01-07T03:35:00Z,6.11,0.20
2027-01-07T03:36:00Z,5.52,
2027-01-07T03:37:00Z,6.98,0.20
2027-01-07T03:38:00Z,3.09,0.20
2027-01-07T03:39:00Z,3.46,0.36
2027-01-07T03:40:00Z,6.84,0.52
2027-01-07T03:41:00Z,6.02,0.68
2027-01-07T03:42:00Z,6.76,0.84
2027-01-07T03:43:00Z,7.28,1.00
2027-01-07T03:44:00Z,6.81,1.16
2027-01-07T03:45:00Z,6.05,1.32
2027-01-07T03:46:00Z,6.45,1.48
2027-01-07T03:47:00Z,7.88,1.64
2027-01-07T03:48:00Z,5.72,1.80
2027-01-07T03:49:00Z,5.73,1.96
2027-01-07T03:50:00Z,7.35,2.12
2027-01-07T03:51:00Z,6.39,2.28
2027-01-07T03:52:00Z,7.10,
2027-01-07T03:53:00Z,6.92,2.60
2027-01-07T03:54:00Z,6.56,2.76
2027-01-07T03:55:00Z,8.39,2.92
2027-01-07T03:59:00Z,6.15,3.00
2027-01-07T04:00:00Z,6.76,3.00
2027-01-07T04:01:00Z,6.17,3.00
2027-01-07T04:02:00Z,7.37,3.00
2027-01-07T04:03:00Z,6.37,3.00
2027-01-07T04:04:00Z,6.60,3.00
2027-01-07T04:05:00Z,7.69,3.00
2027-01-07T04:06:00Z,6.50,3.00
2027-01-07T04:07:00Z,7.16,3.00
2027-01-07T04:08:00Z,2.90,3.00
2027-01-07T04:09:00Z,2.10,3.00
2027-01-07T04:10:00Z,2.06,3.00
2027-01-07T04:11:00Z,2.23,3.00
2027-01-07T04:12:00Z,2.77,3.00
2027-01-07T04:13:00Z,2.62,3.00
2027-01-07T04:14:00Z,2.24,3.00
2027-01-07T04:15:00Z,2.33,3.00
2027-01-07T04:16:00Z,2.18,3.00
2027-01-07T04:17:00Z,2.46,3.00
2027-01-07T04:18:00Z,2.04,3.00
2027-01-07T04:19:00Z,2.70,3.00
2027-01-07T04:20:00Z,0.58,3.00
2027-01-07T04:21:00Z,0.59,3.00
2027-01-07T04:22:00Z,0.55,3.00
2027-01-07T04:23:00Z,,3.00
2027-01-07T04:24:00Z,0.59,3.00
2027-01-07T04:25:00Z,0.40,3.00
2027-01-07T04:26:00Z,0.46,3.00
2027-01-07T04:27:00Z,0.59,3.00
2027-01-07T04:28:00Z,0.56,3.00
2027-01-07T04:29:00Z,0.48,3.00
2027-01-07T04:30:00Z,0.59,3.00
2027-01-07T04:31:00Z,0.52,3.00
2027-01-07T04:32:00Z,0.56,3.00
2027-01-07T04:33:00Z,0.46,3.00
2027-01-07T04:34:00Z,0.44,3.00
2027-01-07T04:35:00Z,0.49,3.00
2027-01-07T04:36:00Z,0.43,3.00
2027-01-07T04:37:00Z,0.48,3.00
2027-01-07T04:38:00Z,0.59,3.00
2027-01-07T04:39:00Z,0.47,3.00
