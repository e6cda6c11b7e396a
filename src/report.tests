expect clock(0) == "0:00:00"
expect clock(3599) == "0:59:59"
expect clock(262_143) == "72:49:03"

expect minutes(59) == "0 min 59 s"
expect minutes(60_001) == "1,000 min 01 s"
