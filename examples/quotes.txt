Quote 1
  From     Ann Lee <ann@example.com>
  Subject  Enclosure parts
  Date     Tue, 5 Jan 2027 09:12:00 +0000
Setups
  Acute      punch P1, die V12  720 s
  Gooseneck  punch G2, die V12  840 s
Group 1: Acute
  Lid   2 bends x 17 s  34 s
  Clip   1 bend x 12 s  12 s
Group 2: Acute + Gooseneck
  Channel  2 bends x 17 s  34 s
Unreadable parts
  Hem strip  bend 1: no station makes 10° in 1 mm with punch P1 and die V12
Time, without the unreadable parts
  Setup       1560 s
  Bending       80 s
  Total       1640 s
  Rounded up  28 min

Quote 2
  From     Raj Patel <raj@example.com>
  Subject  Frame brackets
  Date     Tue, 5 Jan 2027 11:40:00 +0000
Setups
  Heavy  punch P3, die V32  1200 s
Group 1: Heavy
  Foot   2 bends x 35 s  70 s
  Brace   1 bend x 17 s  17 s
Time
  Setup       1200 s
  Bending       87 s
  Total       1287 s
  Rounded up  22 min
