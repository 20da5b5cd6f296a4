From ann@example.com Tue Jan  5 09:12:00 2027
From: Ann Lee <ann@example.com>
Subject: Enclosure parts
Date: Tue, 5 Jan 2027 09:12:00 +0000
Content-Type: text/plain; charset=utf-8

Hello, could you quote these?

Part: Lid
Bend 1: angle 90, flange 25, thickness 2, punch P1, die V12
Bend 2: angle 90, flange 25, thickness 2, punch P1, die V12

Part: Clip
Bend: angle 45°, flange 12 mm, thickness 1.2 mm, punch P1, die V12

Part: Channel
Bend: angle 90, flange 40, thickness 2, punch P1, die V12
Bend: angle 90, flange 15, thickness 2, punch G2, die V12

Part: Hem strip
Bend: angle 10, flange 8, thickness 1, punch P1, die V12

Thanks,
Ann

