From ann@example.com Tue Jan  5 09:12:00 2027
From: Ann Lee <ann@example.com>
Subject: Enclosure parts
Date: Tue, 5 Jan 2027 09:12:00 +0000
Content-Type: text/plain; charset=utf-8

Hello, could you quote these?

Part: Lid
Bend 1: angle 90, flange 25, thickness 2, punch P1, die V12
Bend 2: angle 90, flange 25, thickness 2, punch P1, die V12

Part: Clip
Bend: angle 45°, flange 12 mm, thickness 1.2 mm, punch P1, die V12

Part: Channel
Bend: angle 90, flange 40, thickness 2, punch P1, die V12
Bend: angle 90, flange 15, thickness 2, punch G2, die V12

Part: Hem strip
Bend: angle 10, flange 8, thickness 1, punch P1, die V12

Thanks,
Ann

From raj@example.com Tue Jan  5 11:40:00 2027
From: Raj Patel <raj@example.com>
Subject: Frame brackets
Date: Tue, 5 Jan 2027 11:40:00 +0000
MIME-Version: 1.0
Content-Type: multipart/mixed; boundary=next

--next
Content-Type: text/plain

The bend list is attached.

--next
Content-Type: text/csv
Content-Disposition: attachment; filename=brackets.csv

part,angle,flange,thickness,punch,die
Foot,90,60,4,P3,V32
Foot,135,45,4,P3,V32
Brace,90,50,3,P3,V32

--next--

