Liters in each tank (* is still settling)
             tank 0      tank 1      tank 2
00:00:00   30000000    25000000     1000000
01:00:00   24000000    19000000     7000000*
02:00:00   20000000    13000000    11000000*
03:00:00   20000000     9000000    15000000*
04:00:00   20000000     9000000    15000000*
05:00:00   20000000     9000000    13000000
06:00:00   20000000     9000000     7000000
07:00:00   20000000     9000000     2000000
08:00:00   20000000     9000000     2000000
09:00:00   23000000*    9000000     3000000*
10:00:00   29000000*    9000000     3000000*
11:00:00   35000000*    9000000     3000000

Order 0, tank 1 to the first ship: complete at 02:00:00
  sent           12000000 heavy
  received       11100000 heavy + 900000 sour
  from 00:00:00  900000 sour
  from 00:09:00  11100000 heavy

Order 1, tank 0 to tank 2: complete at 01:40:00
  sent           10000000 light
  received       9950000 light + 50000 sour
  from 00:00:00  50000 sour
  from 00:00:30  9950000 light

Order 2, tank 1 to tank 2: stopped by the high limit at 02:40:00
  sent           4000000 heavy
  received       50000 light + 3950000 heavy
  from 02:00:00  50000 light
  from 02:00:30  3950000 heavy

Order 3, tank 2 to the second ship: complete at 06:50:00
  sent           8666667 light + 3423334 heavy + 909999 sour
  received       8033334 light + 4123167 heavy + 843499 sour
  from 04:40:00  950000 heavy
  from 04:49:30  8033334 light + 3173167 heavy + 843499 sour

Order 4, the third ship to tank 2: complete at 08:30:00
  sent           1000000 light
  received       683333 light + 250167 heavy + 66500 sour
  from 08:00:00  633333 light + 250167 heavy + 66500 sour
  from 08:28:30  50000 light

Order 5, the third ship to tank 0: complete at 11:00:00
  sent           15000000 light
  received       15000000 light
  from 08:30:00  15000000 light

Order 6, the third ship to tank 1: not needed at 11:00:00
  sent           nothing
  received       nothing

Cargo 0, orders 4 5 6: complete at 11:00:00, with 16000000 moved and 0 left
  sent           16000000 light
  received       15683333 light + 250167 heavy + 66500 sour
  from 08:00:00  633333 light + 250167 heavy + 66500 sour
  from 08:28:30  15050000 light
