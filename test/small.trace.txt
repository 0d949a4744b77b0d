Date        In flasks L  Gas L  Reserve days  Events
2027-01-01          6.0    6.0             2  ordered 1 flask from gasco
2027-01-02          6.0   12.0             1  rig +6.0 L
2027-01-03          6.0   19.2             1  shortage; nmr +4.8 L
2027-01-04         14.0   36.2             6  received 1 flask from gasco, 1 day late; nmr +71.2 L; rig +4.0 L; bag overflowed 6.8 L

Account                      Litres
At the start                 63.000
Bought                      100.000
Total in                    163.000
Liquid                      102.000
Gas                          48.200
Returned to suppliers         0.000
Lost before the bag           6.000
Lost as the bag overflowed    6.800
Total accounted for         163.000

Cost: 3,284.00
Lowest reserve: 1 day
Days with a magnet below its minimum: 0
