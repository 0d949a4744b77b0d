2027-01-01 to 2027-01-06, 3 runs, seed 1

Scenario: normal
             Bought  Lost  Of which  Left  Reserve   Reserve  Idle  Failed  Worst
Plan   Cost       L     L  overflow     L     days  at worst  days    runs    run
one   3,288     100    11         5   152      1.0         1   0.0       0      1
none     72       0     6         0    57      0.0         0   0.0       3      1

Scenario: late
             Bought  Lost  Of which  Left  Reserve   Reserve  Idle  Failed  Worst
Plan   Cost       L     L  overflow     L     days  at worst  days    runs    run
one   3,284     100    13         7   150      1.0         1   0.0       0      1
none     72       0     6         0    57      0.0         0   0.0       3      1

Figures are means over the runs. Reserve days is a run's lowest point. Idle days are days that
experiments spent below their minimum. A run fails if a magnet falls below its own.

Recommended: one, the cheapest in normal supply of those with no failed run.
