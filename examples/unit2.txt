UNIT 2 MAIN CONDENSER        o sound   X plugged   ? inspect   # = | support

  +---- Bundle A inlet ---+     +--- Bundle A outlet ---+
1 |      o o o o o o      |   1 |      o o o o o o      |  [row plugged: 0]
2 |   o o o o o o o o o   |   2 |   o o o o o o o o o   |  [row plugged: 0]
3 |  o o X o o # o o o o  |   3 |  o o o o # o o X o o  |  [row plugged: 1]  steam erosion
4 | o o X o o o o o X o o |   4 | o o X o o o o o X o o |  [row plugged: 2]
  |=======================|     |=======================|  baffle
5 |  o o o o     o o o o  |   5 |  o o o o     o o o o  |  [row plugged: 0]
6 |   o o o o   o o o o   |   6 |   o o o o   o o o o   |  [row plugged: 0]  air take-off
7 |      o o o|o X o      |   7 |      o X o|o o o      |  [row plugged: 1]
  +-----------------------+     +-----------------------+

  [A tubes: 57]  [A plugged:  4]  [A inspect:  0]      (plugged in 2019: 2)
