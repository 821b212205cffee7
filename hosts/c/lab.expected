driver    flight  bounce    roll   total
  old     234.62   11.55    8.12  254.29  stopped
  new     241.43   11.55    7.96  260.94  stopped
  extra     6.81    0.00   -0.16    6.65  hops outside the tables
8 iron    flight  bounce    roll   total
  old     136.63   -0.23   -0.01  136.39  stopped
  new     136.02   -0.30   -0.02  135.70  stopped
  extra    -0.61   -0.07   -0.01   -0.69  hops outside the tables
chip      flight  bounce    roll   total
  old      11.57    5.33   18.27   35.17  stopped
  new      11.53    5.27   18.03   34.83  stopped
  extra    -0.04   -0.06   -0.24   -0.34  FLIGHT OUTSIDE THE TABLES
putt      flight  bounce    roll   total
  old       0.00    0.00    3.00    3.00  holed
  new       0.00    0.00    3.00    3.00  holed
  extra     0.00    0.00    0.00    0.00  all within the tables
trial     flight  bounce    roll   total  (the extra on each launch)
  0         6.16    0.07   -0.06    6.17  counted
  1         6.34    0.06   -0.07    6.33  counted
  2         6.50    0.05   -0.12    6.43  counted
  3         6.66    0.02   -0.14    6.54  counted
  4         6.81    0.00   -0.16    6.65  counted
  5         6.96   -0.03   -0.21    6.72  counted
  6         7.10   -0.06   -0.22    6.82  counted
  7         8.18   -0.17   -0.30    7.71  MARKED
  8         0.88    0.00    0.00    0.88  UNFINISHED
  7 counted, 1 marked, 1 unfinished
average   flight  bounce    roll   total
  old     231.12   11.99    8.42  251.53  forward
  new     237.76   12.01    8.28  258.05  forward
  extra     6.64    0.02   -0.14    6.52  hops outside the tables
  extra     0.09    0.00    0.01    0.10  to the left
  7 gained, 0 tied, 0 lost
  least 6.17 at place 0, greatest 6.82 at place 6
  standard error 0.09
to measure
  old flights Reynolds  76431 to 247042, spin ratio 0.071 to 0.184
  old hops    Reynolds  11579 to  24941, spin ratio 0.865 to 1.196
  new flights Reynolds  77440 to 247042, spin ratio 0.071 to 0.181
  new hops    Reynolds  11296 to  25072, spin ratio 0.862 to 1.208
