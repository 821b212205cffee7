driver    flight  bounce    roll   total
  old     234.62   11.55    8.12  254.29  stopped
  new     241.43   11.55    7.96  260.94  stopped
  extra     6.81    0.00   -0.16    6.65  hops outside the tables
8 iron    flight  bounce    roll   total
  old     136.63   -0.23   -0.01  136.39  stopped
  new     136.02   -0.30   -0.02  135.70  stopped
  extra    -0.61   -0.07   -0.01   -0.69  hops outside the tables
chip      flight  bounce    roll   total
  old      11.57    5.33   18.27   35.17  stopped
  new      11.53    5.27   18.03   34.83  stopped
  extra    -0.04   -0.06   -0.24   -0.34  FLIGHT OUTSIDE THE TABLES
putt      flight  bounce    roll   total
  old       0.00    0.00    3.00    3.00  holed
  new       0.00    0.00    3.00    3.00  holed
  extra     0.00    0.00    0.00    0.00  all within the tables
