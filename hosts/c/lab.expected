driver    flight  bounce    roll   total
  old     234.62   26.07    1.40  262.09  stopped
  new     241.43   25.58    1.38  268.39  stopped
  extra     6.81   -0.49   -0.02    6.30  hops outside the tables
8 iron    flight  bounce    roll   total
  old     136.63    0.20    0.15  136.98  stopped
  new     136.02    0.12    0.09  136.23  stopped
  extra    -0.61   -0.08   -0.06   -0.75  hops outside the tables
chip      flight  bounce    roll   total
  old      11.57   11.02    3.52   26.11  stopped
  new      11.53   10.88    3.49   25.90  stopped
  extra    -0.04   -0.14   -0.03   -0.21  FLIGHT OUTSIDE THE TABLES
putt      flight  bounce    roll   total
  old       0.00    0.00    3.00    3.00  holed
  new       0.00    0.00    3.00    3.00  holed
  extra     0.00    0.00    0.00    0.00  all within the tables
