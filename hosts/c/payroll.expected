A full paycheck
  Gross pay         2400.00
  Income tax         179.29
  Social security    139.50
  Child support      300.00
  Health plan        120.00
  Dental plan         30.00
  Creditor           220.30   4779.70 carried forward
  Retirement         120.00
  Take-home pay     1290.91
A short one
  Gross pay          900.00
  Income tax          24.85
  Social security     50.22
  Child support      300.00
  Health plan         71.94   48.06 carried forward
  Dental plan         17.99   12.01 carried forward
  Creditor             0.00   4779.70 carried forward
  Retirement           0.00   45.00 carried forward
  Take-home pay      435.00
Catching up, and reaching the retirement cap
  Gross pay         2400.00
  Income tax         176.88
  Social security    135.78
  Child support      300.00
  Health plan        168.06
  Dental plan         42.01
  Creditor           221.83   4557.87 carried forward
  Retirement          80.00
  Take-home pay     1275.44
With a bonus that leaves 1000.00 after tax
  Gross pay         3792.76
  Income tax         193.69
  Tax on bonuses     306.41
  Social security    225.85
  Child support      300.00
  Health plan        120.00
  Dental plan         30.00
  Creditor           466.70   4091.17 carried forward
  Take-home pay     2150.11
  The bonus was     1392.76
The same promise, in steps of 50.00
  Gross pay         3800.00
  Income tax         193.69
  Tax on bonuses     308.00
  Social security    226.30
  Child support      300.00
  Health plan        120.00
  Dental plan         30.00
  Creditor           468.00   3623.17 carried forward
  Take-home pay     2154.01
  The bonus was     1400.00
  Past the promise     5.20
