# netpay
Gross to net pay, as a library for a payroll program in C. SPEC.md says what it's for.
