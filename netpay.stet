// Takes taxes, benefits and ordered deductions out of a paycheck, for a payroll program in C.
