#!/bin/sh
# Builds the library for C, and runs the programs in hosts/c. It runs in the project's folder.
set -e

stet build --lib c netpay.stet -o dist/c

compile() {
  cc -O2 -Wall -Wextra -Werror -iquote dist/c "hosts/c/$1.c" \
    dist/c/netpay_rt.c dist/c/netpay_try.c dist/c/libnetpay.a -pthread -o "dist/$1"
}

compile test_netpay
dist/test_netpay

compile payroll
dist/payroll > dist/payroll.txt
diff hosts/c/payroll.expected dist/payroll.txt

compile test_large
dist/test_large
