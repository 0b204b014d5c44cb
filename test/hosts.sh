#!/bin/sh
# Builds the library for C, and runs the programs in hosts/c. It runs in the project's folder.
set -e

stet build --lib c netpay.stet -o dist/c

# Builds dist/NAME from some C files.
compile() {
  name=$1
  shift
  cc -O2 -Wall -Wextra -Werror -iquote dist/c "$@" \
    dist/c/netpay_rt.c dist/c/netpay_try.c dist/c/libnetpay.a -pthread -o "dist/$name"
}

# Prints README.md's first block of code in some language.
block() {
  awk -v start='```'"$1" '/^```$/ && inside { exit } inside { print } $0 == start { inside = 1 }' README.md
}

compile test_freeing hosts/c/test_freeing.c hosts/c/count_blocks.c
dist/test_freeing $(grep -Eoh 'netpay_(try_)?drop_[A-Za-z]+' README.md hosts/c/payroll.c | sort -ru)

# README.md's example, as it's written and with a heap in place of each NULL.
block c > dist/example.c
block text > dist/example.expected
sed -e 's/(NULL, /(\&heap, /' -e 's/^int main(void) {$/& netpay_Heap heap = {0};/' \
  dist/example.c > dist/heap_example.c
for example in example heap_example; do
  compile $example dist/$example.c hosts/c/count_blocks.c
  dist/$example > dist/example.txt
  diff dist/example.expected dist/example.txt
done

compile test_netpay hosts/c/test_netpay.c hosts/c/count_blocks.c
dist/test_netpay

compile payroll hosts/c/payroll.c
dist/payroll > dist/payroll.txt
diff hosts/c/payroll.expected dist/payroll.txt

compile test_large hosts/c/test_large.c
dist/test_large

compile test_long_tables hosts/c/test_long_tables.c
dist/test_long_tables
