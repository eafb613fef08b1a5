#!/bin/sh
# Runs the built program on real files: a small zone, and then large and hostile ones.
set -eu

# Usage: expect_last_line EXIT_CODE LAST_LINE ARGUMENT...
expect_last_line() {
  expected="$1 $2"
  shift 2
  code=0
  "$PROGRAM" "$@" > out 2>&1 || code=$?
  actual="$code $(tail -n 1 out)"
  [ "$actual" = "$expected" ] || { echo "$*: expected '$expected', but got '$actual'"; exit 1; }
}

# Writes big.example.zone, repeating an awk statement for each i below the count n.
make_zone() {
  printf '@ SOA ns admin 1 2 3 4 5\n@ NS ns\nns A 192.0.2.53\n@ A 192.0.2.1\n' > big.example.zone
  awk -v n="$1" "BEGIN { for (i = 0; i < n; i++) $2 }" >> big.example.zone
}

make_zone 1 'print "www CNAME gone"'
expect_last_line 1 '1 error, 0 warnings, 0 unverified.' check big.example.zone
grep -q '^big.example.zone:5: error: .*\[missing-target\]$' out
expect_last_line 1 "Broken: gone.big.example doesn't exist." trace WWW.big.example big.example.zone
expect_last_line 2 'whydns: missing: no such file or folder' check missing

# 300,000 healthy records.
make_zone 100000 'printf "h%d A 192.0.2.1\n MX 10 h%d\nwww.h%d CNAME h%d\n", i, i, i, i'
expect_last_line 0 '0 errors, 0 warnings, 0 unverified.' check big.example.zone
expect_last_line 0 'Found: h99999.big.example has its own address.' \
  trace www.h99999.big.example big.example.zone

# 100,000 outside targets are hidden, and the one error isn't.
make_zone 100001 'printf "h%d CNAME %s\n", i, i == n - 1 ? "gone" : "example.net."'
expect_last_line 1 '1 error, 0 warnings, 100,000 unverified.' \
  check --hide-unverified big.example.zone
grep -q '^100,000 unverified findings not shown\.$' out
[ "$(grep '^big.example.zone:' out | cut -d ' ' -f 2)" = 'error:' ]

# One ring of aliases, and one of sender lists.
make_zone 20000 'printf "h%d CNAME h%d\n", i, (i + 1) % n'
expect_last_line 1 '20,000 errors, 0 warnings, 0 unverified.' check big.example.zone
make_zone 50000 'printf "h%d TXT \"v=spf1 include:h%d.big.example\"\n", i, (i + 1) % n'
expect_last_line 1 '50,000 errors, 0 warnings, 0 unverified.' check big.example.zone

# Each list includes the next one twice, so following them all would take 2^100 lookups. Only the
# last three stay within the limit.
make_zone 101 'printf "h%d TXT \"v=spf1 %s\"\n", i,
  i == n - 1 ? "-all" : "include:h" i + 1 ".big.example include:h" i + 1 ".big.example"'
expect_last_line 1 '98 errors, 0 warnings, 0 unverified.' check big.example.zone

# Every list asks for the same 20,000 mail servers, and then every list has three empty lookups.
make_zone 20000 'printf "@ MX 10 h%d\nh%d A 192.0.2.1\n TXT \"v=spf1 mx:big.example\"\n", i, i'
expect_last_line 1 '20,000 errors, 0 warnings, 0 unverified.' check big.example.zone
make_zone 20000 'printf "h%d TXT \"v=spf1 a mx exists:gone.big.example\"\n", i'
expect_last_line 1 '20,000 errors, 60,000 warnings, 0 unverified.' check big.example.zone

# Every list asks for one mail server, whose record is repeated 100,000 times.
make_zone 100000 'printf "@ MX 10 ns\nh%d TXT \"v=spf1 mx:big.example\"\n", i'
expect_last_line 0 '0 errors, 0 warnings, 0 unverified.' check big.example.zone

# 300,000 records, in which two thirds of the addresses change.
make_zone 100000 'printf "h%d A 192.0.2.1\n MX 10 h%d\nwww.h%d CNAME h%d\n", i, i, i, i'
mv big.example.zone db.big.example
make_zone 100000 'printf "h%d A 192.0.2.%d\n MX 10 h%d\nwww.h%d CNAME h%d\n", i, i % 3, i, i, i'
expect_last_line 0 '0 errors, 133,334 warnings, 0 unverified.' \
  compare db.big.example big.example.zone

# A chain of aliases becomes a ring. Only the last 32 names had an address, and only the last 33
# records of the chain had no finding for being endless.
make_zone 5000 'printf "h%d CNAME %s\n", i, i == n - 1 ? "ns" : "h" i + 1'
mv big.example.zone db.big.example
make_zone 5000 'printf "h%d CNAME h%d\n", i, (i + 1) % n'
expect_last_line 1 '65 errors, 0 warnings, 0 unverified.' compare db.big.example big.example.zone

# 100,000 names lose the ALIAS beside their AAAA record, and then each ALIAS leads into a loop.
make_zone 100000 'printf "h%d AAAA 2001:db8::1\n ALIAS ns\n", i'
mv big.example.zone db.big.example
make_zone 100000 'printf "h%d AAAA 2001:db8::1\n", i'
expect_last_line 1 '100,000 errors, 0 warnings, 0 unverified.' \
  compare db.big.example big.example.zone
make_zone 100000 'printf "h%d AAAA 2001:db8::1\n ALIAS h%d\n", i, i - i % 2'
expect_last_line 1 '100,000 errors, 0 warnings, 0 unverified.' check big.example.zone

# One name has 50,000 dead mail servers, and half of them are replaced.
make_zone 50000 'printf "@ MX 10 h%d\n", i'
mv big.example.zone db.big.example
make_zone 50000 'printf "@ MX 10 h%d\n", 2 * i'
expect_last_line 1 '25,000 errors, 1 warning, 0 unverified.' compare db.big.example big.example.zone

# Every name and every target has a forgotten dot.
make_zone 50000 'printf "h%d.big.example A 192.0.2.1\n MX 10 h%d.big.example\n", i, i'
expect_last_line 1 '50,000 errors, 50,000 warnings, 0 unverified.' check big.example.zone
