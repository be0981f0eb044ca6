#!/bin/sh
# Runs the built program on slips far larger than real ones, where quadratic work would never end.
set -eu

# check CODE ARGUMENT... leaves the report in `out`, and stops unless the exit code is CODE.
check() {
  expected=$1
  shift
  code=0
  "$PROGRAM" "$@" > out || code=$?
  [ "$code" = "$expected" ] || { echo "$*: expected exit code $expected, but got $code"; exit 1; }
}

# 100,000 layers from the top down, with one cent missing in the middle.
awk 'BEGIN {
  for (n = 100000; n > 0; n--) {
    print "Layer", n
    print "Limit:", (n == 50000 ? "USD 999,999.99" : "USD 1m"), "xs USD", n "m"
    print "Annual aggregate limit: 2m. Reinstatements: 1"
  }
}' > tall
check 1 tall
grep -qx 'Gap of USD 0.01 between Layer 50000 and Layer 50001' out
[ "$(tail -n 1 out)" = '1 finding.' ]

check 1 --short tall
grep -qx 'Layer 100000  *USD 100,000m  *USD 1m  *USD 2m  *1' out
grep -qx 'Gap of USD 0.01 between Layer 50000 and Layer 50001' out

# One line, on which one layer gives 100,000 different limits.
awk 'BEGIN { printf "Layer 1"; for (n = 0; n < 100000; n++) printf " limit %dk", n }' > wide
check 1 wide
[ "$(grep -c 'gives two values' out)" = 99999 ]

# One line, on which a limit has 100,000 names and years before its amount, and a retention has
# 100,000 linking words, and then as many names that its search doesn't reach.
awk 'BEGIN {
  printf "Layer 1 limit"
  for (n = 0; n < 100000; n++) printf " for Layer 1 in 2027 (2028)"
  printf " USD 5m retention"
  for (n = 0; n < 100000; n++) printf " of"
  for (n = 0; n < 100000; n++) printf " as Layer 1"
}' > named
check 1 named
grep -qx 'Layer 1  *?  *USD 5,000,000  *?  *?' out

# One line, on which a limit has 100,000 shares, and then as many linking words before its whole.
awk 'BEGIN {
  printf "Layer 1 limit USD 1m"
  for (n = 0; n < 100000; n++) printf " (part of 2,000"
  for (n = 0; n < 100000; n++) printf " in the"
  printf " p/o 5m"
}' > shared
check 1 shared
grep -qx 'Layer 1  *?  *USD 5,000,000  *?  *?' out

# 100,000 layers that each have a currency line, under as many lines at the top.
awk 'BEGIN {
  for (n = 0; n < 100000; n++) print "Currency:", (n % 2 ? "USD" : "GBP")
  for (n = 1; n <= 100000; n++) {
    print "Layer", n
    print "Limit 1m xs", n "m, aggregate 2m, reinstatements 1"
    print "Currency: EUR"
  }
}' > lined
check 0 lined
grep -q '^Layer 100000  *EUR 100,000,000,000 ' out

# One line of 100,001 priced reinstatements.
awk 'BEGIN {
  printf "Layer 1 reinstatements one free"
  for (n = 0; n < 100000; n++) printf ", 1 at 50%%"
}' > priced
check 1 priced
grep -qx 'Layer 1  *?  *?  *?  *100001' out

# 100,000 layers with their amounts first, which each share the same count, and each have a line that
# would run on into the next.
awk 'BEGIN {
  for (n = 1; n <= 100000; n++) {
    print "Layer", n ": USD 1m xs USD", n "m, USD 2m in the aggregate"
    print "Limit: USD 1m"
    print "Reinstatements for all layers: 1"
  }
}' > market
check 0 market
grep -qx 'Layer 100000  *USD 100,000,000,000  *USD 1,000,000  *USD 2,000,000  *1' out

# One line, with 100,000 numbers that aren't values, a run of as many pairs, and as many priced counts
# that repeat their phrase.
awk 'BEGIN {
  printf "Layer 1"
  for (n = 0; n < 100000; n++) printf " see 7 (2027) and one"
  printf "; no reinstatement premium,"
  for (n = 0; n < 100000; n++) printf " 5m limit"
  for (n = 0; n < 100000; n++) printf ", one reinstatement at 50%%"
}' > run
check 1 run
grep -qx 'Layer 1  *?  *5,000,000  *?  *100000' out

# 100,000 layers in lists, each with amounts that meet, a phrase above a label, and counts on two lines.
awk 'BEGIN {
  print "All layers: 9 reinstatements"
  for (n = 1; n <= 100000; n++) {
    print "Layer", n
    print "(a) 100,000 xs", n "00000"
    print "200,000 aggregate"
    print "Limit: 100k. Two (2) reinstatements at 100%"
    print "- 1 at 50%"
  }
}' > listed
check 0 listed
grep -qx 'Layer 100000  *10,000,000,000  *100,000  *200,000  *3' out

# A list of 100,000 lines of priced counts, a line with as many numbers before a count that isn't
# read, and a run of as many amounts that meet.
awk 'BEGIN {
  print "All layers: 9 reinstatements\nLayer 1\nReinstatements:"
  for (n = 0; n < 100000; n++) print "1 free reinstatement"
  printf "Layer 2"
  for (n = 0; n < 100000; n++) printf " see 7 (2027) or one"
  printf " but up to 3 reinstatements\nLayer 3 limit"
  for (n = 0; n < 100000; n++) printf " 250,000, 750,000 sub-limit"
  print " 1m"
}' > long
check 1 long
grep -qx 'Layer 1  *?  *?  *?  *100000' out
grep -qx 'Layer 2 is missing its reinstatements' out
grep -qx "Layer 3's limit can't be used" out

# Two lists of 100,000 priced counts, on lines that end with a stop.
awk 'BEGIN {
  print "Layer 1\nReinstatements:"
  for (n = 0; n < 100000; n++) print "(a) 1 at 50%" (n % 2 ? ";" : "; and")
  print "Layer 2"
  for (n = 0; n < 100000; n++) print "One reinstatement at 100%."
}' > stopped
check 1 stopped
[ "$(grep -cx 'Layer [12]  *?  *?  *?  *100000' out)" = 2 ]

# 100,000 layers with a title that ends with "Excess", a currency's name, an aggregate that isn't
# read and counts that contradict each other.
awk 'BEGIN {
  print "All layers: 9m in the aggregate"
  for (n = 1; n <= 100000; n++) {
    print "Layer", n, "(Canadian Dollars) - Property Excess"
    print "$1m xs $" n "m"
    print "- Currency: Loonies (CAD)"
    print "The aggregate for 2027 at 100% will be $2m"
    print "No reinstatement."
    print "1 reinstatement at 100%."
  }
}' > titled
check 1 titled
grep -qx 'Layer 100000  *CAD 100,000,000,000  *CAD 1,000,000  *?  *?' out
[ "$(tail -n 1 out)" = '200,000 findings.' ]

# A limit with 100,000 years, rates, names and linking words after it and no value, a currency line
# with as many codes, and a total with as many parts.
awk 'BEGIN {
  printf "All layers: 9m limit\nLayer 1\nLimit hereunder"
  for (n = 0; n < 100000; n++) printf " in 2027 at 100%% as in layer 2"
  for (n = 0; n < 100000; n++) printf " to"
  printf " Layers 1"
  for (n = 0; n < 100000; n++) printf ", 2"
  printf "\nCurrency:"
  for (n = 0; n < 100000; n++) printf " net EUR"
  print "\n2 reinstatements"
  for (n = 0; n < 100000; n++) print "1 free reinstatement"
}' > hinted
check 1 hinted
grep -qx 'Layer 1  *?  *EUR 9,000,000  *?  *?' out
grep -q 'gives reinstatements 100000$' out
