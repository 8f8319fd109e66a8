#!/bin/sh
# Times each command on a deal that's far larger than a real one: 300 documents with 100 parties
# each. Every party needs two signatures, and one comes through a chain of ten shared companies.
set -eu

awk 'function record(signer) {
  return "{\"signer\": \"" signer "\", \"title\": \"Director\", \"may_sign\": [\"everything\"]}"
}
BEGIN {
  print "{\"name\": \"Large\", \"signing_date\": \"2027-03-01\", \"kinds\": [\"loan\"], \"people\": {"
  for (n = 0; n < 100; n++) print (n ? "," : "") "\"p" n "\": {\"name\": \"Person " n "\"}"
  print "}, \"companies\": {"
  for (n = 0; n < 10; n++) {
    signers = n < 9 ? record("m" (n + 1)) : record("p0") "," record("p1")
    print (n ? "," : "") "\"m" n "\": {\"name\": \"Manager " n "\", \"signers\": [" signers "]}"
  }
  for (n = 0; n < 100; n++) {
    print ",\"c" n "\": {\"name\": \"Company " n "\", \"two_signatures\": [{\"for\": [\"loan\"]}],"
    print "\"signers\": [" record("m0") "," record("p" n) "]}"
  }
  print "}, \"documents\": {"
  for (d = 0; d < 300; d++) {
    print (d ? "," : "") "\"d" d "\": {\"title\": \"Loan " d "\", \"kind\": \"loan\", \"parties\": ["
    for (n = 0; n < 100; n++) print (n ? "," : "") "{\"party\": \"c" n "\", \"roles\": [\"Guarantor\"]}"
    print "]}"
  }
  print "}}"
}' > deal.json

start=$(date +%s)
"$PROGRAM" check deal.json > overview
grep -qx '30,000 pages: 30,000 ready, 0 held up.' overview
"$PROGRAM" show deal.json > pages
[ "$(grep -c '^By: ' pages)" = 60000 ]
"$PROGRAM" build deal.json --out closing > built
[ "$(cat closing/packet-*.html | grep -c 'Sign here')" = 60000 ]
echo "30,000 pages took $(( $(date +%s) - start )) s for all three commands"

# Expects `status` to exit with this code and end with this count, given the deal and the list.
expect_status() {
  start=$(date +%s)
  code=0
  "$PROGRAM" status "$1" --returned "$2" > status || code=$?
  [ "$code" = "$3" ]
  [ "$(tail -n 1 status)" = "Documents complete: $4 of 300." ]
  echo "the status of $1 with $2 took $(( $(date +%s) - start )) s"
}

: > none.txt
expect_status deal.json none.txt 1 0
grep '^  ' status > all.txt
[ "$(wc -l < all.txt)" -eq 60000 ]

# When every company's signers are reversed, hardly any signed block is the preferred one.
sed -E 's/("signers": \[)(\{[^}]*\}),(\{[^}]*\})/\1\3,\2/' deal.json > reversed.json
expect_status reversed.json all.txt 0 300

# With one sheet of each page back, the other is still all that's asked for.
awk '!seen[$1]++' all.txt > half.txt
expect_status reversed.json half.txt 1 0
grep '^  ' status | cat half.txt - | sort > accounted
sort all.txt | cmp - accounted
"$PROGRAM" build reversed.json --returned half.txt --out remaining > built
[ "$(cat remaining/packet-*.html | grep -c 'Sign here')" = 30000 ]
[ "$(grep -c '☑' remaining/checklist.html)" = 30000 ]

# A new name changes every reference, so each search runs to its end and finds nothing.
sed 's/"name": "Large"/"name": "Larger"/' deal.json > renamed.json
expect_status renamed.json half.txt 1 0
[ "$(grep -c '(another draft)$' status)" = 30000 ]

# The first fifty people go away, and each leaves one of the other fifty as their attorney. Person 50
# would then give both of one company's signatures, so the search has to find another way.
awk -F'"' '/^,?"p[0-9]+": / {
  n = substr($2, 2) + 0
  if (n < 50) sub(/}$/, ", \"away\": [{\"until\": \"2027-03-05\"}], \"attorney\": \"p" (n + 50) "\"}")
} 1' deal.json > away.json
"$PROGRAM" build away.json --out by-attorney > built
grep -qx '30,000 pages: 30,000 ready, 0 held up.' built
[ "$(grep -c 'Company 50, as Guarantor: Person 51 and Person 50$' built)" = 300 ]
[ "$(cat by-attorney/packet-*.html | grep -c 'Sign here.*as attorney-in-fact for')" = 45000 ]

# Once everyone is back, no attorney's block is the preferred one, and they're all kept.
expect_status away.json none.txt 1 0
grep '^  ' status > attorneys.txt
sed 's/"2027-03-01"/"2027-03-06"/' away.json > back.json
expect_status back.json attorneys.txt 0 300
