#!/bin/sh
# Times each command on a deal that's far larger than a real one: 300 documents with 100 parties
# each. Every party needs two signatures, and one comes through a chain of ten shared companies.
set -eu

awk 'function record(signer) {
  return "{\"signer\": \"" signer "\", \"title\": \"Director\", \"may_sign\": [\"everything\"]}"
}
BEGIN {
  print "{\"name\": \"Large\", \"signing_date\": \"2027-03-01\", \"kinds\": [\"loan\"], \"people\": {"
  for (n = 0; n < 100; n++) print (n ? "," : "") "\"p" n "\": {\"name\": \"Person " n "\"}"
  print "}, \"companies\": {"
  for (n = 0; n < 10; n++) {
    signers = n < 9 ? record("m" (n + 1)) : record("p0") "," record("p1")
    print (n ? "," : "") "\"m" n "\": {\"name\": \"Manager " n "\", \"signers\": [" signers "]}"
  }
  for (n = 0; n < 100; n++) {
    print ",\"c" n "\": {\"name\": \"Company " n "\", \"two_signatures\": [{\"for\": [\"loan\"]}],"
    print "\"signers\": [" record("m0") "," record("p" n) "]}"
  }
  print "}, \"documents\": {"
  for (d = 0; d < 300; d++) {
    print (d ? "," : "") "\"d" d "\": {\"title\": \"Loan " d "\", \"kind\": \"loan\", \"parties\": ["
    for (n = 0; n < 100; n++) print (n ? "," : "") "{\"party\": \"c" n "\", \"roles\": [\"Guarantor\"]}"
    print "]}"
  }
  print "}}"
}' > deal.json

start=$(date +%s)
"$PROGRAM" check deal.json > overview
grep -qx '30,000 pages: 30,000 ready, 0 held up.' overview
"$PROGRAM" show deal.json > pages
[ "$(grep -c '^By: ' pages)" = 60000 ]
"$PROGRAM" build deal.json --out closing > built
[ "$(cat closing/packet-*.html | grep -c 'Sign here')" = 60000 ]
echo "30,000 pages took $(( $(date +%s) - start )) s for all three commands"
