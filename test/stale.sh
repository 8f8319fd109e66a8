#!/bin/sh
# Changes the titles of documents whose sheets are back, where a reference could stand for a great
# many blocks. Each run has to end within ten seconds.
set -eu

# Prints a deal whose documents have this title, by the settings of `expect_stale`. Each line of the
# file `companies` is a company and its signers, and the first is the only party. An id that begins
# with p is a person's.
deal() {
  awk -v title="$1" -v documents="$documents" -v needs_two="$needs_two" '
  NR == 1 { party = $1 }
  {
    signers = ""
    for (n = 2; n <= NF; n++) {
      signers = signers (n > 2 ? "," : "") "{\"signer\": \"" $n "\", \"title\": \"Director\", \"may_sign\": [\"everything\"]}"
      if ($n ~ /^p/ && !seen[$n]++) people = people (people ? "," : "") "\"" $n "\": {\"name\": \"Person " $n "\"}"
    }
    rules = $1 ~ needs_two ? "{\"for\": [\"everything\"]}" : ""
    companies = companies (NR > 1 ? "," : "") "\"" $1 "\": {\"name\": \"Company " $1 "\", \"two_signatures\": [" rules "], \"signers\": [" signers "]}"
  }
  END {
    print "{\"name\": \"Stale\", \"signing_date\": \"2027-03-01\", \"kinds\": [\"loan\"],"
    print "\"people\": {" people "}, \"companies\": {" companies "}, \"documents\": {"
    for (d = 0; d < documents; d++) {
      print (d ? "," : "") "\"d" d "\": {\"title\": \"" title " " d "\", \"kind\": \"loan\", \"parties\": [{\"party\": \"" party "\", \"roles\": [\"Borrower\"]}]}"
    }
    print "}}"
  }' companies
}

every_company=.
no_company='^$'
given_up='too many ways to check'
another_draft='another draft'

# Lists sheets that are awaited, changes the titles, and expects each line to be left uncounted. It
# takes four settings as NAME=VALUE, in any order:
#   documents  how many the deal has
#   needs_two  a pattern for the ids of the companies that need two signatures
#   sheets     how many to list
#   reason     a pattern for what `status` has to say of each
expect_stale() {
  local "$@"
  deal Loan > before.json
  deal "Amended Loan" > after.json
  "$PROGRAM" status before.json | grep '^  ' | head -n "$sheets" > back.txt
  code=0
  timeout 10 "$PROGRAM" status after.json --returned back.txt > status || code=$?
  [ "$code" = 1 ] && [ "$(grep -c "(\($reason\))\$" status)" = "$sheets" ] || {
    echo "expected $sheets lines of '$reason', but it exited with $code: $(cat companies status)"
    exit 1
  }
}

directors() { seq -f 'p%g' -s ' ' "$1"; }

# Lists companies t1 to tN, which each have these directors, and then each other.
boards() {
  for company in $(seq -f 't%g' "$1"); do
    echo "$company $(directors "$2") $(seq -f 't%g' "$1" | grep -vx "$company" | tr '\n' ' ')"
  done
}

{
  printf 'c1 c2 c3\nc2 c4 c5\nc3 c6 c7\n'
  for company in c4 c5 c6 c7; do echo "$company $(directors 9)"; done
} > companies
expect_stale documents=1 needs_two="$every_company" sheets=8 reason="$given_up"

{ echo 'c t1 t2'; boards 4 12; } > companies
expect_stale documents=10 needs_two="$every_company" sheets=40 reason="$given_up"

# When a signer has gone away too, the hold asks of each record whether it's in a signed block's way.
{ printf 'c p0 m\nm t1 t2\n'; boards 4 12; } > companies
expect_stale documents=3 needs_two="$every_company" sheets=15 reason="$given_up"
sed 's/"Person p0"/&, "away": [{}]/' after.json > away.json
[ "$(timeout 10 "$PROGRAM" status away.json --returned back.txt | grep -c '(held up)$')" = 15 ]

boards 7 3 > companies
expect_stale documents=1 needs_two="$no_company" sheets=1 reason="$given_up"

# Draws a group of up to eight companies, which share up to twelve directors and may sign for each
# other. It has its own generator, so that every awk draws the same groups.
group() {
  awk -v state="$1" 'function below(n) { state = state * 16807 % 2147483647; return int(state / 64) % n }
  BEGIN {
    companies = 2 + below(7)
    directors = 8 + below(5)
    for (c = 1; c <= companies; c++) {
      line = "t" c
      for (other = 1; other <= companies; other++) if (other > c && below(3)) line = line " t" other
      for (p = 1; p <= directors; p++) if (below(4)) line = line " p" p
      for (other = 1; other < c; other++) if (!below(3)) line = line " t" other
      print line
    }
  }'
}

for seed in $(seq 20); do
  group "$seed" > companies
  expect_stale documents=1 needs_two="t[1-$((seed % 3 + 1))]" sheets=2 \
    reason="$another_draft\|$given_up"
done

# Lists this many layers of two companies that both sign through the next two, over two directors.
layers() {
  printf 'c m p0\nm a1 b1\n'
  for layer in $(seq $(($1 - 1))); do
    for side in a b; do echo "$side$layer a$((layer + 1)) b$((layer + 1))"; done
  done
  printf 'a%s p1 p2\nb%s p1 p2\n' "$1" "$1"
}

# The search doesn't give up on the deals that README.md says it finishes.
for count in 1 2; do
  layers 6 > companies
  expect_stale documents=1 needs_two='^c$' sheets="$count" reason="$another_draft"

  echo "c $(directors 50)" > companies
  expect_stale documents=1 needs_two="$every_company" sheets="$count" reason="$another_draft"
done
