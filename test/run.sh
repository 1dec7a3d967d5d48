#!/bin/sh
# Takes a leaflet through its proofs with the built program, $PROGRAM. It runs in an empty folder.
set -eu

# Writes a proof of 2,000 boxes, several times a real leaflet, with this word and Italian price.
# A weight and an Italian weight may follow.
write_proof() {
  awk -v word="$1" -v price="$2" -v italian="$3" -v weight="${4:-1 kg}" -v peso="${5:-1 kg}" 'BEGIN {
    print "page;box;language;text"
    rest = "aus der Schweiz, frisch geerntet, im Beutel zu " weight ", solange der Vorrat reicht"
    resto = rest
    sub(weight, peso, resto)
    for (box = 0; box < 2000; box++) {
      start = int(box / 10) + 1 ";box" box
      print start ";de;" word " " rest ", " price " statt 5.95"
      print start ";fr;Pommes " rest ", " price " au lieu de 5.95"
      print start ";it;Mele " resto ", " italian " invece di 5.95"
    }
  }' > proof.csv
}

# Runs a command on the leaflet, and checks that it prints this line.
expect_line() {
  line=$1
  shift
  "$PROGRAM" week2.leaflet "$@" > out
  grep -qxF -- "$line" out || { echo "$*: expected '$line', but got:"; head out; exit 1; }
}

write_proof Aepfel 4.95 4.95
expect_line 'Round 1 added.' proof proof.csv

awk 'BEGIN {
  print "box;language;old;new"
  for (box = 0; box < 2000; box++) print "box" box ";de;Aepfel;Äpfel\nbox" box ";fr;4.95;3.95"
}' > requests.csv
expect_line 'Added #4000 box1999 price 4.95 → 3.95' request requests.csv

write_proof Äpfel 3.95 4.95
expect_line '  2000 applied in only some languages' proof proof.csv
write_proof Aepfel 3.95 3.95
expect_line '  2000 undone' proof proof.csv

code=0
"$PROGRAM" week2.leaflet approve --page 1 2> err || code=$?
[ "$code" = 1 ]
grep -qF 'while correction #1 is open' err

write_proof Äpfel 3.95 3.95
expect_line '  4000 applied' proof proof.csv

# Every correction is superseded, and its successor withdrawn, by a command that can't print.
awk 'BEGIN {
  print "box;language;old;new"
  for (box = 0; box < 2000; box++) print "box" box ";de;Äpfel;Gala\nbox" box ";fr;3.95;2.95"
}' > requests.csv
expect_line 'Added #8000 box1999 price 3.95 → 2.95' request requests.csv
if "$PROGRAM" week2.leaflet withdraw $(seq 4001 8000) > /dev/full 2> err; then exit 1; fi
write_proof Aepfel 3.95 4.95
expect_line '  4000 undone' proof proof.csv
write_proof Äpfel 3.95 3.95
expect_line '  4000 applied' proof proof.csv

# Every weight is corrected, and Italian follows a round late.
awk 'BEGIN {
  print "box;language;old;new"
  for (box = 0; box < 2000; box++) print "box" box ";de;1 kg;500 g"
}' > requests.csv
expect_line 'Added #10000 box1999 figure 1000 g → 500 g' request requests.csv
write_proof Äpfel 3.95 3.95 '500 g'
expect_line '  2000 applied in only some languages' proof proof.csv
expect_line '    [ ] the figures differ (DE 500 g, FR 500 g, IT 1000 g)' checklist
write_proof Äpfel 3.95 3.95 '500 g' '0,5kg'
expect_line '  6000 applied' proof proof.csv

# A pack size is asked for in German, and no edition has it listed as not requested.
awk 'BEGIN {
  print "box;language;old;new"
  for (box = 0; box < 2000; box++) print "box" box ";de;500 g;2 x 500 g"
}' > requests.csv
expect_line 'Added #14000 box1999 figure none → 2 x' request requests.csv
write_proof Äpfel 3.95 3.95 '2 x 500 g' '2×0,5kg'
expect_line '  10000 applied' proof proof.csv
expect_line 'Leaflet: 2000 to do' checklist

# Reviewers approve at the same time, and none of their approvals is lost.
for language in de fr it; do
  "$PROGRAM" week2.leaflet approve --language "$language" $(seq -f 'box%g' 0 1999) > /dev/null &
done
wait
expect_line 'Leaflet: ready to print' checklist

# Last week's proof takes every approval away, and the right one alone doesn't bring them back.
write_proof Aepfel 4.95 4.95
expect_line 'Round 10 added.' proof proof.csv
expect_line 'Nothing to approve again.' reapprove
write_proof Äpfel 3.95 3.95 '2 x 500 g' '2×0,5kg'
expect_line '  10000 applied' proof proof.csv
expect_line 'Leaflet: 2000 to do' checklist
expect_line 'Approved 6,000 texts as of round 11.' reapprove
expect_line 'Leaflet: ready to print' checklist

# Another week's proof has 2,000 other boxes, on pages of their own too. None of them stays.
write_proof Äpfel 3.95 3.95 '2 x 500 g' '2×0,5kg'
sed '2,$s/;box/0;other/' proof.csv > other.csv
expect_line 'Round 12 added.' proof proof.csv other.csv
expect_line 'Round 13 added.' proof proof.csv
expect_line 'Leaflet: ready to print' checklist

# A German row deletes every former price, while a French one adds a word beside it.
awk 'BEGIN {
  print "box;language;old;new"
  for (box = 0; box < 2000; box++) print "box" box ";de;5.95;\nbox" box ";fr;lieu de;lieu de plus"
}' > requests.csv
expect_line 'Added #20000 box1999 FR "lieu de" → "lieu de plus"' request requests.csv
sed 's/lieu de/& plus/; s/ 5.95$//' proof.csv > next.csv
expect_line '  16000 applied' proof next.csv
expect_line 'Leaflet: 2000 to do' checklist
