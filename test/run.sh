#!/bin/sh
# Takes a leaflet through its proofs with the built program, $PROGRAM. It runs in an empty folder.
set -eu

printf 'page;box;language;text\n1;milk;de;Milch\n1;milk;fr;Lait\n1;milk;it;Latte\n' > proof.csv
"$PROGRAM" week2.leaflet proof proof.csv
"$PROGRAM" week2.leaflet history milk | grep -F 'round 1, page 1: "Lait"'
