# Reviews

## 2027-01-07, at 0ab115f

Tried on the built program:
- About 90 sessions by hand: spellings of prices and figures, rules that meet, and `reapprove` after
  removed boxes, accepted and withdrawn corrections, and on the five old leaflets.
- Generated boxes with a known answer: up to three rounds of requests, proofs that miss some, an
  approval, a wrong proof, the right one and `reapprove`. Rows that only replace words or amounts in a
  realistic box never went wrong. Bugs 2 to 5 came from rows that add or delete some.
- Odd and cut CSV files, a cut leaflet, links, a pipe, and 40 commands at once. Nothing was lost.
- 20,000 boxes (under 3 s a command), and one box of 10,000 words (as slow as README.md says).

### Bugs, worst first

Each is about one box. A text or a row that names no language is the same in all three editions.

**1. A price in whole francs is lost if a size follows its currency, and closes in one language.**
1. `proof` "Merlot 9 Fr. 0.75 l" in DE, and "Merlot 9 fr. 0,75 l" in FR and IT
2. `request` DE "9 Fr." → "8 Fr."
3. `proof` with "Merlot 8 Fr. 0.75 l" in DE, and the others unchanged
4. `approve` without options

Right: a price correction that's applied in only some languages, and `approve` is refused (SPEC.md,
rule 3). NOTES.md says that a number beside Fr. is a price. Seen: it's filed as wording and "applied",
no difference is listed, and the page is "ready to print" with 8 francs in German and 9 in the others.

So it is with "9 Franken⏎0.75 Liter". The correction of the 9 in "9 Fr. 12.50 Fr." closes in one
language too. And the size counts as a price: "Käse 5 Fr. 500 g" beside "Fromage 500 g 5 fr." gives
"the editions differ (DE 5.00 500.00, FR 5.00, …)" and "the figures differ (DE none, FR 500 g, …)".
"5 CHF 20% Rabatt" has a price of 20.00.

**2. A deleted price can come back as the selling price, and nothing is listed.**
1. `proof` "Äpfel 1 kg statt 5.95 nur 3.95"
2. `request` "kg statt 5.95" → "kg", and "3.95" → "3.95, Kilo 3.95"
3. `proof` "Äpfel 1 kg nur 3.95, Kilo 3.95", which rightly closes them all
4. `proof` "Äpfel 1 kg nur 5.95, Kilo 3.95"

Right: "price 5.95 → none" is undone, or the change from 3.95 to 5.95 is listed as not requested
(rules 2 and 5). Seen: every correction is "applied", with no warning, and the only item is "to be
approved". After `approve`, the page is "ready to print" at 5.95. The change is listed if the box was
approved after step 3. Weights do the same: "500 g 1 kg 20% je", corrected in two rounds to
"1 kg 20% je" and "1 kg 1 kg je", can become "500 g 1 kg je" unlisted.

**3. After a wrong proof, the approved text can leave a correction undone, so `reapprove` skips it.**
1. `proof` "Äpfel 4.95 statt 6.95 (Kilo 6.95)"
2. `request` DE "statt 6.95" → "statt 5.95", and `proof` "Äpfel 4.95 statt 5.95 (Kilo 6.95)"
3. `request` "statt 5.95" → "", and `proof` "Äpfel 4.95 (Kilo 6.95)"
4. `approve`, after which the page is "ready to print"
5. `proof` "Birnen 3.95 statt 4.95 (Kilo 5.95)", the wrong one
6. `proof` "Äpfel 4.95 (Kilo 6.95)", and `reapprove`

Right: #3 is applied, as it was on this very text, and "Approved 3 texts as of round 5." That's the
case which `reapprove` is for. Seen: "Nothing to approve again.", and "#3 price 5.95 → none: undone
(DE 6.95, FR 6.95, IT 6.95)". `approve` is refused, and importing the proof again doesn't help.

It's rare, and the cases that I read have a deletion and a repeated amount or word. One of wording:
"Schweiz Äpfel Schweiz 3.95" is corrected by "Schweiz Äpfel" → "Äpfel" and, a round later, by
"Äpfel Schweiz" → "Schweiz". The approved "Schweiz 3.95" then has the first undone, if it comes back
after "Schweiz Äpfel 3.95".

**4. A word that was added as requested is "missed" if a figure beside it is deleted on request.**
1. `proof` "Äpfel 1 kg 4.95", "Pommes 1 kg 4.95" and "Mele 1 kg 4.95"
2. `request` DE "Äpfel 1 kg" → "Äpfel", and FR "Pommes" → "Pommes Gala"
3. `proof` "Äpfel 4.95", "Pommes Gala 4.95" and "Mele 4.95"

Right: all are applied, and nothing is listed, since the proof does just what was asked (rule 10).
Seen: the French correction is "missed", with `FR, not requested: "Pommes 1 kg 4.95" → "Pommes Gala
4.95"`. Both `accept` and `approve` are refused.

**5. An added figure is listed as not requested once a word beside it is deleted on request.**
1. `proof` "Äpfel Italien 4.95", "Pommes Italie 4.95" and "Mele Italia 4.95"
2. `request` DE "Äpfel" → "Äpfel 1 kg", and a `proof` with "1 kg" after the first word of each
3. `request` FR "Italie" → "", and a `proof` with "Pommes 1 kg 4.95"

Right: nothing is listed (rule 10). Seen: all are applied, but there's `FR, not requested: "Pommes
Italie 4.95" → "Pommes 1 kg 4.95"`. README.md's limit is about several corrections of figures, and
here there's one.

### For the owner to decide

README.md or NOTES.md allows each of these. I tried them, and they could hurt.

A wrong amount reaches "ready to print" with no warning:
- **A price that a unit follows is no price.** "Rindshuft 45.– kg" → "39.– kg" closes in German alone.
  So does the 5.– of "Äpfel 2 kg 5.–⏎kg 2.50", where the unit is on the next line. README.md's limits
  don't say so.
- So do "4⁹⁵", "Nur Fr. 4.5." and "1 299.–" → "2 299.–" with a no-break space, and among figures
  "500 gr" and the 20 of "20–30%".
- "3.95 statt 4.95" beside "4.95 au lieu de 3.95" in the first proof isn't a difference.
- DE "4.95 statt 3.95" → "3.95 statt 4.95" is applied while FR still has "au lieu de 3.95, 4.95".

A change that nobody requested leaves the checklist, though the box still needs its approval:
- "Schweiz" became "Türkei" unasked. A row that quotes the whole text to mend a word on either side,
  "Aepfel aus der Türkei frish" → "Äpfel aus der Türkei frisch", takes that line away.
- DE's 5.95 became 6.95 unasked. The row "4.95 statt 6.95 je 0.50" → "3.95 statt 6.95 je 0.40" takes
  that line away too, and stays open until FR and IT have 6.95 as well.

A decision is left to the reviewer that the program might make:
- A whole error that's back with a word beside it, "Rote Aepfel" after "Aepfel" → "Äpfel", is
  "applied differently" and can be accepted. So can part of an error.
- With DE "Aepfel" → "Äpfel" and FR "Pommes" → "Pommes 1 kg", the right "Äpfel 1 kg" is "applied
  differently". This was the commonest false alarm in the generated boxes.
- With equal prices in another order, the wrong one closes the correction, with the warning.
- `reapprove` leaves a difference that was approved on purpose (the open question in NOTES.md). It
  also leaves an unchanged DE and FR if only IT comes back with another price. It prints "Nothing to
  approve again." for both.
- A comma that comes with an added figure is listed, as README.md says, but its quote can begin inside
  the figure: "Äpfel, 30%" → "Äpfel, 200 g, 30%" is listed as `"30%" → "g, 30%"`.

## 2027-01-07, second review, at d07a9b7

The code is the same as above, so those five bugs are still there. Tried on the built program:
- About 60 sessions by hand: lists that are sent again, `--anew`, a row from each reviewer, boxes that
  are removed or on different pages, and quotes and stray cells in CSV. About 50 more spellings.
- Several hundred thousand generated boxes, with requests that are withdrawn, accepted or superseded,
  an edition in another order, a move to another page, and a last proof that brings back an error or
  makes a change unasked. Nothing panicked, and `approve` never left an item open.
- Leaflets that three earlier versions wrote (85c80d3, 627e0d4 and 27441c6), carried on with this one
  on generated rounds. In the differences that I read, there was nothing beyond NOTES.md's limits.

### Bugs, worst first

Each is about one box. A text that names no language is the same in all three editions.

**6. The first price of a range in whole francs isn't a price, and closes in one language.**
1. `proof` "Rosen 3.–-5.–"
2. `request` DE "3.–" → "2.–"
3. `proof` with "Rosen 2.–-5.–" in DE, and the others unchanged
4. `approve` without options

Right: a price correction that's applied in only some languages, and `approve` is refused (rule 3).
NOTES.md says that a number with a dash is a price. Seen: it's filed as wording and "applied", no
difference is listed, and the page is "ready to print". "3.––5.–" is filed as wording too, but
"3.– – 5.–" as a price.

**7. After a withdrawal, a corrected spelling mistake can come back with nothing listed.**
1. `proof` "Aepfel 4.95"
2. `request` DE "Aepfel" → "Äpfel 1 kg", and a `proof` that does so, with "1 kg" in all editions
3. `request` DE "Äpfel" → "Birnen", and `withdraw 3`
4. `proof` with "Aepfel 1 kg 4.95" in DE

Right: #1 is open, or the change is listed as not requested (rules 5 and 7, and "Any other change
there is listed"). Seen: #1 is "superseded", and the only item is "to be approved". After `approve`,
the page is "ready to print" with "Aepfel". So it is if the first row deletes an amount, as in
"Aepfel 1 kg" → "Äpfel". That one is caught without step 3, and listed if step 2 was approved.

**8. If one price was added and another deleted, the first proof can come back with both "applied".**
1. `proof` "Wasser 5.50 4.50"
2. `request` DE "4.50" → "4.50 0.50" and DE "5.50" → "", and `proof` "Wasser 4.50 0.50"
3. `proof` "Wasser 5.50 4.50", the first one again

Right: all four corrections are undone (rule 2). Seen: #1, #3 and "#4 price 5.50 → none" are "applied",
though 5.50 is there and 0.50 isn't. Only #2 is open, as "applied differently (DE 4.50, …)".

It's worse with `request` DE "0.50" → "0.30" and `withdraw 5` before step 3. Then no correction is
open (rule 7), `approve` succeeds, and the page is "ready to print" with the deleted price. The only
sign is `not requested: prices 5.50 4.50 0.50 → 5.50 4.50`, which points at the 0.50 alone. Unlike
bug 2, this needs no equal amounts.

**9. Once a figure's kind is corrected, a word can move past it unlisted, even one that's to be deleted.**
1. `proof` "Joghurt 500 ml Bio 4.95"
2. `request` DE "500 ml" → "500 g", and DE "Bio" → ""
3. `proof` with "Joghurt Bio 500 g 4.95" in DE, and "Joghurt 500 g Bio 4.95" in the others

Right: #2 is open, or the "Bio" is listed as not requested (rules 2 and 5). Seen: both are "applied",
and the only item is "to be approved", though DE still says "Bio". Without the second row, the move
isn't listed either, even if the first text was approved. With "400 g" → "500 g", it's listed.

**10. A right proof stays open if a figure changes its kind and the editions have another order.**
1. `proof` "Joghurt 500 ml (100 g 0.50)" in DE, and "Yogourt (100 g 0.50) 500 ml" in FR and IT
2. `request` DE "500 ml" → "500 g"
3. `proof` with "500 g" in place of "500 ml" in all three

Right: applied (rule 8). Each edition may order the kinds as it likes, and has just one 500 ml. Seen:
"applied in only some languages (DE 500 g, FR none, IT none)", and `approve` is refused. It closes if
FR and IT send the same row too.

**11. Moving a box can reopen a correction, after a withdrawal.**
1. `proof` "Äpfel 4.95 0.50"
2. `request` DE "Äpfel" → "Äpfel 1.95", and DE "0.50" → ""
3. `proof` "Äpfel 1.95 4.95" in DE, and "Äpfel 4.95" in the others
4. `withdraw 2`, after which "#4 price 0.50 → none" is still applied
5. `proof` with the same texts on page 2

Right: #4 stays applied, since no text has changed and no edition has 0.50. Seen: "applied in only some
languages (DE none elsewhere, FR none, IT none)", and `approve --editions-differ` is refused. It's rare.

**Bug 4 reaches further than it says.** The figure needn't be beside the word, and it can be deleted a
round later. In "Cola 6 x 50 cl 4.95", DE "50 cl" → "50 cl PET" is applied, and then FR "6 x" → "".
The right "Cola 50 cl PET 4.95" makes the first "undone", and `accept` and `approve` are refused.
Deleted prices do the same.

### For the owner to decide

README.md or NOTES.md allows each of these, or doesn't say. I tried them, and they could hurt.

- **The quotation mark ‘ isn't an apostrophe,** though it's easily typed for one. "1‘299.–" →
  "2‘299.–" closes in German alone, and the page is "ready to print". In "4.95 l‘unité", the price is
  read as 4950 ml.
- "4.95 m. Salami" has no price, since "m" counts as meters. README.md doesn't name that unit.
- **A year before a currency is a price.** "Merlot 2019 Fr. 15" costs 2019.00 and 15.00, so it differs
  from "Merlot 2019, 15 fr.". That needs `--editions-differ`, which lets a wrong price through as well.
- If a later correction was withdrawn and part of the earlier error comes back, "frishe Äpfel" after
  "frishe Aepfel" → "frische Äpfel", it's only listed as not requested, and `approve` takes it.
- To approve a box's removal, even its applied corrections have to be withdrawn. If the box then comes
  back with its old price, it's listed as added, and nothing says that the price had been corrected.
- While its correction is open, the same row can't be filed for another place, even with `--anew`.
  After "4.95" → "3.95", "Äpfel 3.95 Birnen 4.95" has that row reported as a repeat.
