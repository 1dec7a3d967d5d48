# Notes

An amount is a price or a figure. The agreed text of an edition is its last approved one, or else its first.

## Rules that must always hold
README.md's limits name the known cases in which the program falls short of these.

1. A correction keeps its number for good, and has exactly one status at a time.
2. A correction is called applied only while the proof shows it, at the place where it was requested. An error that creeps back reopens it.
3. A price correction closes only when the German, French and Italian editions all show it, in any spelling that counts as a price.
4. Any change to an approved box's text removes its approval. Moving the box doesn't.
5. A change that nobody requested stays on the checklist until it's taken back or someone approves it.
6. No round is forgotten. A command that's refused or interrupted leaves the leaflet as it was.
7. Withdrawing one correction never stops another's error from being caught.
8. A correction of a figure closes only when all three editions show it, and reopens when the old figure comes back.
9. Differing figures are approved only with `--figures-differ`, which never lets a differing price through.
10. A proof that adds or deletes just the figures or prices that were requested, in all three editions, has nothing listed as not requested. Any other change beside them is still listed.
11. `reapprove` never approves a text other than the one last approved in that edition.
12. A proof alone never brings an approval back.
13. A deleted amount or a corrected mistake that comes back reopens its correction, or is listed as not requested. If the amount comes back at another correction's place, it's enough that the other one's open line names it.
14. A word that's added as requested is applied, whatever amounts were deleted on request.

## Other rules

### Rounds and boxes
- Any difference in the text is a change, even of a space. Only the encoding of accents and of line breaks doesn't count.
- A proof that equals the latest one adds no round, unless a correction is waiting for it.
- A box that's added or removed after the first round is an unrequested change. A removed box stays on its last page's checklist. An approved removal that holds again isn't listed as not requested, but needs its approval back.
- A box that only came and went, with never an approval or a correction (even a withdrawn one), can't be approved, and a page with nothing else goes too. If it returns in any edition, it's listed as added, with any change from its first text, and as removed in an edition that had it and still lacks it.
- Figures are only compared between the editions that have the box, so one that an edition lacks needs only `--editions-differ`.

### Prices and figures
- A number is a price in just these cases:
  - It has a dash for its francs or centimes, whatever follows, as in "45.– kg" and "3.–-5.–". But a single dash before a number makes a range of days, as in "3.–5. März", unless that number has such a dash too, as in "3.–5.–".
  - It has two decimals, and no %, g, kg, ml, cl, dl, l, mm, cm, m or word for liter follows.
  - It has one or two digits before Rp, Rappen, ct, cts, centimes or centesimi, in any case, and is then that many centimes.
  - It has Fr., CHF or a word for francs beside it. It may then have one decimal, unless a dot follows, as on the Friday "Fr. 15.1.". The Fr after a German weekday and a dash, as in "Do–Fr" or "Montag - Fr.", is no currency, in any case and with any dash, dots or spaces. A currency between two numbers goes by README.md's limits, but the 9 is a price in "9 Fr. 12.50 Fr.", where the 12.50 has its own, and in "9 Fr. 0.75 L".
- Of a figure's units, only the words for liter count in any case, and the l of "2 l'unité" is an article. Any spaces may stand before the unit. One point or comma marks the decimals, so "1.500 kg" is 1500 g.

### Requests
- A new request doesn't remove an approval.
- When a request is located or judged, all kinds of space are alike, and so are ' and ’, unless the request itself changes one.
- A row that only respells an amount, or puts figures of different kinds in another order, is about wording, in its own language. The unit is part of the figure, so "1 kg" → "1 l" changes no wording.
- Deleting a word also deletes one of the spaces around it. Deletions side by side share those spaces out, and don't conflict.
- A request for the same result as an open correction repeats it. Any other request at its place is refused until it's accepted or withdrawn.
- A row that was filed before, is no longer open and matches the text again is refused without `--anew`. If one of its corrections is open and another withdrawn, it's a repeat, and `--anew` asks for the withdrawn one again.

### Corrections of wording
- Words added right beside a correction make it "applied differently", since they may be left over from it. Those that stood there already don't.
- A correction of wording doesn't ask for an amount among its words that another row has deleted, in any edition, nor for the one space that went with it. It's applied with or without them, unless nothing of it is left to see.
- A corrected spelling of an amount is still watched after its value changes. A figure's unit only is while the value stays on the same side of 1 kg or 1 l, so "1000 g" → "1 kg" isn't undone by "500 g".

### Corrections of amounts
- The prices and each kind of figure have an order of their own, and the rules below pair and count each by itself. So an edition may add a percentage before or after its weight, or move it there later, though an unrequested move is listed as wording.
- Amounts are paired between editions by their values: those of the agreed texts, or else the present ones.
- Whether a correction gets the warning "check by eye" is decided when it's filed. An amount that the row leaves as it is isn't an old amount. The warning changes no status or count, and isn't shown while the correction is withdrawn or superseded.
- An amount keeps its position while its box has as many as before, so a translation that reorders them later has changed them. A new amount that's added beside the old one hasn't replaced it.
- A corrected amount has to stand among its words. These are the nearest ones that both the latest text and the one last asked about or approved have once, and those on one side are enough. A box that had one such amount isn't checked while it has as many as were requested.
- A figure whose value is corrected may be spelled in any way, even if that brings it back to the approved value.
- An edition that lacked an amount when it was corrected is expected to bring it in the order of the reviewer's edition.
- If a row changes several amounts and the words among them, they may have moved. In the other editions, the lowest old amount then becomes the lowest new one, and so on. A figure among prices isn't a word.
- A row that adds or deletes amounts is judged on its neighboring amounts as a whole.
- An amount that's added is expected beside the same one in every edition, unless that edition's own row puts it elsewhere. Such a row repeats the open correction, as does one that asks for the same amounts in a sentence that's turned around.
- If an agreed amount was to be deleted, and the amounts are as they'd be with that one back and an added one gone, both corrections are undone.

### Superseding and withdrawing
- A correction that supersedes another is undone if the earlier error comes back, at any of that one's amounts.
- Once a correction is withdrawn, what was changed for it counts as not requested, and those that it superseded are watched again, for all the errors that they watched before. Each stays superseded until the latest proof shows such an error at its place, at the withdrawal or later, even with other words beside it, or the amounts that its row added. It's then undone under its own number, isn't also listed as not requested, and is followed like any other. Any other change there is listed as not requested.
- A new request supersedes a correction that's watched again, and takes over the watch for its errors. It doesn't ask for that one's other amounts, nor settle an unrequested change among its other words.

### Changes that nobody requested
- An unrequested change is quoted from the agreed text and from the latest one, so its line may take in a correction beside it. The words or amounts of a superseded correction count as agreed, and words that never stood together are quoted apart, joined by +.
- An amount that a correction adds or deletes stays unlisted while the correction is open, closed or superseded, as does a wrong amount or a relapse that its own line reports. Its one space may be of any kind, and on either side. Only a count needs no space after it, as in "6x1,5 l". A line that has anything more is quoted whole, with the amount.
- No more amounts may come or go than were requested. Of equal ones, any may be the added one, but where a word parts them, only the one that's followed may be deleted. One that's added on the wrong side of another of its kind leaves its correction open, and is only listed if the amount is wrong too.
- To move an amount is a change of wording, even once it was added on request and approved. But one that has come and gone since the last approval, at a place where a correction adds or deletes one, may stand anywhere.

### Old leaflets
- A leaflet that an earlier version saved has its amounts read by today's rules. It keeps its numbers and approvals, and a text that hasn't changed isn't listed as changed. What it holds goes on like this:
  - A correction that it filed as wording, and that changes what's now a price ("95 Rp.", "45.– kg", "3.–-5.–", "9 Fr. 0.75 l"), can't be accepted, and closes only while the editions have the same prices. The new prices may be listed as not requested.
  - One that it filed as wording, and that changes what's now a figure, keeps its status and closes in one language, with just the words that it asked for. The new figures may be listed as not requested. A later correction of that figure supersedes it if it's closed, and doesn't conflict with it if it's open. It's still undone if its error comes back, even on request.
  - One that it filed as a price which no longer is one ("0.75 Liter", "Do–Fr 8", the 500 of "5 Fr. 500 g") is open from the next round until it's withdrawn. What was changed for it is listed as not requested.
  - If it was saved before "95 Rp." was a price, its price corrections have no warning, and its earlier withdrawals needn't have anything watched again. A new withdrawal works as in any other leaflet, unless that box's rows would be filed differently today.
  - What it made of a box's latest text stands until that text changes. An added word that it called "missed" has to be withdrawn, and a deleted amount that it overlooked isn't found.
