# Notes

## Open questions
- **Should a deleted amount that comes back at another correction's place also reopen its own?** By the letter of rule 13 it should. Today it's that other correction's wrong amount: its line names it, can't be accepted and holds up the approval, and the amount is listed if that correction is withdrawn. The deletion stays applied.
- **Whose is the currency in "9 Fr. 12.50" or "9 Fr. 1.50 m"?** They look like "Gr. 42 CHF 29.90", so the 9 isn't a price, and its correction closes in one language.

## Rules that must always hold
1. A correction keeps its number for good, and has exactly one status at a time.
2. A correction is called applied only while the proof shows it, at the place where it was requested. An error that creeps back reopens it.
3. A price correction closes only when the German, French and Italian editions all show it, in any spelling that counts as a price.
4. Any change to an approved box's text removes its approval. Moving the box doesn't.
5. A change that nobody requested stays on the checklist until it's taken back or someone approves it.
6. No round is forgotten. A command that's refused or interrupted leaves the leaflet as it was.
7. Withdrawing one correction never stops another's error from being caught.
8. A correction of a figure closes only when all three editions show it, and reopens when the old figure comes back.
9. Differing figures are approved only with `--figures-differ`, which never lets a differing price through.
10. A proof that adds or deletes just the figures or prices that were requested, in all three editions, has nothing listed as not requested. Any other change beside them is still listed.
11. `reapprove` never approves a text other than the one last approved in that edition.
12. A proof alone never brings an approval back.
13. A deleted amount or a corrected mistake that comes back reopens its correction, or is listed as not requested.
14. A word that's added as requested is applied, whatever amounts were deleted on request.

## Other rules
- Each edition of a box is approved by itself. A new request doesn't remove an approval, and changing the text back doesn't restore one until `reapprove` is run.
- `reapprove` gives a lost approval back where the latest text is the last approved one, on whatever page, or where an approved removal holds again. It leaves any edition that `approve` would refuse without options, even if the difference was once approved on purpose, and goes on with the others.
- Any difference in the text is a change, even of a space. Only the encoding of accents and of line breaks doesn't count.
- A round holds all three languages. One that lacks a language is refused.
- A proof that equals the latest one adds no round, unless a correction is waiting for it.
- A box that's added or removed after the first round is an unrequested change. A removed box stays on its last page's checklist. An approved removal that holds again isn't listed as not requested, but needs its approval back.
- A box that was added after the first round, never had an approval or a correction (even a withdrawn one), and is gone from all editions, is on no page and can't be approved. A page with nothing else goes too. `history` still shows the box. If it returns in any edition, it's listed as added, with any change from its first text, and as removed in an edition that had it and still lacks it.
- A number with a dash for its francs or centimes (5.–, –.95, 1'299.–) is a price, even if a unit or another dash follows, as in "45.– kg" and "3.–-5.–". A single dash before a number makes a range of days, as in "3.–5. März", unless that number has such a dash too, as in "3.–5.–".
- Any other price is a number with two decimals (4.95, 4,95) that no unit such as kg or l follows, or a number beside Fr., CHF or a word for francs. That may have one decimal, unless a dot follows it: "Fr. 4.5" is 4.50, and "Fr. 15.1." and "Fr. 4.5." are Fridays. One or two digits before Rp, Rappen, ct, cts, centimes or centesimi, in any case, are that many centimes. Prices are compared by amount, and between editions in any order.
- Liter, litre, litres, litro and litri are units, in any case. The Fr after a German weekday and a dash, as in "Do–Fr" or "Montag - Fr.", isn't a currency, in any case, with any dash, and with or without dots and spaces.
- "12.01" counts as a price. "4⁹⁵" and "1.299,00" don't, and thousands need an apostrophe or a thin space.
- A currency between a number and a figure belongs to the number, and the figure stays a figure, as in "5 Fr. 500 g". The number has it in "9 Fr. 0.75 L" too, though that 0.75 is a price.
- A currency between two other numbers may belong to just one. The 42 in "Gr. 42 CHF 29.90" isn't a price, but the 9 in "9 Fr. 12.50 Fr." is, since the 12.50 has a currency of its own.
- A price correction on a box that an edition lacks stays open until it's withdrawn.
- A price is never accepted, even in a rebuilt sentence.
- Prices are paired between editions by their amounts: those of the first or last approved texts, or else the present ones. Where amounts can't tell, editions are taken to have the same order. There are no labels.
- If any edition has one of a price correction's old amounts more often than the correction changes it, when it's filed, its checklist line ends with "; equal prices, check by eye". A price that the row leaves as it is isn't an old amount. The warning changes no status or count, and isn't shown while the correction is withdrawn or superseded.
- A price keeps its position while its box has as many prices as before, so a translation that reorders them later has changed them. A new price that's added beside the old one hasn't replaced it.
- If one of an edition's first or last approved prices was to be deleted, and the prices are as they'd be with that one back and an added one gone, both corrections are undone.
- A corrected price has to stand among its words. These are the nearest ones that both the latest text and the one last asked about or approved have once, and those on one side are enough. A box that had one price isn't checked while it has as many as were requested.
- An edition that lacked a price when it was corrected is expected to bring it in the order of the reviewer's edition.
- A row that adds or deletes prices is judged on its neighboring prices as a whole.
- If a row changes several prices and the words among them, they may have moved. In the other editions, the lowest old price then becomes the lowest new one, and so on.
- A price that's added is expected beside the same price in every edition, unless that edition's own row puts it elsewhere. Such a row repeats the open correction, as does one that asks for the same prices in a sentence that's turned around.
- A row becomes up to three corrections, numbered in this order: wording, price, figure. One that only respells a price or a figure is about wording, in its own language.
- A figure is a number that isn't a price, any spaces and a unit: %, g, kg, ml, cl, dl, l, L, x, × or a word for liter. Only those words count in any case, and the l of "2 l'unité" is an article. One point or comma marks the decimals, so "1.500 kg" is 1500 g. Figures are compared by kind and exact value.
- All that's said here of price corrections holds for those of figures, with "; equal figures, check by eye" as the warning. Each kind of figure has an order of its own, and is paired and counted by itself. So an edition may add a percentage before or after its weight, or move it there later, though an unrequested move is listed as wording.
- The unit is part of the figure, so "1 kg" → "1 l" changes no wording. Nor does a figure count as a word where a row changes several prices. To put figures of different kinds in another order is a change of wording.
- A figure whose value is corrected may be spelled in any way, even if that brings it back to the approved value.
- A corrected spelling of a figure is still watched after its value changes. Its unit only is while the value stays on the same side of 1 kg or 1 l, so "1000 g" → "1 kg" isn't undone by "500 g".
- The figures differ if the editions that have the box don't have the same ones, in any order. That needs `--figures-differ`, and a box that one edition lacks needs only `--editions-differ`.
- When a request is located or judged, all kinds of space are alike, and so are ' and ’, unless the request itself changes one. A corrected spelling of a price is still watched after its amount changes.
- Deleting a word also deletes one of the spaces around it. Deletions side by side share those spaces out, and don't conflict.
- Words added right beside a correction make it "applied differently", since they may be left over from it. Those that stood there already don't.
- A correction of wording doesn't ask for an amount among its words that another row has deleted, in any edition, nor for the one space that went with it. It's applied with or without them, unless nothing of it is left to see.
- Part of a wording error coming back is "applied differently". Only the whole error makes a correction undone.
- A request for the same result as an open correction repeats it. Any other request at its place is refused until it's accepted or withdrawn.
- A row that was filed before, is no longer open and matches the text again is refused without `--anew`. If one of its corrections is open and another withdrawn, it's a repeat, and `--anew` asks for the withdrawn one again.
- A correction that supersedes another is undone if the earlier error comes back, at any of that one's prices.
- Once a correction is withdrawn, those that it superseded are watched again, for all the errors that they watched before. Each stays superseded until the latest proof shows such an error at its place, at the withdrawal or later, even with other words beside it, or the amounts that its row added. It's then undone under its own number, isn't also listed as not requested, and is followed like any other. Any other change there is listed as not requested.
- A new request supersedes a correction that's watched again, and takes over the watch for its errors. It doesn't ask for that one's other prices, nor settle an unrequested change among its other words.
- An unrequested change is quoted from the first or last approved text and from the latest one, so its line may take in a correction beside it. The words or amounts of a superseded correction count as approved, and words that never stood together are quoted apart, joined by +.
- An amount that a correction adds or deletes isn't listed as not requested, nor is one space of any kind on either side of it. That holds while the correction is open, closed or superseded, and for a wrong amount or a relapse that its own line reports. A line that has anything more is quoted whole, with the amount.
- It's listed if it leaves a doubled space, or words, figures or prices run together. Only a count needs no space after it, as in "6x1,5 l".
- No more amounts may come or go than were requested. Of equal ones, any may be the added one, but where a word parts them, only the one that's followed may be deleted. One that's added on the wrong side of another of its kind leaves its correction open, and is only listed if the amount is wrong too.
- To move an amount is a change of wording, even once it was added on request and approved. But one that has come and gone since the last approval, at a place where a correction adds or deletes one, may stand anywhere.
- What was changed for a withdrawn correction counts as not requested.
- A command with several rows, boxes or numbers does all of them or none.
- A command that can't write its output has still saved its change.
- A leaflet that was saved before "95 Rp." was a price has its prices read anew. It keeps its numbers and approvals, and a text that hasn't changed isn't listed as changed. A correction that it filed as wording, and that changes such a price, can't be accepted, and closes only while the editions have the same prices. The new amounts may be listed as not requested. One that it filed as a price, such as that of "0.75 Liter", is open from the next round until it's withdrawn, and what was changed for it is listed as not requested.
- Such a leaflet's earlier withdrawals needn't have anything watched again, and its earlier price corrections have no warning. A withdrawal from now on works as in any other, unless that box's rows would be filed differently today.
- A leaflet that was saved before there were figures keeps its numbers, statuses and approvals, and a text that hasn't changed isn't listed as changed. What it filed as wording stays wording: it closes in one language, with just the words that it asked for. Figures that are changed for it may be listed as not requested. A later correction that changes such a figure supersedes it if it's closed, and doesn't conflict with it if it's open. It's still undone if its error comes back, even on request. Its "Do–Fr 8" is no longer a price, and a correction of that price has to be withdrawn.
- A leaflet that was saved before "45.– kg", "3.–-5.–" and "9 Fr. 0.75 l" had those prices is read anew like one from before "95 Rp.", with the same rules. So a correction that it filed as the price 500.00 of "5 Fr. 500 g" has to be withdrawn.
- What an earlier version made of a box's latest text stands until that text changes. An added word that it called "missed" has to be withdrawn, and a deleted amount that it overlooked isn't found.
