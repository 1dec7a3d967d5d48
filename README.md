# leaflet

Follows requested corrections across the proofs of a leaflet in German, French and Italian. It says
whether each was applied, missed, applied differently or later undone, finds changes that nobody
requested and prices or figures that were corrected in only some languages, and prints a checklist for
each page. A figure is a discount, a weight, a volume or a pack size.

## Try it

Build it with `stet build -o tmp/leaflet`. Its first argument is the file that remembers one leaflet.

    tmp/leaflet tmp/week2 proof example/proof1.csv
    tmp/leaflet tmp/week2 request example/requests.csv
    tmp/leaflet tmp/week2 approve cheese
    tmp/leaflet tmp/week2 proof example/proof2.csv
    tmp/leaflet tmp/week2 proof example/proof3.csv
    tmp/leaflet tmp/week2 checklist

The last command prints:

    Checklist after round 3

    Page 1: 4 to do
      apples
        [ ] #1 DE "Aepfel" → "Äpfel": undone
        [ ] #2 price 4.95 → 3.95: applied in only some languages (DE 3.95, FR 3.95, IT 4.95)
        [ ] the editions differ (DE 3.95 5.95, FR 3.95 5.95, IT 4.95 5.95)
        [ ] DE, FR, IT: to be approved

    Page 2: 4 to do
      cheese
        [ ] IT, not requested: figures 100 g → 200 g
        [ ] the figures differ (DE 100 g, FR 100 g, IT 200 g)
        [x] DE, FR: approved
        [ ] IT: to be approved again, since the text changed in round 2
      milk
        [x] #3 FR "entiere" → "entier": applied
        [ ] DE, FR, IT: to be approved

    Leaflet: 8 to do

## Commands

| Command | What it does |
|-|-|
| `proof CSV...` | Adds a round. Together, the files hold the whole leaflet in all three languages. |
| `request CSV [--anew]` | Numbers the reviewers' replacements. A row that was sent before keeps its number. |
| `checklist [--page N]` | Prints what's done and what's left on each page. |
| `approve [BOX...] [--page N] [--language de]` | Approves boxes as they stand, with any unrequested changes. It's refused while a correction is open, and needs `--editions-differ` if prices differ or an edition lacks the box, and `--figures-differ` if figures differ. Neither option stands in for the other. |
| `reapprove` | After a wrong proof, gives each edition its lost approval back if its latest text is, letter for letter, the one last approved, or if its approved removal holds again. It leaves those that `approve` would refuse without options: where a correction is open, prices or figures differ, or an edition lacks the box. |
| `accept NUMBER...` | Agrees to wording that was applied differently. A price or a figure can't be accepted. |
| `withdraw NUMBER...` | Gives up open corrections. |
| `corrections` | Lists every correction, with its status over the rounds. |
| `history BOX` | Prints each version of a box, and where it stood. |

The exit code is 1 if a command is refused, and 2 for a wrong option or a file that can't be read or saved.
A command that can't write its output has still saved its change, though its exit code isn't 0.

Files are CSV in UTF-8 with a header, separated by commas, semicolons or tabs. Other columns are ignored.
- A **proof** has the columns `page`, `box`, `language` (de, fr or it), `text` and, if you like,
  `position`. A box has the same name in every language and round.
- **Requests** have `box`, `language`, `old` and `new`. `old` quotes whole words that occur once in
  that edition's latest text. Leave `new` empty to delete them. A change of a price or a figure is
  requested in any one language, and applies to all three. A row becomes up to three corrections: of
  wording, of prices and of figures.

A figure is a number and one of these units, with or without a space. Figures are compared by kind and
exact value, so "0,75 l" equals "75 cl", and each edition may order the kinds as it likes.

| Kind | Units | Printed as |
|-|-|-|
| percentage | % | `12.5%` |
| weight | g, kg | `1500 g` |
| volume | ml, cl, dl, l, L, Liter, litre, litres, litro, litri | `750 ml` |
| count | x, × | `6 x` |

| Status | Meaning |
|-|-|
| waiting for the next proof | It was requested after the latest round. |
| applied | The proof shows it. It's closed, but checked again in every round. |
| missed | The place is unchanged. |
| applied differently | The place shows something else, or the box is gone. `accept` closes it. |
| applied in only some languages | One or two editions show the new price or figure. |
| undone | An error that had been corrected is back. |
| superseded | It was closed, and a later correction has taken its place. If that one is withdrawn, it's undone when its error is back. |
| withdrawn | It was given up. |

"3.95 elsewhere" on a checklist means that the edition has the new amount, but not among the words
where it was requested. "equal prices, check by eye" means that an edition had the old amount more
often than it was to be changed, so the wrong one may be followed. "equal figures" means the same.

A price or a figure that a correction adds or deletes isn't listed as not requested in any edition,
nor is the one space or line break that goes with it. Anything more is, such as a word, a comma, a
doubled space or words run together.

A box that was added after the first round and is gone again, as after a wrong proof, is on no page
and needs no approval, unless it ever had an approval or a correction. `history` still shows it.

## Limits

- A price is written like 4.95, 4,95, 5.–, –.95, Fr. 5, Fr. 4.5 or 95 Rp. The date "12.01" counts as
  one too, so its correction has to be withdrawn if the other editions don't follow. "4⁹⁵",
  "1.299,00" and a "Fr. 4.5" that a dot follows don't count, so their correction closes in one
  language. Thousands need an apostrophe or a thin space: "1 299.–" with another space is 299.00.
- A currency between a number and a figure belongs to the number, as in "5 Fr. 500 g". That misreads
  "Klasse 1 Fr. 4.50 kg" as 1 franc for 4500 g. Before any other number with two decimals or a dash,
  it belongs to that one, as in "Gr. 42 CHF 29.90". So the 9 of "9 Fr. 12.50" or "9 Fr. 1.50 m" isn't
  a price, and its correction closes in one language.
- Other numbers, such as dates, "6er-Pack", "500 gr" and "1,5-l-Flasche", stay wording. Their
  correction closes in one language, and they aren't compared between editions. A price is never a
  figure, so "0.75 L" is a price. Only the number beside the unit counts: "1/2 kg" is 2000 g, and
  "20–30%" is 30%.
- What's said of prices below holds for figures too, among those of one kind.
- Every round has to hold all three languages. A price correction on a box that an edition lacks
  stays open until it's withdrawn.
- Prices have no labels. Where their amounts can't tell which is which, the editions are taken to have
  the same order, and in one that doesn't, the wrong price is followed. That's so for equal prices,
  for several that all differ between the editions, and for a row that only exchanges prices which
  another edition has in the requested order already. Only equal prices get a warning.
- A price is never accepted. If a designer rebuilds its sentence unasked, its correction can stay open
  though the amount is right, and has to be withdrawn.
- Where several corrections add, delete and move figures side by side before an approval, a right
  proof can leave one of wording to be accepted, or list a change that was requested. So it can
  where several rounds add and delete equal amounts, or if the reviewer's own edition has an added
  one elsewhere than its row says.
- A word that's added beside a deleted amount can still be left open, or listed, if equal amounts
  stand there, or if its own edition's other rows add words or delete prices among the same ones.
- A corrected space between a number and its unit can open again if a later row puts another number
  there, and then has to be accepted.
- A currency is a word. If "Fr. 5.–" is added or deleted, its "Fr." is listed as not requested in an
  edition that has no row for it.
- `reapprove` leaves a box whose editions or figures differ even if that was approved on purpose. It
  needs `approve` with its option again.
- If only part of a wording error comes back, that's "applied differently", and can be accepted.
- A leaflet from an earlier version is read, with the limits in NOTES.md. Once this version has saved
  it, the earlier one can't.

## What's proved and what's tested

The proved rules are about the leaflet as the program holds it in memory. They rely on these jobs,
which are only tested:
- **Recognizing prices and figures**, and their values. One that isn't recognized counts as wording, so
  its correction closes in one language, and the editions aren't compared for it.
- **Following a correction**: working out what its row asks of each edition, and what's left of that
  once other rows have deleted amounts, finding its place in each proof, and comparing the words
  there. If the wrong place is followed, it can pass for applied.
- **Listing each box under the page** that its latest proof gave it, for the checklist and `--page`.

Proved about rounds:
- Once its files have been read, a proof is refused exactly when it lacks a language. Otherwise the
  leaflet then has just that proof's boxes and texts.
- Only a round changes a box's text or its history, and the history only grows.
- Bringing an old leaflet up to date keeps its numbers, texts and approvals, and closes no correction
  of prices or figures.

Proved about corrections:
- No two have the same number, and none is lost, renumbered or given another request. Each has one
  status.
- Only a round calls a correction applied, and only if the box is there and the correction's place
  shows what was asked. That an accepted one reopens if its error comes back is only tested.
- A correction of prices or figures can't be accepted. After a round, it's applied only if all three
  editions show it, so it reopens if the old amount is back at its place.
- Each round also checks that every edition has all of that correction's new amounts at its places, and
  leaves it open otherwise. That each amount is in the right one of those places, and that a deleted
  one is gone, are only tested.

Proved about approvals:
- A round keeps an approval exactly when that edition's text is the same, whatever its page or position.
- Only `approve` and `reapprove` give an approval, so a proof alone never brings one back.
- `approve` approves the selected editions and touches no others. It's refused, changing nothing,
  exactly when nothing is selected, a named box isn't in the selection, a selected edition has an open
  correction, or a box is found to differ and the option for that is missing.
- A box is found to differ if its editions don't have the same prices and figures, in any order, or if
  only some of them have the box. That it isn't found to differ otherwise is only tested.
- `reapprove` approves exactly the editions that have lost their approval, have the last approved text
  or removal again, and that `approve` would take without options. It changes nothing else. The count
  that it prints is only tested.
- Only `approve` changes which text counts as last approved. That this is the right text in a leaflet
  from an earlier version is only tested.
- A page is "ready to print" only if every edition of every box on it is approved and has no open
  correction, and the leaflet only if that's so of every page. The only boxes that this leaves out are
  those that came after the first round, are gone from all editions, and never had an approval or a
  correction. That those are left out, and that a page and the leaflet are then called ready, are
  only tested.

A withdrawn or superseded correction doesn't hold up an approval or a page. That an open one is never
superseded is checked on every request. That only `withdraw` gives one up is only tested.

Also only tested:
- Which of the open statuses a correction gets, that one which was made does close, and which changes
  are listed as not requested, with their quotes. These are compared with two models, on generated
  rounds. One has words, phrases and prices. In the other, each edition has its own order of three
  prices, which may take each other's amounts, or of three weights, or of three kinds of figure. It
  leaves out requests where the amounts can't tell which one is meant (see Limits).
- That an error is caught after a later correction has been withdrawn, in both models and for any
  two rows. That a price needs all three editions in each of its spellings, which corrections get
  the warning, and that any words can be deleted side by side, on generated cases.
- That an old leaflet's unchanged texts aren't listed, and how its corrections go on, on five samples.
- That a proof which does just what was asked closes it, after generated earlier proofs and requests,
  and in an edition that lacked prices. That a price is only corrected between its own words, on
  generated proofs that add, drop and move prices. That a change to an approved text is listed.
- That amounts which are added and deleted on request aren't listed, wherever each edition puts them,
  and that any other change beside them is, on generated rounds. Equal amounts, on examples.
- That a deleted amount or a corrected word which comes back reopens a correction or is listed, and
  that added words are applied whatever amounts are deleted, on generated rounds.
- That an approval which is given back is like any other, against the first model and against
  approving by hand, on generated rounds.
- That a figure has the same value in each unit and spelling, on generated numbers. Respelled and
  reordered figures, on examples.
- That each quote of an unrequested change is from a proof, on generated texts of any shape.
- Reading the CSV files and the command line, and the rest of the reports.
- That a refusal, a crash or a power cut leaves the leaflet whole, and that commands can run at once.
  Its file has a checksum, which every command checks.

A price's place is found by its position or its amount, and then checked against the words around it.
A new price in the wrong place can still pass for applied if the words on one side of it fit, or if
there are none to go by. So check a box by eye before you approve it if it lists unrequested changes
among its prices, or has the warning about equal prices.

A round of 2,000 boxes in three languages takes under a second. The time for one box grows with the
square of its length, and is ten to twenty seconds for 10,000 words in each language.
