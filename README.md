# leaflet

A Swiss retailer's weekly leaflet goes through several proofs in German, French and Italian. Reviewers
ask for corrections, and designers send the next proof. On the way, a correction can be missed, a
price can be changed in only one language, and an old mistake can creep back.

`leaflet` is a command that remembers every proof and every request. It says what became of each
correction, finds the changes that nobody requested, and prints a checklist for each page, until the
whole leaflet is ready to print.

A **box** is one product's text, and it has an **edition** in each language. Each proof that you add
is a **round**. A **figure** is a discount, a weight, a volume or a pack size, and an **amount** is a
price or a figure.

## From the first proof to "ready to print"

Build the program with `stet build -o tmp/leaflet`, and run the commands below from the project's top.
The first argument, `tmp/week2`, is the file that remembers this leaflet. The first proof creates it,
so delete it if you want to start over.

**1. Add the first proof.** The designers supply a CSV file with a row for each box in each language.

```console
$ cat example/proof1.csv
page;box;language;text
1;apples;de;Aepfel Gala, 1 kg, 4.95 statt 5.95
1;apples;fr;Pommes Gala, 1 kg, 4.95 au lieu de 5.95
1;apples;it;Mele Gala, 1 kg, 4.95 invece di 5.95
1;cheese;de;Gruyère mild, 100 g, 2.10
1;cheese;fr;Gruyère doux, 100 g, 2.10
1;cheese;it;Gruyère dolce, 100 g, 2.10
2;milk;de;Vollmilch, 1 l, 1.60
2;milk;fr;Lait entiere, 1 l, 1.60
2;milk;it;Latte intero, 1 l, 1.60
$ tmp/leaflet tmp/week2 proof example/proof1.csv
Round 1 added.
```

**2. File the reviewers' requests.** Each row quotes the words to replace. A price is requested in any
one language, and has to be corrected in all three. The cheese is fine, so it can be approved now.

```console
$ cat example/requests.csv
box;language;old;new
apples;de;Aepfel;Äpfel
apples;de;4.95;3.95
milk;fr;entiere;entier
$ tmp/leaflet tmp/week2 request example/requests.csv
Added #1 apples DE "Aepfel" → "Äpfel"
Added #2 apples price 4.95 → 3.95
Added #3 milk FR "entiere" → "entier"
$ tmp/leaflet tmp/week2 approve cheese
Approved 3 texts as of round 1.
```

**3. Add the next proof, and read the checklist.** The Italian apples still have the old price. The
cheese has moved to page 2, which costs it no approval, but its Italian weight has changed unasked.

```console
$ tmp/leaflet tmp/week2 proof example/proof2.csv
Round 2 added.
  2 applied
  1 applied in only some languages
$ tmp/leaflet tmp/week2 checklist
Checklist after round 2

Page 1: 3 to do
  apples
    [x] #1 DE "Aepfel" → "Äpfel": applied
    [ ] #2 price 4.95 → 3.95: applied in only some languages (DE 3.95, FR 3.95, IT 4.95)
    [ ] the editions differ (DE 3.95 5.95, FR 3.95 5.95, IT 4.95 5.95)
    [ ] DE, FR, IT: to be approved

Page 2: 4 to do
  cheese
    [ ] IT, not requested: figures 100 g → 200 g
    [ ] the figures differ (DE 100 g, FR 100 g, IT 200 g)
    [x] DE, FR: approved
    [ ] IT: to be approved again, since the text changed in round 2
  milk
    [x] #3 FR "entiere" → "entier": applied
    [ ] DE, FR, IT: to be approved

Leaflet: 7 to do
```

**4. Go on until the proof is right.** The third one mends both, but brings "Aepfel" back.

```console
$ tmp/leaflet tmp/week2 proof example/proof3.csv
Round 3 added.
  2 applied
  1 undone
$ tmp/leaflet tmp/week2 checklist --page 1
Checklist after round 3

Page 1: 2 to do
  apples
    [ ] #1 DE "Aepfel" → "Äpfel": undone
    [x] #2 price 4.95 → 3.95: applied
    [ ] DE, FR, IT: to be approved
```

**5. Approve the pages.** The fourth proof has every correction.

```console
$ tmp/leaflet tmp/week2 proof example/proof4.csv
Round 4 added.
  3 applied
$ tmp/leaflet tmp/week2 approve --page 1
Approved 3 texts as of round 4.
$ tmp/leaflet tmp/week2 approve --page 2
Approved 6 texts as of round 4.
$ tmp/leaflet tmp/week2 checklist
Checklist after round 4

Page 1: ready to print
  apples
    [x] #1 DE "Aepfel" → "Äpfel": applied
    [x] #2 price 4.95 → 3.95: applied
    [x] DE, FR, IT: approved

Page 2: ready to print
  cheese
    [x] DE, FR, IT: approved
  milk
    [x] #3 FR "entiere" → "entier": applied
    [x] DE, FR, IT: approved

Leaflet: ready to print
```

## Commands

| Command | What it does |
|-|-|
| `proof CSV...` | It adds a round. Together, the files have to hold the whole leaflet, and a proof that lacks a language is refused. |
| `request CSV [--anew]` | It numbers the reviewers' requests. A row that was sent before keeps its number, unless `--anew` asks for it again. |
| `checklist [--page N]` | It prints what's done and what's left on each page. |
| `approve [BOX...] [--page N] [--language de]` | It approves boxes as they stand, with any unrequested changes. It's refused while a correction is open. It needs `--editions-differ` if prices differ or an edition lacks the box, and `--figures-differ` if figures differ. Neither option stands in for the other. |
| `reapprove` | After a wrong proof, it gives each edition its lost approval back if its latest text is, letter for letter and on whatever page, the one last approved, or if its approved removal holds again. It skips those that `approve` would refuse without options, even if their difference was once approved on purpose. |
| `accept NUMBER...` | It agrees to wording that was applied differently. A price or a figure can't be accepted. |
| `withdraw NUMBER...` | It gives up open corrections. |
| `corrections` | It lists every correction, with its status over the rounds. |
| `history BOX` | It prints each version of a box, and where it stood. |

A command with several rows, boxes or numbers does all of them or none. The exit code is 1 if a command
is refused, and 2 for a wrong option or a file that can't be read or saved. A command that can't write
its output has still saved its change, though its exit code isn't 0.

## The CSV files

The files are in UTF-8, have a header, and are separated by commas, semicolons or tabs. Columns other
than these are ignored:
- A **proof** has `page`, `box`, `language` (de, fr or it), `text` and, if you like, `position`. A box
  has the same name in every language and round.
- **Requests** have `box`, `language`, `old` and `new`. `old` quotes whole words that occur once in
  that edition's latest text. Leave `new` empty to delete them. A row becomes up to three corrections,
  which are numbered in this order: of wording, of prices and of figures. The first is about the row's
  own language, and the other two are about all three.

## Prices and figures

A price is written like 4.95, 4,95, 5.–, –.95, 1'299.–, Fr. 5, Fr. 4.5 or 95 Rp. A figure is any other
number with one of the units below, with or without a space. Both are compared by their exact value,
so "Fr. 4.5" equals "4.50" and "0,75 l" equals "75 cl". Each edition may have them in its own order.

| Kind | Units | Printed as |
|-|-|-|
| percentage | % | `12.5%` |
| weight | g, kg | `1500 g` |
| volume | ml, cl, dl, l, L, Liter, litre, litres, litro, litri | `750 ml` |
| count | x, × | `6 x` |

## Reading the checklist

| Status | Meaning |
|-|-|
| waiting for the next proof | It was requested after the latest round. |
| applied | The proof shows it. It's closed, but checked again in every round. |
| missed | The place is unchanged. |
| applied differently | The place shows something else, or the box is gone. `accept` closes it if it's only other wording. |
| applied in only some languages | One or two editions show the new price or figure. |
| undone | An error that had been corrected is back. |
| superseded | It was closed, and a later correction has taken its place. If that one is withdrawn, it's undone when its error is back. |
| withdrawn | It was given up. |

"3.95 elsewhere" means that the edition has the new amount, but not among the words where it was
requested. "equal prices, check by eye" means that an edition had the old price more often than it was
to be changed, so the wrong one may be followed. "equal figures" means the same.

Each edition of a box is approved by itself. Any change to its text removes the approval, and changing
the text back doesn't restore it until you run `reapprove`.

An amount that a correction adds or deletes isn't listed as not requested in any edition, nor is the
one space or line break that goes with it. Anything more is listed, such as a word, a comma, a doubled
space, or words or amounts that run together.

A box that was added after the first round and is gone again, as after a wrong proof, is on no page
and needs no approval, unless it ever had an approval or a correction. `history` still shows it.

## Limits

### A wrong price can get through
- **Some prices aren't recognized.** Their correction closes in one language, and the editions aren't
  compared for them. That's so for the thousands of "1‘299.–", which has a quotation mark for its
  apostrophe, and for "4.95 m. Salami", where the m counts as meters. It's also so for "4⁹⁵",
  "1.299,00" and a "Fr. 4.5" that a dot follows. Thousands need an apostrophe or a thin space, so
  "1 299.–" with another space is 299.00.
- **A currency between two numbers can go to the wrong one.** Before a figure, it belongs to the first
  number, as in "5 Fr. 500 g", so "Klasse 1 Fr. 4.50 kg" is misread as 1 franc for 4500 g. Before any
  other number with two decimals or a dash, it belongs to that one, as in "Gr. 42 CHF 29.90". So the 9
  of "9 Fr. 12.50" or "9 Fr. 1.50 m" isn't a price, and its correction closes in one language.
- **A year or a date can count as a price.** "2019 Fr. 15" has the prices 2019.00 and 15.00. If another
  edition words that otherwise, the box needs `--editions-differ`, which lets a wrong price through as
  well. "12.01" is a price too, so its correction has to be withdrawn if the other editions don't follow.
- **A row that quotes across an unrequested change takes it off the checklist.** If 5.95 became 6.95
  unasked, then "4.95 statt 6.95 je 0.50" → "3.95 statt 6.95 je 0.40" asks for that 6.95 too. The same
  goes for a word. Use a row for each side.
- **Prices have no labels.** "3.95 statt 4.95" doesn't differ from "4.95 au lieu de 3.95". Where their
  values can't tell which is which, the editions are taken to have the same order, and in one that
  doesn't, the wrong price is followed. That's so for equal prices, for several that all differ between
  the editions, and for a row that only exchanges prices which another edition has in the requested
  order already. Only equal prices get a warning.
- **A new price in the wrong place can pass for applied,** if the words on one side of it fit, or if
  there are none to go by. So check a box by eye before you approve it if it lists unrequested changes
  among its prices, or has the warning about equal prices.

The last three hold for figures too, among those of one kind.

### Other mistakes can get through
- Other numbers, such as dates, "6er-Pack", "500 gr" and "1,5-l-Flasche", are wording, so their
  correction closes in one language. A price is never a figure, so "0.75 L" is a price. Only the number
  beside the unit counts, so "1/2 kg" is 2000 g, and "20–30%" is 30%.
- Once a figure is corrected to another kind, a word can move past it unlisted, as when "500 ml Bio"
  becomes "Bio 500 g".
- If only part of a wording error comes back, that's "applied differently", and can be accepted.

### A right proof can be held up
- After a wrong proof, the approved text can leave a correction "undone", so that `reapprove` skips the
  box until that's withdrawn. This is rare, and the known cases have a deletion and a repeated amount
  or word.
- A figure that's corrected to another kind, as by "500 ml" → "500 g", can stay open in an edition that
  orders its figures differently. It closes if that edition sends the same row too.
- After an added price has been withdrawn, merely moving the box can reopen the deletion of another.
- A figure that was added on request is listed as not requested once a word beside it is deleted on
  request, in an edition that had no row for the figure.
- A misspelled added word in a deleted amount's place is "missed" and listed as not requested, so it
  can't be accepted. Even a right one beside a deleted amount can be left open or listed, if equal
  amounts stand there, or if its edition's other rows add words or delete prices among the same ones.
- Where several corrections add, delete and move figures side by side before an approval, a right
  proof can leave one of wording to be accepted, or list a change that was requested. The same can
  happen where several rounds add and delete equal amounts, or if the reviewer's own edition has an
  added one elsewhere than its row says.
- If a designer rebuilds an amount's sentence unasked, its correction can stay open though the amount is
  right, and has to be withdrawn. One on a box that an edition lacks also stays open until it's withdrawn.
- A corrected space between a number and its unit can open again if a later row puts another number
  there, and then has to be accepted.
- A currency is a word. If "Fr. 5.–" is added or deleted, its "Fr." is listed as not requested in an
  edition that has no row for it.

### Old files and large ones
A leaflet from an earlier version is read by the rules in NOTES.md. Once this version has saved it, the
earlier one can't read it.

A round of 2,000 boxes in three languages takes under a second. The time for one box grows with the
square of its length, and is about ten seconds for 10,000 words in each language.

## What's proved and what's only tested

A proved rule holds for every input, and `stet prove --thorough` checks it. A tested one has only been
tried on examples or on generated cases, by `stet test --thorough --scripts`.

The proved rules are about the leaflet as the program holds it in memory. They rely on three jobs that
are only tested:
- The program has to **recognize prices and figures**, and their values. One that it doesn't recognize
  counts as wording.
- It has to **follow a correction**. That means working out what its row asks of each edition, and
  what's left of that once other rows have deleted amounts, finding its place in each proof, and
  comparing the words there. If the wrong place is followed, it can pass for applied.
- It has to **list each box under the page** that its latest proof gave it.

### Proved about rounds
- Once its files have been read, a proof is refused exactly when it lacks a language. Otherwise the
  leaflet then has just that proof's boxes and texts.
- Only a round changes a box's text or its history, and the history only grows.
- Bringing an old leaflet up to date keeps its numbers, texts and approvals, and closes no correction
  of prices or figures. Converting its file's layout, which comes before that, is only tested.

### Proved about corrections
- No two have the same number, and none is lost, renumbered or given another request. Each has one
  status.
- Only a round calls a correction applied, and only if the box is there and the correction's place
  shows what was asked. That an accepted one reopens if its error comes back is only tested.
- A correction of prices or figures can't be accepted. After a round, it's applied only if all three
  editions show it, so it reopens if the old amount is back at its place.
- Each round also checks that every edition has all of that correction's new amounts at its places, and
  leaves it open otherwise. That each amount is in the right one of those places, and that a deleted
  one is gone, are only tested.

### Proved about approvals
- A round keeps an approval exactly when that edition's text is the same, whatever its page or position.
- Only `approve` and `reapprove` give an approval, so a proof alone never brings one back.
- `approve` approves the selected editions and touches no others. It's refused, changing nothing,
  exactly when nothing is selected, a named box isn't in the selection, a selected edition has an open
  correction, or a box is found to differ and the option for that is missing.
- A box is found to differ if its editions don't have the same prices and figures, in any order, or if
  only some of them have the box. That it isn't found to differ otherwise is only tested.
- `reapprove` approves exactly the editions that have lost their approval, have the last approved text
  or removal again, and that `approve` would take without options. It changes nothing else. The count
  that it prints is only tested.
- Only `approve` changes which text counts as last approved. That this is the right text in a leaflet
  from an earlier version is only tested.
- A page is "ready to print" only if every edition of every box on it is approved and has no open
  correction, and the leaflet only if that's so of every page. The only boxes that this leaves out are
  those that came after the first round, are gone from all editions, and never had an approval or a
  correction. That those are left out, and that a page and the leaflet are then called ready, are
  only tested.

A withdrawn or superseded correction doesn't hold up an approval or a page. That an open one is never
superseded is checked on every request. That only `withdraw` gives one up is only tested.

### Only tested
- Two simple models say, on generated rounds, which open status a correction gets, that one which was
  made does close, and which changes are listed, with their quotes. One has words, phrases and prices.
  In the other, each edition has its own order of three prices, weights or kinds of figure. It leaves
  out requests where the amounts can't tell which one is meant.
- Generated rounds also test these rules:
  - A proof that does just what was asked closes it, whatever came before, and even in an edition that
    lacked prices.
  - A price needs all three editions in each of its spellings, is only corrected between its own words,
    and gets the warning if it has an equal.
  - A figure has the same value in each unit and spelling.
  - An error is caught after a later correction has been withdrawn.
  - A deleted amount or a corrected word that comes back reopens a correction, or is listed.
  - Amounts that come and go on request aren't listed, and any other change beside them is.
  - Added words are applied whatever amounts are deleted, and any words can be deleted side by side.
  - A change to an approved text is listed or opens a correction, and each quote is from a proof.
  - An approval that's given back is like one that's given by hand.
- Examples test equal amounts, respelled and reordered figures, the CSV files, the command line and the
  rest of the reports. The session at the top of this page is run as a test too.
- Six saved samples test that an old leaflet is read, that its unchanged texts aren't listed, and how
  its corrections go on.
- Simulations test that a refusal, a crash or a power cut leaves the leaflet whole, and that commands
  can run at once. Its file has a checksum, which every command checks.

AGENTS.md shows a programmer where things are, and NOTES.md has the finer rules.
