import ./editions { Appearance }

// Returns an edition that has had these texts, which are separated by slashes.
fn edition_with(texts: Str) -> Edition {
  var edition = Edition()
  for index, text in texts.split('/').list() {
    edition.take_proof(index + 1, Appearance { text, page: 1 })
  }

  edition
}

// Carries over the change from `ours` to `corrected`, and writes their edits as [old>new].
fn carried(ours: Str, corrected: Str, theirs: Str) -> Text {
  before = edition_with(ours).prices().text()
  var wanted = tokens.prices(tokens.split(corrected)), start = 0, end = before.size
  while start < end and wanted.first() == before[start] {
    wanted.remove(0)
    start += 1
  }

  while start < end and wanted.last() == before[end - 1] {
    _ = wanted.pop()
    end -= 1
  }

  change = Edit { start, end, wanted, comparison: :exact }
  text = edition_with(theirs).prices().text()
  var parts = List<Text>(), done = 0
  for each in carry_over(:prices, change, edition_with(ours), edition_with(theirs)) {
    parts += text[done..each.start].map(price => price.text)
    parts.push("[{spaced(text[each.start..each.end])}>{spaced(each.wanted)}]")
    done = each.end
  }

  (parts + text[done..].map(price => price.text)).join(" ")
}

fn spaced(prices: [Token]) -> Text { prices.map(price => price.text).join(" ") }

test "each price is found by its amount, in any order" {
  expect carried("1.00 2.00 3.00", "7.00 8.00 3.00", "2.00 3.00 1.00")
    == "[2.00>8.00] 3.00 [1.00>7.00]"
  expect carried("1.00 2.00", "2.00 3.00", "2.00 1.00") == "[2.00>3.00] [1.00>2.00]"
  expect carried("1.00 2.00", "7.00 2.00", "5.00 2.00 1.00") == "5.00 2.00 [1.00>7.00]"
}

test "a price that's wrong or corrected already is found by the others" {
  expect carried("1.00 2.00 3.00", "7.00 2.00 3.00", "3.00 2.00 5.00") == "3.00 2.00 [5.00>7.00]"
  expect carried("1.00 2.00", "2.00 3.00", "3.00 2.00") == "[3.00>3.00] [2.00>2.00]"
  expect carried("2.00 3.00", "1.00 3.00", "1.00 2.00") == "[1.00>1.00] 2.00"
  expect carried("1.00 2.00 3.00", "1.00 2.00 7.00", "2.00 5.00") == "2.00 [5.00>7.00]"
  expect carried("1.00 2.00", "7.00 2.00", "5.00 6.00") == "[5.00>7.00] 6.00"
  expect carried("1.00 2.00 3.00 4.00", "5.00 6.00 7.00 8.00", "8.00 7.00 2.00 1.00")
    == "[8.00>8.00] [7.00>7.00] [2.00>6.00] [1.00>5.00]"
}

test "equal prices are taken to be in the same order" {
  expect carried("1.00 1.00", "7.00 1.00", "1.00 1.00") == "[1.00>7.00] 1.00"
  expect carried("1.00 1.00", "7.00 1.00", "5.00 1.00") == "[5.00>7.00] 1.00"
  expect carried("1.00 1.00", "1.00 7.00", "5.00 1.00 1.00") == "5.00 1.00 [1.00>7.00]"
  same = "1.00 1.00 2.00 2.00 2.00 2.00"
  expect carried(same, "2.00 1.00 1.00 3.00 2.00 2.00 2.00 2.00", same)
    == "[1.00 1.00>2.00 1.00 1.00 3.00] 2.00 2.00 2.00 2.00"
}

test "what was agreed shows the order, unless the sentence has been rebuilt" {
  expect carried("1.00 2.00/1.00 1.00", "7.00 1.00", "2.00 1.00/1.00 1.00") == "1.00 [1.00>7.00]"
  expect carried("1.00 2.00", "7.00 2.00", "2.00 1.00/1.00 2.00") == "1.00 [2.00>7.00]"
  expect carried("1.00 2.00", "7.00 2.00", "5.00 1.00/5.00 6.00") == "5.00 [6.00>7.00]"
  expect carried("1.00 2.00", "7.00 2.00", "2.00 a 1.00/1.00 b 2.00") == "[1.00>7.00] 2.00"
}

test "prices that were the wrong way round from the start are right where they're as requested" {
  expect carried("2.00 1.00", "1.00 2.00", "1.00 2.00") == "[1.00>1.00] [2.00>2.00]"
  expect carried("2.00 1.00", "1.00 2.00", "2.00 1.00") == "[2.00>1.00] [1.00>2.00]"
  expect carried("1.00 2.00/2.00 1.00", "1.00 2.00", "2.00 1.00") == "[2.00>2.00] [1.00>1.00]"
  expect carried("1.00 2.00/2.00 1.00", "1.00 2.00", "2.00 1.00/1.00 2.00")
    == "[1.00>2.00] [2.00>1.00]"
}

test "a price is added beside its neighbor, and deleted wherever it is" {
  expect carried("1.00", "1.00 7.00", "5.00 1.00") == "5.00 1.00 [>7.00]"
  expect carried("1.00", "1.00 7.00", "7.00 1.00") == "[7.00>7.00] 1.00"
  expect carried("1.00", "1.00 7.00", "1.00 5.00") == "1.00 [5.00>7.00]"
  expect carried("1.00", "7.00 1.00", "5.00") == "[>7.00] 5.00"
  expect carried("1.00 2.00", "1.00", "2.00 1.00") == "[2.00>] 1.00"
  expect carried("1.00 2.00", "1.00", "1.00") == "1.00 [>]"
  expect carried("1.00 2.00", "7.00 8.00", "") == "[>7.00 8.00]"
}

fn ranked(from: Str, to: Str) -> Text {
  spaced(by_rank(tokens.prices(tokens.split(from)), tokens.prices(tokens.split(to))))
}

test "prices that may have moved keep their rank, and equal ones their order" {
  expect ranked("1.00 3.00 2.00", "10.00 9.00 8.00") == "8.00 10.00 9.00"
  expect ranked("1.00 1.00", "3.00 2.00") == "3.00 2.00"
}

type Francs = Int where 1 <= it <= 3
type Amounts = List<Francs> where it.size <= 6

fn written(amounts: [Francs]) -> Text { amounts.map(amount => "{amount}.00").join(" ") }

test "an edition with the same prices gets the same edits" (
  before: Amounts,
  from: Amounts,
  to: Amounts,
  after: Amounts,
) {
  edition = edition_with(written(before + from + after))
  change = Edit {
    start: before.size,
    end: before.size + from.size,
    wanted: tokens.prices(tokens.split(written(to))),
    comparison: :exact,
  }

  expect carry_over(:prices, change, edition, edition) == own_edits(:prices, change, edition)
}
