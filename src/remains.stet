// Works out what's left for a correction of wording to ask, once other rows have deleted amounts.
//
// Its words may have such an amount among them, or share their space with one beside them. The row
// may be another edition's, so nothing in this one's wording says so.
import ./allowances { Allowance }
import ./hunks
import ./marks { Mark, Wording }
import ./pieces { Piece }
import ./tokens { Comparison, Token }

// Returns the mark of `pieces[at]` for a next version that's cut into `parts`. It wants just what
// its part shows, if that's all that the deletions leave of its words.
pub fn mark_for(pieces: [Piece], parts: [List<Token>], at: Size, deleted: Allowance) -> Mark? {
  mark = try pieces[at].mark
  wording = mark.wording() else return mark
  if deleted.is_empty() and wording.in_full is none { return mark }
  shown = parts[at]
  if Piece { ..pieces[at], shown }.reading() != :different { return mark }
  full = wording.in_full else mark.wanted
  if mark.comparison.equates_all(shown, full) {
    return Mark { ..mark, wanted: full, subject: :wording(Wording { ..wording, in_full: none }) }
  }

  before = copy parts[..at].flat_map(part => part).last_items(1)
  after = copy parts[at + 1..].flat_map(part => part).first_items(1)
  loses_first = takes_space(texts_of(pieces[..at]).map(text => text.reversed()), before, deleted)
  loses_last = takes_space(texts_of(pieces[at + 1..]), after, deleted)
  framed = before + shown + after
  is_rest = [mark.wanted, full]
    .filter(wanted => shown.size < wanted.size)
    .flat_map(wanted => with_edges_lost(wanted, loses_first, loses_last))
    .map(words => copy before + words + copy after)
    .any(words => is_left_of(framed, words, deleted, mark.comparison))

  if not is_rest { return mark }
  Mark { ..mark, wanted: shown, subject: :wording(Wording { ..wording, in_full: full }) }
}

// Either the last proof or the agreed text may still have an amount.
fn texts_of(pieces: [Piece]) -> List<List<Token>> {
  [pieces.flat_map(piece => piece.shown), pieces.flat_map(piece => piece.expected)]
}

// Says whether deleted amounts beside a mark may take its space: they had none on their other side,
// or that one is still there. The texts run away from the mark, and `next` now stands beside it.
fn takes_space(texts: [List<Token>], next: [Token], deleted: Allowance) -> Bool {
  texts.any(text => {
    end = text.find_where(token => not token.is_space() and not deleted.names(token)) else text.size
    text[..end].any(token => deleted.names(token))
      and (deleted.names(text[end - 1]) or next.any(token => token.is_space()))
  })
}

// The words as they are, and without the spaces that they may lose at their edges.
fn with_edges_lost(words: [Token], loses_first: Bool, loses_last: Bool) -> List<List<Token>> {
  var forms: List<List<Token>> = [words]
  if loses_first and words.first()?.is_space() == true { forms.push(words[1..]) }
  if loses_last and words.last()?.is_space() == true {
    forms += forms.filter_map(form => form.slice(0, form.size - 1).map(rest => copy rest))
  }

  forms
}

// Says whether a text is the wanted one, but for any deleted amounts and a space for each.
fn is_left_of(shown: [Token], wanted: [Token], deleted: Allowance, comparison: Comparison) -> Bool {
  hunks.are_alike(as_seen(wanted, comparison), as_seen(shown, comparison), [deleted])
}

fn as_seen(text: [Token], comparison: Comparison) -> List<Token> {
  if comparison is :spacing | :spelling { return copy text }
  text.map(token => Token { ..token, text: tokens.as_typed(token.text) })
}
