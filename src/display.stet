// How texts and places are written in reports.
import unicode
import ./corrections { Correction }
import ./editions { Appearance }

// Quotes a text on one line. Spaces that look like ordinary ones are made visible, since a change
// may be no more than that.
pub fn quoted(text: Str) -> Text {
  var shown = "\""
  for c in text.chars {
    if c == '\n' {
      shown.add("⏎")
    } else if c.is_unsafe_to_print()
        or unicode.is_default_ignorable(c)
        or (c.is_space() and c != ' ') {
      shown.add("<U+{Int(c).hex(4).upper_ascii()}>")
    } else {
      shown.push_char(c)
    }
  }

  shown + "\""
}

pub fn place(appearance: Appearance) -> Text {
  position = if appearance.position.is_empty() { "" } else { ", {appearance.position}" }
  "page {appearance.page}{position}"
}

// What a correction asks for, without its number or its box.
pub fn demand(correction: Correction) -> Text {
  request = correction.request
  match correction.kind {
    :wording => "{request.language.label} {quoted(request.quote)} → {quoted(request.replacement)}"
    :price(from, to) | :figure(from, to) =>
      "{correction.kind.noun()} {amounts(from)} → {amounts(to)}"
  }
}

pub fn amounts(listed: [Text]) -> Text {
  if listed.is_empty() { "none" } else { listed.join(" ") }
}

pub fn title(correction: Correction) -> Text {
  "#{correction.number} {correction.request.box} {demand(correction)}"
}

pub fn summary(correction: Correction) -> Text { "{title(correction)}: {correction.status.label}" }
