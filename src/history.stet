// Reports on what has happened over the rounds.
import ./display { place, quoted, summary }
import ./editions { Language }
import ./leaflets { Leaflet }

// Lists each round in which a box changed or moved.
pub fn of_box(leaflet: Leaflet, name: Str) -> List<Text> {
  product = leaflet.product(name)
  var lines = List<Text>()
  for language in Language.all {
    lines.push("{name} {language.label}")
    for version in product.edition(language).versions {
      lines.push(match version.appearance {
        some(shown) => "  round {version.round}, {place(shown)}: {quoted(shown.text)}"
        none => "  round {version.round}: removed"
      })
    }
  }

  lines
}

// Lists every correction, with its status now and the rounds in which that changed.
pub fn of_corrections(leaflet: Leaflet) -> List<Text> {
  if leaflet.corrections.is_empty() { return ["No corrections have been requested."] }
  leaflet.corrections.flat_map(correction => {
    steps = correction.history.map(change => {
      "round {change.round} {if change.status is :pending { "requested" } else { change.status.label }}"
    })

    [summary(correction), "  {steps.join(", ")}"]
  })
}
