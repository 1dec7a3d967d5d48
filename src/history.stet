// Reports on what has happened over the rounds.
import ./display { place, quoted }
import ./editions { Language }
import ./leaflets { Leaflet }

// Lists each round in which a box changed or moved.
pub fn of_box(leaflet: Leaflet, name: Str) -> List<Text> {
  product = leaflet.product(name)
  var lines = List<Text>()
  for language in Language.all {
    lines.push("{name} {language.label}")
    for version in product.edition(language).versions {
      lines.push(match version.appearance {
        some(shown) => "  round {version.round}, {place(shown)}: {quoted(shown.text)}"
        none => "  round {version.round}: removed"
      })
    }
  }

  lines
}
