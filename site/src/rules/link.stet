// A case and one of its tries, as the part of an address that follows the #.
import ./cures { Cure }
import ./numbers as entered { Field, Numbers }
import ./tries

// `shown` counts from 0, and the link's text from 1.
pub data Link { numbers: Numbers, chosen: List<Cure>, shown: Int }

const prefix = "case"

// Links that were copied before there was a cap are in people's bug reports. They get this one,
// which changes no frame.
const older_links_cap = "cap=500"

// Any other fragment is no business of figure 9's.
pub fn is_link(fragment: Str) -> Bool { fragment.starts_with(prefix) }

// The switches come last, since a number that had been cut short would still read.
pub fn Link.fragment(self) -> Text {
  numbers = Field.all.map(field => "{field.name}={entered.shown(@numbers.get(field))}")
  switches = Cure.all.map(cure => "{cure.name}={if @chosen.has(cure) { "on" } else { "off" }}")
  "{prefix}?{numbers.join("&")}&try={@shown + 1}&{switches.join("&")}"
}

// This is none unless the fragment has each part just once, and nothing else. Only the cap may
// be missing.
pub fn Link.read(fragment: Str) -> Link? {
  // No link opens on a try that doesn't exist, or on switches that the reader couldn't have set.
  claim if result is some(link) {
    0 <= link.shown < tries.count(link.numbers, link.chosen)
      and (link.chosen.has(:fixed_steps) or not link.chosen.has(:blending))
  }

  var parts = (try fragment.strip_prefix("{prefix}?")).split('&').list()
  if value_of(parts, Field.cap.name) is none { parts.push(older_links_cap) }
  if parts.size != Field.all.size + 1 + Cure.all.size { return none }

  var entries = entered.first_entries()
  for field in Field.all { entries[Int(field)] = try value_of(parts, field.name) }

  var chosen = List<Cure>()
  for cure in Cure.all {
    match try value_of(parts, cure.name) {
      "on" => chosen.push(cure)
      "off" => {}
      else => return none
    }
  }

  if chosen.has(:blending) and not chosen.has(:fixed_steps) { return none }
  numbers = try Numbers.read(entries)
  number = try (try value_of(parts, "try")).to_int()
  if not 1 <= number <= tries.count(numbers, chosen) { return none }
  Link { numbers, chosen, shown: number - 1 }
}

fn value_of(parts: [Str], name: Str) -> Text? {
  part = try parts.first_where(each => each.starts_with("{name}="))
  Text(try part.cut('=').1)
}
