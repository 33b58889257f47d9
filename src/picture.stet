// Draws one fire as a map of characters. It shows where the shelters are, so it's never for
// sharing.
import ./plans { Plan, scene_after }
import ./reports { private_heading }
import ./spread { Fire, Model, Tick }

// `arrivals` has the fire's tick for each cell.
pub fn draw(plan: Plan, model: Model, fire: Fire, arrivals: [Tick?]) -> Text {
  proved require arrivals == scene_after(plan.country, model, plan.patches).arrivals(fire)

  country = plan.country
  var marks = List.filled_by(arrivals.size, cell => {
    if arrivals[cell] is some(tick) {
      '0' + u8(Int(tick) * 10 / model.end())
    } else if country.protected.has(cell) {
      'p'
    } else if country.land.fuels[cell].rate > 0 {
      '.'
    } else {
      '^'
    }
  })

  for id in plan.patches {
    for cell in country.patches[id].cells {
      marks[cell] = if arrivals[cell] is none { '#' } else { '+' }
    }
  }

  for shelter in country.shelters {
    for cell in shelter.cells { marks[cell] = 'S' }
  }

  marks[fire.start] = '*'

  """
    {private_heading} This map shows where the shelters are.

    {marks.chunks(country.land.grid.width).map(row => row.utf8_lossy()).join("\n")}

    * start   0-9 burnt, in that tenth of the {model.minutes()} minutes   . unburnt   ^ no fuel
    S shelter   p protected, unburnt   # cleared, unburnt   + cleared, burnt
    Winds: {fire.winds.map(wind => "{wind.kmh}{wind.from.label}").join(" ")}

    """
}
