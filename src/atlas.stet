// Everything that's made for one store: the map, its key, the description and any directions.
import ./braille { Code }
import ./description
import ./directions
import ./inspection { find_fault }
import ./key { Key }
import ./key_sheets
import ./legend { Legend }
import ./map { Drawing }
import ./route { Route }
import ./sheet { MinimumGap, Paper, Sheet }
import ./store { Store }
import ./trail { Trail }

pub data Atlas {
  legend: Legend,
  drawing: Drawing,
  key_sheets: List<Sheet>,
  key_text: Text,
  description: Text,
  directions: Text?,
}

pub fn Atlas.new(
  store: Store,
  code: Code,
  paper: Paper,
  gap: MinimumGap,
  route: Route? = none,
) -> Atlas {
  claim if succeeds {
    find_fault(
      store,
      result.legend.labels,
      result.drawing,
      result.key_sheets,
      code,
      gap,
      trail_of(route),
    ) is none
  }

  legend = Legend.new(store, code)
  trail = trail_of(route)
  drawing = map.draw(store, legend, code, paper, gap, trail)
  key = Key.new(store, legend, drawing)
  sheets = key_sheets.draw(key, store.name, code, paper, gap)

  // A reader can't see that a map is wrong, so she's better off with none.
  if find_fault(store, legend.labels, drawing, sheets, code, gap, trail) is some(fault) {
    panic("the map failed its inspection: {fault}")
  }

  text = description.describe(store, legend, drawing, paper)
  Atlas {
    legend,
    drawing,
    key_sheets: sheets,
    key_text: key.plain_text(),
    description: text,
    directions: route.map(walk => directions.write(walk, store, legend.labels)),
  }
}

fn trail_of(route: Route?) -> Trail { route.map(walk => Trail.of(walk)) else Trail {} }
