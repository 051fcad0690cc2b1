import ./geometry { Axis, Point }
import ./labels
import ./listing
import ./samples { english, shop }
import ./signposts
import ./store { Store }
import ./trail { Stop, Trail }

fn layout_of(store: Store, paper: Paper, gap: MinimumGap = 30) -> Layout {
  names = labels.assign(store.places, english())
  Layout.new(Strip.new(store, names, gap, :x), Strip.new(store, names, gap, :y), paper, gap)
}

// Aisles half a metre wide, at every metre.
fn aisles(count: Int) -> Store {
  shop(List.filled_by(count, at => "aisle,Aisle,Food,{at + 1},2,0.5,6,").join("\n"))
}

test "a wide store turns the paper, and fills it without losing its shape" {
  layout = layout_of(shop(""), :a4)
  expect layout.page == Rect.at(0, 0, 2970, 2100)
  expect (total(layout.columns), total(layout.rows)) == (2770 - 16, 1721)
}

test "a store that doesn't fit is cut evenly, along a walkway" {
  expect layout_of(aisles(14), :a3).sheet_count() == 1
  layout = layout_of(aisles(14), :a4)
  expect layout.columns.map(column => column.ruler.window)
    == [Span { low: 0, high: 7750 }, Span { low: 7750, high: 20_000 }]
  expect layout.rows.size == 1
}

test "the largest needs still fit the smallest paper" {
  store = listing.read_store("""
    kind,name,department,x,y,width,depth
    store,Shop,,0,0,10000,10000
    entrance,Way in 100,,0,0,0,9999
    exit,Way out 200,,10000,0,0,9999
    counter,Counter 300,Food,0.5,0,4999.5,1
    counter,Counter 400,Food,5000,0,4999.5,1
    """)
  layout = layout_of(store, each(Paper.all), 60)
  expect layout.columns.all(column => column.length() <= layout.map_area.x.length())
  expect layout.rows.all(row => row.length() <= layout.map_area.y.length())
}

test "stops with five-digit numbers, side by side, still fit the smallest paper" {
  store = shop("counter,Stall 1,,1,1,1,1,")
  trail = Trail {
    corners: List.filled_by(3, at => Point { x: 5000 + 10 * at, y: 5000 }),
    marked: [0, 1, 2],
    stops: List.filled_by(3, at => Stop { number: 99_990 + at, place: 0, corner: at }),
  }

  names = labels.assign(store.places, english())
  signs = signposts.assign(trail, names, english())
  strips = Axis.all.map(axis => Strip.new(store, names, 60, axis, trail, signs))
  layout = Layout.new(strips[0], strips[1], each(Paper.all), 60)
  expect layout.columns.all(column => column.length() <= layout.map_area.x.length())
}
