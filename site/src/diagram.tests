import test_tabs { css, open_tab }
import ./catalog { Shape }
import ./rows
import ./steps { plan }

test "the drawing shows what each part takes, and lights the lines into the current one"
    with test_tabs {
  tab = open_tab("/")
  expect tab.name_of(css(".diagram"))
    == "Each bicycle takes 2 wheels. Each bicycle takes 2 bolts. Each wheel takes 3 bolts."
  expect tab.texts(css(".link text")) == ["×2", "×2", "×3"]
  expect tab.texts(css(".lit text")) == ["Bicycle"]
  plan(tab, [rows.bicycle, rows.wheel])
  expect tab.texts(css(".lit text")) == ["×2", "×3", "Bolt"]
}

test "in every shape, the boxes are apart and each is below its parents" (shape: Shape) {
  parts = catalog.families[0].places(shape).map(place => {
    goes_into = place.parents.map(parent => Link { parent, quantity: 1 })
    Part { kind: place.kind, stock: 0, lead: 1, batch: 1, goes_into }
  })

  centers = centers_of(parts)
  for at, center in centers {
    expect centers[..at].all(
      it => (it.x - center.x).abs() > box_width or center.y - it.y > box_height
    )
    expect parts[at].goes_into.all(link => centers[link.parent].y < center.y)
  }
}
