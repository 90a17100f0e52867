// The page's frame, and the tabs that lead down through a product.
import icons { Icon }
import widgets/dialog
import widgets/tabs
import ./diagram { Diagram }
import ./part_page { PartPage }
import ./trainee

view Page() {
  <div class="page">
    <header class="masthead">
      <hgroup>
        <h1>"When to Order the Parts"</h1>
        <p>"Follow demand down through a product, and work out what to order in which week."</p>
      </hgroup>
    </header>
    <Desk key={trainee.current.number}/>
    <dialog.ConfirmDialog/>
  </div>
}

view Desk() {
  var shown: Size = trainee.sheets.size - 1
  live items = trainee.attempt.problem.items
  live positions = List.filled_by(@items.size, at => Size(at))

  <main class="desk">
    <Product current={@shown}/>
    <section class="work paper">
      <tabs.Tabs
        id="parts"
        aria-label="Parts"
        items={@positions}
        selected={@shown}
        disabled={List
          .filled_by(@items.size, at => Int(at))
          .filter(at => at >= trainee.sheets.size)}
        on.select={@shown = value}
      >
        view label(at) {
          <Icon name={@items[at].part.kind.icon}/>{@items[at].part.kind.label}
        }
      </tabs.Tabs>
      <tabs.Panel id="parts">
        if trainee.sheets.get(@shown) is some(sheet) {
          <PartPage key={@shown} at={@shown} sheet={sheet} on.next={@shown += 1}/>
        }
      </tabs.Panel>
    </section>
  </main>
}

view Product(current: Size?) {
  <section class="product paper">
    <h2>"What goes into a {trainee.parts[0].kind.noun()}"</h2>
    <Diagram parts={trainee.parts} current={current}/>
  </section>
}
