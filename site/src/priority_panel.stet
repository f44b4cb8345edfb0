// The order in which districts are cut, as a board with a row for each priority.
import extra/sortable
import ./colors { Swatch }
import ./county { County, lowest_priority }
import ./edits
import ./workspace

pub view PriorityPanel(county: County) {
  // An empty row at the bottom lets a district be put below all the others.
  live lowest_used = county.districts.map(district => district.priority).max() else 1
  live row_count = min(@lowest_used + 1, lowest_priority)
  live rows =
    List.filled_by(@row_count, row => county.districts.filter(it => it.priority == row + 1))
  live board =
    sortable.board(@rows, it => it.id, it => it.name, flow: :across, on.move: move(value))

  fn move(made: sortable.Move<Int>) {
    workspace.save(edits.with_move(county, made, made.to.list + 1))
  }

  <section class="panel">
    <header>
      <hgroup>
        <h2>"Priority"</h2>
        <p>
          "Cuts start at the bottom, and districts in one row share them. Drag a district to move it."
        </p>
      </hgroup>
    </header>
    for index in 0..@row_count {
      <div class="rung">
        <b>"{index + 1}"</b>
        <sortable.Column board={@board} index={index} label="Priority {index + 1}">
          view row(district) {
            <span><Swatch county={county} district={district}/>{district.name}</span>
          }
        </sortable.Column>
      </div>
    }
  </section>
}
