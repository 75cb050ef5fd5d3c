// The screen on which the board is laid out.
import ../state/selection
import ../state/workshop
import ./board_view { BoardView }
import ./fixture_list { FixtureList }
import ./inspector { Inspector }
import ./overview { Overview }
import ./shelf { Shelf }
import ./toolbar { Toolbar }

pub view Planner() {
  <div class="planner">
    <div class="bench">
      <Toolbar/>
      <BoardView/>
      <Shelf/>
    </div>
    <div class="beside">
      <aside class="card stack">
        if selection.id is some(id) and workshop.board.places.get(id) is some(place) {
          <Inspector key={id} id={id} place={place}/>
        } else {
          <Overview/>
        }
      </aside>
      <FixtureList/>
    </div>
  </div>
}
