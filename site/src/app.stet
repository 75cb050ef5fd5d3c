import icons { Icon }
import widgets/toasts
import widgets/tooltips
import ./views/board_view { BoardView }
import ./state/workshop
import ./views/inspector { Inspector }
import ./views/keys
import ./views/overview { Overview }
import ./views/plan_menu { PlanMenu }
import ./views/shelf { Shelf }
import ./views/toolbar { Toolbar }

view Page() {
  <div class="app" on.keydown={keys.press(event)}>
    <header class="top">
      <h1><Icon name={icons.wrench}/>"Hanging Tool Board"</h1>
      <div class="row actions"><PlanMenu/></div>
    </header>
    <main class="planner">
      <div class="bench">
        <Toolbar/>
        <BoardView/>
        <Shelf/>
      </div>
      <aside class="card stack">
        if workshop.selected is some(id) and workshop.board.places.get(id) is some(place) {
          <Inspector key={id} id={id} place={place}/>
        } else {
          <Overview/>
        }
      </aside>
    </main>
    <toasts.ToastList/>
    <tooltips.Tooltips/>
  </div>
}
