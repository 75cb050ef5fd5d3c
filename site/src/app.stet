import icons { Icon }
import widgets/toasts
import widgets/tooltips
import ./views/board_view { BoardView }
import ./views/plan_menu { PlanMenu }
import ./views/shelf { Shelf }

view Page() {
  <div class="app">
    <header class="top">
      <h1><Icon name={icons.wrench}/>"Hanging Tool Board"</h1>
      <div class="row actions"><PlanMenu/></div>
    </header>
    <main class="planner">
      <div class="bench">
        <BoardView/>
        <Shelf/>
      </div>
    </main>
    <toasts.ToastList/>
    <tooltips.Tooltips/>
  </div>
}
