import icons { Icon }
import widgets/toasts
import ./views/board_view { BoardView }
import ./views/shelf { Shelf }

view Page() {
  <div class="app">
    <header class="top">
      <h1><Icon name={icons.wrench}/>"Hanging Tool Board"</h1>
    </header>
    <main class="planner">
      <div class="bench">
        <BoardView/>
        <Shelf/>
      </div>
    </main>
    <toasts.ToastList/>
  </div>
}
