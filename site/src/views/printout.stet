// All that goes to the printer.
import icons { Icon }
import ../rules/plan { Benches }
import ../state/workshop
import ./board_map { BoardMap }
import ./hook_tables { Fittings, Purchases }
import ./silhouettes { Silhouettes }

pub view Printout() {
  live panel = workshop.board.panel
  live count = Int(workshop.board.places.size)

  if @count == 0 {
    <p class="empty">"There's nothing to print until the board has a tool on it."</p>
    return
  }

  <div class="row controls">
    <label class="benches">
      "Benches"
      <input
        type="number"
        min="1"
        max="99"
        value={workshop.plan.benches}
        on.change={workshop.set_benches(value)}
      />
    </label>
    <button class="ghost end" aria-label="Hook list as CSV" on.click={hook_tables.download_csv()}>
      <Icon name={icons.download}/>
      "CSV"
    </button>
    <button class="primary" on.click={Window.print()}><Icon name={icons.printer}/>"Print"</button>
  </div>
  <article class="hook-list">
    <section>
      <h2>"The board"</h2>
      <p class="muted">
        "{@panel.columns} × {@panel.rows} inches, with {@count.with_noun("tool")}."
      </p>
      <BoardMap board={workshop.board}/>
      <h2>"Hooks to buy"</h2>
      <Purchases/>
    </section>
    <section>
      <h2>"Where each hook goes"</h2>
      <Fittings/>
    </section>
  </article>
  <Silhouettes board={workshop.board}/>
}
