// All that goes to the printer.
import icons { Icon }
import ../rules/hook_list
import ../rules/plan { Benches }
import ../rules/wording
import ../state/commands
import ../state/workshop
import ./board_map { BoardMap }
import ./fixture_table { FixtureTable }
import ./hook_tables { Fittings, Purchases }
import ./silhouettes { Silhouettes }

pub view Printout() {
  live panel = workshop.board.panel
  live count = Int(workshop.board.places.size)

  if @count == 0 {
    <p class="empty">"There's nothing to print until the board has a tool on it."</p>
    return
  }

  <div class="row controls">
    <label class="benches">
      "Benches"
      <input
        id="benches"
        type="number"
        min="1"
        max="99"
        value={workshop.plan.benches}
        on.change={commands.set_benches(value)}
      />
    </label>
    <button class="ghost end" aria-label="Hook list as CSV" on.click={hook_tables.download_csv()}>
      <Icon name={icons.download}/>
      "CSV"
    </button>
    <button class="primary" on.click={Window.print()}><Icon name={icons.printer}/>"Print"</button>
  </div>
  <Dropping/>
  <article class="hook-list">
    <section>
      <h2>"The board"</h2>
      <p class="muted">
        "{@panel.columns} × {@panel.rows} inches, with {@count.with_noun("tool")}."
      </p>
      <BoardMap board={workshop.board}/>
      if not workshop.fixtures.is_empty() {
        <h2>"Fixtures"</h2>
        <p class="muted">"In millimeters, right and down from the board's top left corner."</p>
        <FixtureTable/>
      }
      <h2>"Hooks to buy"</h2>
      <Purchases/>
    </section>
    <section>
      <h2>"Where each hook goes"</h2>
      <Fittings/>
    </section>
  </article>
  <Silhouettes board={workshop.board}/>
}

// It comes first and is set close, so that even a long list is on the first page.
view Dropping() {
  live lines = hook_list.dropping(workshop.board)

  if @lines.is_empty() { return }
  <div class="dropping">
    <h2>"{Int(@lines.size).with_noun("tool")} would drop"</h2>
    <p>
      "Don't put these up from this printout. Move each one's mark in the planner, and print again."
    </p>
    <ul>
      for line in @lines key line.id {
        <li>"{line.tool} at {wording.listed(line.holes)}"</li>
      }
    </ul>
  </div>
}
