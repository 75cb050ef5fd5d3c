// The fixtures, each of which can be changed or removed.
import icons { Icon }
import ../state/commands
import ../state/workshop
import ./fixture_form { FixtureForm, Subject }

pub view FixtureList() {
  var subject: Subject? = none

  <section class="card fixtures" aria-label="Fixtures">
    <header>
      <h2>"Fixtures"</h2>
      <button id="add-fixture" class="small" on.click={@subject = :new}>
        <Icon name={icons.plus}/>
        "Add a fixture"
      </button>
    </header>
    if workshop.fixtures.is_empty() {
      <p class="muted">
        "Enter a socket on the board or a cabinet above it, and tools keep clear."
      </p>
    }
    <ul>
      for index, fixture in workshop.fixtures key index {
        <li>
          <div class="words">
            <strong>{fixture.name}</strong>
            <small class="muted">
              "Left {fixture.left}, top {fixture.top}, {fixture.width} × {fixture.height} mm"
            </small>
          </div>
          <button
            class="ghost icon small"
            aria-label="Change {fixture.name}"
            data-tip="Change"
            on.click={@subject = :existing(index, fixture)}
          >
            <Icon name={icons.pencil}/>
          </button>
          <button
            class="ghost icon small"
            aria-label="Remove {fixture.name}"
            data-tip="Remove"
            on.click={
              Window.focus("add-fixture")
              commands.remove_fixture(index)
            }
          >
            <Icon name={icons.trash_2}/>
          </button>
        </li>
      }
    </ul>
  </section>
  if @subject is some(chosen) {
    <FixtureForm subject={chosen} on.close={@subject = none}/>
  }
}
