// The board as a whole, job by job. It's shown while no tool is selected.
import ../rules/design { Job }
import ../rules/groups
import ../state/selection
import ../state/workshop

pub view Overview() {
  live count = Int(workshop.board.places.size)

  <h2>"{@count.with_noun("tool")} on the board"</h2>
  <p class="muted">
    "Each tool hangs with its balance point under its hook. A place is accepted only if every tool "
    "can still be lifted off without touching another."
  </p>
  <ul class="jobs">
    for job in Job.all {
      ids = groups.ids_for(workshop.board, job)
      if not ids.is_empty() { <JobRow job={job} ids={ids}/> }
    }
  </ul>
}

view JobRow(job: Job, ids: List<Int>) {
  live apart = ids.count(id => workshop.strays.has(id))

  <li>
    <h3>
      <span class="swatch job-{job.name}"></span>
      {job.label}
      <small class={if @apart == 0 { "muted" } else { "warning" }}>
        if @apart == 0 { " together" } else { " {@apart} apart" }
      </small>
    </h3>
    <div class="names">
      for id in ids {
        place = workshop.board.places.get(id) else continue
        <button
          class="plain"
          class.stray={workshop.strays.has(id)}
          on.click={
            Window.focus("tool-{id}")
            selection.select(id)
          }
        >
          {place.tool.design.name}
        </button>
      }
    </div>
  </li>
}
