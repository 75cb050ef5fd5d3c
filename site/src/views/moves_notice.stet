// Says which tools a fixture has moved, so that their real hooks can follow.
import ../rules/wording
import ../state/moves

// The region is always there, since a screen reader may not read one that has just appeared.
pub view MovesNotice() {
  live count = Int(moves.latest.size)

  <div class="region" role="status">
    if @count > 0 {
      <div class="moves">
        <div class="words">
          <strong>"{@count.with_noun("tool")} had to make room."</strong>
          <ul>
            for move in moves.latest { <li>{wording.move(move.from, move.to)}</li> }
          </ul>
        </div>
        <button class="ghost" aria-label="Dismiss this message" on.click={moves.dismiss()}>
          "Dismiss"
        </button>
      </div>
    }
  </div>
}
