// Says why a saved plan couldn't be read, and hands it over as it was stored.
import browser
import icons { Icon }
import ../rules/saving
import ../state/unread

fn reason_for(text: Str) -> Text {
  _ = saving.from_text(text) catch problem { return problem.why }

  // Another version of the page may have set it aside.
  "It can be read now, so download it and open it."
}

pub view UnreadNotice(text: Text) {
  live reason = reason_for(text)

  <div class="unread" role="alert">
    <div class="words">
      <strong>"A plan that was saved in this browser couldn't be read."</strong>
      <p class="reason">{@reason}</p>
    </div>
    <button on.click={Files.download(File([text], "unread-plan.json"))}>
      <Icon name={icons.download}/>
      "Download it"
    </button>
    <button class="ghost" aria-label="Dismiss this notice" on.click={unread.dismiss()}>
      "Dismiss"
    </button>
  </div>
}
