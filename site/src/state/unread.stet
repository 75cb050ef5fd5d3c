// The newest saved plan that couldn't be read, which is on offer until its notice is dismissed.
import json { Json }

// Each key is where a text has been set aside. A dismissed one is remembered only while it's still
// the browser's copy of the plan, so that the same damage is news if it happens again.
type Notice = nothing | shown(key: Text) | dismissed(key: Text)
Notice is Json { is_saved = true }

const notice_key = "plan.notice"

var notice = Notice.nothing
pub var text: Text? = none

// `damaged` is the browser's copy of the plan, if that can't be read at present.
pub fn refresh(damaged: Text?) {
  @notice = stored_notice()
  if damaged is some(found) {
    key = key_for(found)
    is_new = Storage.get(:local, key) is none
    if is_new { _ = Storage.set(:local, key, found) }
    if is_new or @notice != :dismissed(key) { record(:shown(key)) }
  } else if @notice is :dismissed(_) {
    record(:nothing)
  }

  // If the storage is full, the text may not have been set aside yet.
  @text = if @notice is :shown(key) { damaged else Storage.get(:local, key) } else { none }
}

// Another tab may have recorded a newer text, which this one hasn't shown.
pub fn dismiss() {
  if @notice is :shown(key) and stored_notice() == @notice { record(:dismissed(key)) }
  @text = none
}

fn record(changed: Notice) {
  @notice = changed
  _ = Storage.set(:local, notice_key, json.encode(changed))
}

// Texts may have been set aside with no record, and the last of those is the newest.
fn stored_notice() -> Notice {
  if json.try_decode<Notice>(Storage.get(:local, notice_key) else "") is some(found) {
    return found
  }

  :shown(keys_in_use().last() else return :nothing)
}

// The key that has this text, or else the next free one.
fn key_for(damaged: Str) -> Text {
  keys = keys_in_use()
  keys.first_where(key => Storage.get(:local, key) == damaged) else numbered_key(keys.size + 1)
}

fn keys_in_use() -> List<Text> {
  all = Storage.keys(:local)
  var keys = List<Text>()
  while all.has(numbered_key(keys.size + 1)) { keys.push(numbered_key(keys.size + 1)) }
  keys
}

// The plan's slot uses these keys too before it saves over a text, and doesn't keep one twice.
fn numbered_key(number: Int) -> Text {
  if number == 1 { "plan.unread" } else { "plan.unread.{number}" }
}
