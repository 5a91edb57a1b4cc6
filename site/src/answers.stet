// The saved verdicts of every room, with Undo.
import storage
import extra/undo
import ./nav
import ./verdict { Answer, Verdict, merged, set_answer }

// A step has the room that it changed, so that Undo can show it.
data Step { room: Text, verdicts: Map<Text, List<Verdict>> }

var history = undo.History<Step>.new()

live saved = storage.slot(
  "verdicts",
  Map<Text, List<Verdict>>(),
  area: :unsent,
  on.outside_change: @history.clear(),
)

pub live by_room = @saved.value
pub live can_undo = @history.can_undo()

// Passing none takes an answer back.
pub fn give(room: Str, at: Int, answer: Answer?) {
  before = Step { room, verdicts: @saved.value }
  @saved.change(it => set_answer(edit it.get_or_insert(room, []), at, answer))
  if @saved.value != before.verdicts { @history.record(before) }
}

pub fn forget_skips(room: Str) {
  @history.record(Step { room, verdicts: @saved.value })
  @saved.change(it => it.get_or_insert(room, []).retain(verdict => verdict.answer != :skipped))
}

pub fn undo_last() {
  var step = Step { room: nav.room_name, verdicts: @saved.value }
  if not @history.undo(edit step) { return }
  @saved.set(step.verdicts)
  nav.choose_room(step.room)
}

pub fn move_all(from: Str, to: Str) {
  @saved.change(rooms => {
    moved = rooms.swap_remove(from) else []
    rooms[to] = merged(moved, rooms.get(to) else [])
  })

  @history.clear()
}

pub fn forget_all() {
  @saved.set(Map())
  @history.clear()
}
