// Who may do what. Routes that are only for editors say so by taking a `Staff` caller.
import error
import server/http { SignedIn }
import ./state { editor_role, Serial, State }

pub fn is_editor(caller: SignedIn<Text>) -> Bool { caller.role >= editor_role }

pub fn may_see(state: State, caller: SignedIn<Text>, serial: Str) -> Bool {
  is_editor(caller) or state.actors.has((serial, caller.id))
}

// Every route under a serial that actors may call begins with this. A serial that the caller may
// not see gets 404, as if it didn't exist.
pub fn enter(state: State, caller: SignedIn<Text>, serial: Str) -> Serial {
  if not may_see(state, caller, serial) { fail error.not_found() }
  error.found(state.serials.get(serial))
}

pub spec fn is_let_in(state: State, caller: SignedIn<Text>, serial: Text) -> Bool {
  state.serials.row(serial) is not none
    and (caller.role >= 1 or state.actors.row((serial, caller.id)) is not none)
}

// An editor can see every serial, but has to be hired like anyone else to act in one.
pub fn check_hired(state: State, serial: Str, member: Str) {
  if not state.actors.has((serial, member)) {
    fail error.forbidden("you aren't one of this serial's actors", code: "not_hired")
  }
}

pub fn check_plays(state: State, serial: Str, actor: Str, character: Str) {
  if not state.cast_of(serial).plays(actor, character) {
    fail error.forbidden("you don't play this character", code: "not_your_part")
  }
}
