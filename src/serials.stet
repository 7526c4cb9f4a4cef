// The routes for serials, and for the actors who are hired for each.
import error
import json { Json }
import server/http { Created, Reply, Request, Response, SignedIn, Staff }
import server/verbs { Verbs }
import ./access
import ./names { Language, Title }
import ./state { Actor, database, Serial, State }

pub fn add_routes(edit router: http.Router<Text>) {
  router.write("POST /serials", create)
  router.read("GET /serials", list)
  router.write("POST /serials/:serial/actors", hire)
  router.read("GET /serials/:serial/actors", list_actors)
  router.write("DELETE /serials/:serial/actors/:actor", dismiss)
}

data NewSerial is Json { title: Title }
data SerialView is Json { id: Text, title: Text }

fn create(editor: Staff<Text>, request: Request, new: NewSerial) -> Response {
  database.write(request, editor, (state, tx) => {
    id = tx.new_id()
    state.serials.insert(id, Serial { title: new.title })
    Created(SerialView { id, title: new.title }).respond()
  })
}

pub type PageSize = Int where 1 <= it <= 200
pub data Paging is http.Query { from: Text = "", limit: PageSize = 50 }

data SerialList { serials: List<SerialView>, next: Text? }
SerialList is Json { writes_null = true }

fn list(caller: SignedIn<Text>, request: Request, paging: Paging) -> SerialList {
  database.read(request, state => list_reply(state, caller, paging))
}

fn list_reply(state: State, caller: SignedIn<Text>, paging: Paging) -> SerialList {
  // An actor is only shown serials that they were hired for.
  claim every shown in result.serials {
    (caller.role >= 1 or state.actors.row((shown.id, caller.id)) is not none)
      and state.serials.row(shown.id)?.title == shown.title
  }

  page = state.serials.all().page(paging.from, paging.limit, (id, serial) => {
    if access.may_see(state, caller, id) { SerialView { id, title: serial.title } } else { none }
  })

  SerialList { serials: page.items, next: page.next }
}

type Languages = List<Language> where 1 <= it.size <= 2, "must list one or both languages"
data Hire is Json { name: Text, languages: Languages }
pub data ActorView is Json { id: Text, name: Text, languages: List<Language> }
pub data ActorList is Json { actors: List<ActorView> }

fn view(id: Str, actor: Actor) -> ActorView {
  ActorView { id, name: actor.name, languages: actor.languages }
}

// Hiring someone again changes their languages.
fn hire(editor: Staff<Text>, request: Request, serial: Str, new: Hire) -> Response {
  database.write(request, editor, (state, tx) => {
    _ = error.found(state.serials.get(serial))
    member = tx.members.any_by_name(new.name) else fail error.not_found("nobody has that name")
    actor = Actor { name: member.name, languages: Language.all.filter(x => new.languages.has(x)) }
    state.actors.put((serial, member.id), actor)
    http.json_of(200, view(member.id, actor))
  })
}

fn list_actors(caller: SignedIn<Text>, request: Request, serial: Str) -> ActorList {
  database.read(request, state => actors_reply(state, caller, serial))
}

pub fn actors_reply(state: State, caller: SignedIn<Text>, serial: Str) -> ActorList {
  _ = access.enter(state, caller, serial)
  ActorList { actors: state.actors_of(serial).map((((_, id), actor)) => view(id, actor)) }
}

fn dismiss(editor: Staff<Text>, request: Request, serial: Str, actor: Str) -> Response {
  database.write(request, editor, (state, tx) => {
    if not state.actors.has((serial, actor)) { fail error.not_found() }
    state.actors.remove((serial, actor))
    state.edit_cast(serial, cast => cast.vacate_parts_of(actor))
    tx.withhold_stored_responses(actor)
    http.empty(204)
  })
}
