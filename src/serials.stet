// The routes for serials.
import json { Json }
import server/http { Created, Reply, Request, Response, Staff }
import server/verbs { Verbs }
import ./names { Title }
import ./state { database, Serial }

pub fn add_routes(edit router: http.Router<Text>) { router.write("POST /serials", create) }

data NewSerial is Json { title: Title }
data SerialView is Json { id: Text, title: Text }

fn create(editor: Staff<Text>, request: Request, new: NewSerial) -> Response {
  database.write(request, editor, (state, tx) => {
    id = tx.new_id()
    state.serials.insert(id, Serial { title: new.title })
    Created(SerialView { id, title: new.title }).respond()
  })
}
