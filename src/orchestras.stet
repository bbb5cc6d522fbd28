// The routes for orchestras.
import json { Json }
import server/http { Created, Reply, Request, Response, SignedIn }
import server/verbs { Verbs }
import ./state { database, Name }

pub fn add_routes(edit router: http.Router<Text>) { router.write("POST /orchestras", found) }

data NewOrchestra is Json { name: Name }
data OrchestraView is Json { id: Text, name: Text }

fn found(caller: SignedIn<Text>, request: Request, new: NewOrchestra) -> Response {
  database.write(request, caller, (state, tx) => {
    id = state.found_orchestra(edit tx, new.name)
    Created(OrchestraView { id, name: new.name }).respond()
  })
}
