// The routes for wards.
import json { Json }
import server/http { Request, Response, Staff }
import server/verbs { Verbs }
import ./state { database }
import ./town { Code, Name, Ward }

pub fn add_routes(edit router: http.Router<Text>) { router.write("PUT /wards/:id", save) }

data WardForm is Json { name: Name }
data WardView is Json { id: Text, name: Text }

fn save(office: Staff<Text>, request: Request, id: Code, form: WardForm) -> Response {
  database.write(request, office, (state, _) => {
    state.wards.put(id, Ward { name: form.name })
    http.json_of(200, WardView { id, name: form.name })
  })
}
