// The lab's routes for colors and their standards.
import json { Json }
import server/http { Created, Reply, Request, Response, Staff }
import server/verbs { Verbs }
import ./cielab { Reading }
import ./state { Color, database, Name }

pub fn add_routes(edit router: http.Router<Text>) { router.write("POST /colors", create) }

data NewColor is Json { name: Name, standard: Reading }
data ColorView is Json { id: Text, name: Text, standard: Reading }

fn view(id: Str, color: Color) -> ColorView {
  ColorView { id, name: color.name, standard: color.standard }
}

fn create(caller: Staff<Text>, request: Request, new: NewColor) -> Response {
  database.write(request, caller, (state, tx) => {
    id = tx.new_id()
    color = Color { name: new.name, standard: new.standard }
    state.colors.insert(id, color)
    Created(view(id, color)).respond()
  })
}
