// The lab's routes for colors and their standards.
import error
import json { Json }
import server/http { Created, Reply, Request, Response, Staff }
import server/verbs { Verbs }
import ./cielab { Reading }
import ./paging { Paging }
import ./state { Color, database }
import ./study { Name }

pub fn add_routes(edit router: http.Router<Text>) {
  router.write("POST /colors", create)
  router.read("GET /colors", list)
  router.read("GET /colors/:id", show)
}

data NewColor is Json { name: Name, standard: Reading }
data ColorView is Json { id: Text, name: Text, standard: Reading }
data ColorList is Json { colors: List<ColorView>, next: Text? }

fn view(id: Str, color: Color) -> ColorView {
  ColorView { id, name: color.name, standard: color.standard }
}

fn create(caller: Staff<Text>, request: Request, new: NewColor) -> Response {
  database.write(request, caller, (state, tx) => {
    id = tx.new_id()
    color = Color { name: new.name, standard: new.standard }
    state.colors.insert(id, color)
    Created(view(id, color)).respond()
  })
}

fn list(_: Staff<Text>, request: Request, paging: Paging) -> ColorList {
  database.read(request, state => {
    page = state.colors.all().page(paging.from, paging.limit, (id, color) => view(id, color))
    ColorList { colors: page.items, next: page.next }
  })
}

fn show(_: Staff<Text>, request: Request, id: Str) -> ColorView {
  database.read(request, state => view(id, error.found(state.colors.get(id))))
}
