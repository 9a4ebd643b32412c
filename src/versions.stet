// The lab's routes for a color's published tolerances.
import error
import json { Json }
import server/http { Request, Staff }
import server/verbs { Verbs }
import ./cielab { Amount, Direction, Reading }
import ./paging { Paging }
import ./state { database, Version }

pub fn add_routes(edit router: http.Router<Text>) {
  router.read("GET /colors/:id/tolerances", list)
  router.read("GET /colors/:id/tolerances/:version", show)
}

data LimitView { looks: Text, is_tested: Bool, pass_up_to: Amount, fail_from: Amount? }
LimitView is Json { writes_null = true }

data VersionView is Json {
  version: Int,
  study: Text,
  published: Moment,
  limits: Map<Text, LimitView>,
}

data VersionList is Json { tolerances: List<VersionView>, next: Text? }

fn view(standard: Reading, number: Int, version: Version) -> VersionView {
  var limits = Map<Text, LimitView>()
  for direction in Direction.all {
    limit = version.tolerance.limit(direction)
    limits[direction.name] = LimitView {
      looks: standard.looks(direction),
      is_tested: limit.is_tested,
      pass_up_to: limit.pass_up_to,
      fail_from: limit.fail_from,
    }
  }

  VersionView { version: number, study: version.study, published: version.published, limits }
}

// The newest comes first.
fn list(_: Staff<Text>, request: Request, id: Str, paging: Paging) -> VersionList {
  database.read(request, state => {
    color = error.found(state.colors.get(id))
    rows = state.versions.all().under(id).reversed()
    page =
      rows.page(paging.from, paging.limit, ((_, number), row) => view(color.standard, number, row))
    VersionList { tolerances: page.items, next: page.next }
  })
}

fn show(_: Staff<Text>, request: Request, id: Str, version: Int) -> VersionView {
  database.read(request, state => {
    color = error.found(state.colors.get(id))
    view(color.standard, version, error.found(state.versions.get((id, version))))
  })
}
