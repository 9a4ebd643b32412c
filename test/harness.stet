// What the scripts share: starting the built server, signing in, and the API's records.
import exec
import json { Json }
import settings
import web

pub type Hundredths = Decimal(2)
pub data Reading { l: Hundredths, a: Hundredths = 0, b: Hundredths = 0 }

pub data Sample { label: Text, measured: Reading }
pub Sample is Json

pub data NewColor { name: Text, standard: Reading }
pub NewColor is Json

pub data NewStudy { trials: List<Sample>, panel: List<Text> }
pub NewStudy is Json

pub data Made { id: Text }
pub Made is Json

pub data Difference { lightness: F64, intensity: F64, hue: F64 }
pub data Trial { difference: Difference, code: Text, repeat_code: Text }
pub data Study { id: Text, trials: List<Trial>, identical_codes: List<Text> }
pub Study is Json

data Invitation is Json { code: Text }
data Session is Json { token: Text }

const password = "a long password"

pub fn start() -> exec.Child {
  program = settings.program("PROGRAM") else panic("PROGRAM isn't set")
  options = exec.Start {
    output: :pipe,
    env: [
      exec.Variable { name: "HEAD_NAME", value: "head" },
      exec.Variable { name: "HEAD_PASSWORD", value: password },
    ],
    overrides: exec.any_environment(),
  }

  :started(server) = exec.start(program, options) else panic("the server didn't start")
  if Exec.stream(server, :output)?.next() is none { panic("the server didn't start") }
  server
}

pub fn log_in_as_head(url: Url) -> web.Client { client(url, "/login", "name", "head") }

// Invites the name, and joins as it.
pub fn admit(url: Url, head: web.Client, name: Str) -> web.Client {
  invited = head.post_json<Invitation>("/invitations", json.object().put("name", name).finish())
  client(url, "/join", "code", invited.code)
}

fn client(url: Url, route: Url, field: Str, value: Str) -> web.Client {
  var api = web.Client { site: web.site(url) }
  body = json.object().put(field, value).put("password", password).finish()
  token = api.post_json<Session>(route, body).token
  api.auth = web.bearer_from_secret(copy token, url)
  api
}
