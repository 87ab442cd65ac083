// Checks that the built server keeps a quote through a real kill, and stops cleanly. It's run in an
// empty folder, with the program's path in PROGRAM, a free port in PORT, and its address in URL.
import exec
import json { Json, RawJson }
import settings
import time
import unix
import web

data Session is Json { token: Text }
data Saved is Json { id: Text }
data Report is Json { standing: List<RawJson> }

const sample: Str = embed "../samples/rates.json"
const answers = `{"answers":{"born":"1990-03-10","claims":[],"use":"private","plate":"ANN 1"}}`

// Starts the server, and waits until it says that it's ready.
fn start() -> exec.Child {
  program = settings.program("PROGRAM") else panic("PROGRAM isn't set")
  options = exec.Start {
    output: :pipe,
    error: :inherit,
    overrides: exec.any_environment(),
    settings: [
      exec.EnvVar { name: "UNDERWRITER_NAME", value: "una" },
      exec.EnvVar { name: "UNDERWRITER_PASSWORD", value: "a long password" },
    ],
  }

  :started(server) = exec.start(program, options) else panic("the server didn't start")
  if Exec.stream(server, :output)?.next() is none { panic("the server didn't start") }
  server
}

fn sign_in(route: Url, name: Str) -> web.Client {
  url = settings.url("URL") else panic("URL isn't set")
  var api = web.Client { site: web.site(url) }
  login = json.object().put("name", name).put("password", "a long password").finish()
  api.auth = web.bearer_from_secret(api.post_json<Session>(route, login).token, url)
  api
}

fn main() {
  var server = start()
  (una, ann) = (sign_in("/login", "una"), sign_in("/join", "ann"))
  rates = json.decode<RawJson>(sample.replace("2027-03-01", "{time.date(Clock.now())}"))
  _ = una.post_json<Saved>("/rate-tables", json.encode(rates))
  id = ann.post_json<Saved>("/quotes", `{}`).id
  _ = ann.post_json<Report>("/quotes/{id}/answers", answers)

  _ = exec.stop(server, :kill, 0s)
  server = start()
  if ann.get_json<Report>("/quotes/{id}").standing.size != 4 { panic("the answers are lost") }

  // On Windows, :term is a kill.
  stopped = exec.stop(server, :term, 10s)
  if stopped is not :exited(0) and Process.system() is not :windows {
    panic("the server didn't stop cleanly")
  }
}
