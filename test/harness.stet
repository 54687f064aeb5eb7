// Starts and stops the built server, and calls it as a member. The calls themselves are in
// requests.stet, and crowd.stet fills a server with them.
import exec
import json { Json }
import settings
import web

data Session is Json { id: Text, token: Text }
pub data Saved is Json { id: Text }

// Starts the server, and waits until it says that it's ready.
pub fn start(memory: Setting = "1G") -> exec.Child {
  program = settings.program("PROGRAM") else panic("PROGRAM isn't set")
  options = exec.Start {
    output: :pipe,
    overrides: exec.any_environment(),
    settings: [
      exec.EnvVar { name: "CLERK_NAME", value: "clerk" },
      exec.EnvVar { name: "CLERK_PASSWORD", value: "a long password" },
      exec.EnvVar { name: "STET_MEMORY", value: memory },
    ],
  }

  :started(server) = exec.start(program, options) else panic("the server didn't start")
  if Exec.stream(server, :output)?.next() is none { panic("the server didn't start") }
  server
}

// Kills the server, and starts it again on the same data.
pub fn restart(take server: exec.Child, memory: Setting = "1G") -> exec.Child {
  _ = exec.stop(server, :kill, 0s)
  start(memory)
}

pub fn stop(take server: exec.Child) {
  if exec.stop(server, :term, 10s) is not :exited(0) { panic("the server didn't stop cleanly") }
}

pub data Member { id: Text, api: web.Client }

pub fn enter(path: Url, name: Str) -> Member {
  url = settings.url("URL") else panic("URL isn't set")
  var api = web.Client { site: web.site(url) }
  login = json.object().put("name", name).put("password", "a long password")
  session = api.post_json<Session>(path, login.finish())
  api.auth = web.bearer_from_secret(copy session.token, url)
  Member { id: session.id, api }
}

// A request with a JSON body, and any idempotency `key`.
pub data Call {
  method: Text,
  path: Url,
  body: Text = "",
  key: Text? = none,
  timeout: Duration? = none,
}

pub fn Call.with_key(take self, key: Str) -> Call { Call { ..self, key } }

// Returns the response, whatever its status.
pub fn Member.try_send(self, call: Call) -> web.Response {
  headers: List<(Str, Str)> = if call.key is some(key) { [("idempotency-key", key)] } else { [] }
  request = web.Request {
    method: call.method,
    headers,
    body: :bytes("application/json", copy call.body.bytes),
    timeout: call.timeout,
  }

  :response(response) = @api.send(call.path, request) else panic("the server didn't respond")
  response
}

fn Member.accepted(self, call: Call) -> web.Response {
  response = @try_send(call)
  if not response.ok() { panic("a request got {response.status}") }
  response
}

// Panics unless the response is a 2xx.
pub fn Member.send(self, call: Call) { _ = @accepted(call) }

// The same, and returns the id of what was saved.
pub fn Member.create(self, call: Call) -> Text { @accepted(call).parse_json<Saved>().id }
