// How scripts start and call the built server. They begin in an empty folder, with the program's
// path in PROGRAM and its address in URL.
import exec
import json
import settings
import time
import web

const token: Literal = "an-operator-token-for-this-script"

// Starts the server on the data in this folder.
pub fn start(data: Setting) -> exec.Child {
  program = settings.program("PROGRAM") else panic("PROGRAM isn't set")
  options = exec.Start {
    output: :pipe,
    settings: [
      exec.EnvVar { name: "OPERATOR_TOKENS", value: "olga:{token}" },
      exec.EnvVar { name: "DATA", value: data },
    ],
    overrides: exec.any_environment(),
  }

  :started(server) = exec.start(program, options) else panic("the server didn't start")
  if Exec.stream(server, :output)?.next() is none { panic("the server didn't start") }
  server
}

pub fn stop(take server: exec.Child) {
  if exec.stop(server, :term, 10s) is not :exited(0) { panic("the server didn't stop cleanly") }
}

// An operator, who waits this long for each reply.
pub fn operator(timeout: Duration) -> web.Client {
  url = settings.url("URL") else panic("URL isn't set")
  var api = web.Client { site: web.site(url), timeout }
  api.auth = web.bearer_from_secret(token, url)
  api
}

pub fn call(api: web.Client, method: Literal, path: Url, body: Str = "") -> json.Doc {
  request = web.Request { method, body: :bytes("application/json", body.bytes) }
  json.parse(api.request(path, request).body)
}

pub fn at(second: Int) -> Text { time.format(Moment.from_seconds(second)) }

pub fn event(kind: Str, job: Str, second: Int, more: Str = "") -> Text {
  "\{\"type\":\"job_{kind}\",\"job\":\"{job}\",\"at\":\"{at(second)}\"{more}}"
}

pub fn post(api: web.Client, events: [Text]) {
  receipt = call(api, "POST", "/events", "\{\"events\":[{events.join(",")}]}")
  check("events recorded", receipt.at("recorded").int(), events.size)
}

pub fn check(what: Literal, found: Int, expected: Int) {
  if found != expected { panic("{what}: found {found}, but expected {expected}") }
}
