// What the scripts need to run the built collector, whose path is in PROGRAM.
import exec
import net
import tasks

pub fn start(port: net.Port, options: Str, variables: List<exec.EnvVar> = []) -> exec.Child {
  program = Env.get("PROGRAM") else panic("PROGRAM isn't set")
  line = "--samples 127.0.0.1:{port} --listen 127.0.0.1:{port} --data data --utc-offset 0 {options}"
  command = exec.any_program(program, line.words().map(word => "{word}"))
  setup = exec.Start { output: :pipe, error: :inherit, settings: variables }
  :started(server) = exec.start(command, setup) else panic("the collector didn't start")
  if Exec.stream(server, :output)?.next() is none { panic("the collector didn't start") }
  server
}

pub fn stop(take server: exec.Child) {
  if exec.stop(server, :term, 10s) is not :exited(0) { panic("the collector didn't stop cleanly") }
}

// Returns the reply's lines.
pub fn ask(port: net.Port, request: Str) -> List<Text> {
  connection = net.connect("127.0.0.1", port)

  // The second line makes the collector close the connection.
  connection.add("{request}\nBYE\n".bytes)
  var reply = List<u8>()
  while connection.next() is some(bytes) { reply.extend(bytes) }
  reply.utf8_lossy().trim_suffix("ERR unknown\n").lines().map(line => "{line}")
}

pub fn becomes_true<E>(limit: Duration, condition: fn() -> Bool fails E) -> Bool {
  deadline = Clock.monotonic() + limit
  while not condition() {
    if Clock.monotonic() > deadline { return false }
    _ = tasks.sleep(50ms)
  }

  true
}
