// Helpers that run the real main on a simulated network, disk and clock.
import server/scenarios { send_sigterm, start, udp_connect_to, write_file }
import ../main

pub const default_site = "--samples 127.0.0.1:8091 --listen 127.0.0.1:8090 --data data"
pub const quick_site = "{default_site} --rate 1 --settle 5s"
pub const profile_site = "{default_site} --settle 5s --profile-heights 2,10,30,40"

pub fn with_server(options: Str = quick_site, variables: [Str] = [], scenario: fn()) {
  scenarios.run(main.main, settings: options.words().list() + variables, () => {
    udp_connect_to("tower", 8091)
    scenario()
  })
}

pub fn start_with(options: Str) { start(options.words().map(word => "{word}")) }

pub fn restart(options: Str) {
  send_sigterm()
  start_with(options)
}

// A release that left the drift in the flux saved this folder. It has a breeze from 16:00 UTC on
// 2027-01-06, and a day later a poor half hour, of calm air with 160 s of garbage in its wind.
const old_data: [(Str, [u8])] = embed "../../test/old_data/"

// The collector isn't started, so that the scenario can set the clock first.
pub fn with_old_data(scenario: fn()) {
  scenarios.run(main.main, autostart: false, () => {
    for (name, contents) in old_data { write_file("data/{name}", contents) }
    scenario()
  })
}
