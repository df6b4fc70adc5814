// The simulated machine that the real main is tested on. Its sources are in zones/, and are
// published to out/.
import exec
import server/scenarios { read_file, write_file }
import ../main
import ../samples
import ../zone_file
import ../zones { Version }

with scenarios

// These are the three files of example.com.
pub const source = "zones/example.com.zone"
pub const published_copy = "out/example.com.zone"
pub const ledger = "out/.ledgers/example.com.json"

// Runs `scene` with zonekeeper installed. With `records`, example.com begins with a source that has
// them.
pub fn with_tool(records: Str? = none, scene: fn()) {
  text = samples.text(records else "")
  files: List<(Str, [u8])> = if records is none { [] } else { [(source, text.bytes)] }
  scenarios.run(main.main, autostart: false, files: files, scene)
}

// Writes any file among the sources.
pub fn write(name: Str, text: Str) { write_file("zones/{name}", text) }

// Saves example.com as a sound zone's first lines, and then `records`.
pub fn save(records: Str) { write_file(source, samples.text(records)) }

// Returns what the copy of example.com holds.
pub fn served() -> Version {
  text = read_file(published_copy) else panic("there's no copy")
  zone_file.parse(text, samples.origin).version
}

pub fn is_served(serial: u32, records: Str) -> Bool {
  served() == Version { serial, zone: samples.version(records).zone }
}

// Sets what the reload command does from now on.
pub fn set_command(script: exec.Script) { Exec.register("sh", script) }

// Returns the zone of each run of the reload command so far.
pub fn reloads() -> List<Text> { Exec.start_settings.map(start => start.env[0].value) }
