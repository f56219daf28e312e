// Helpers for the tests that run the real main on a simulated network, disk and clock.
import sha256
import time
import server/scenarios { main_host, write_bytes }
import ./main

pub const token = "a-token-for-the-tests"
pub const secret = "a-32-byte-secret-for-these-tests"
pub const other_secret = "a-32-byte-secret-for-these-testz"

pub fn with_relay(flags: [Str] = [], autostart: Bool = true, scenario: fn()) {
  scenarios.run(
    main.main,
    autostart,
    settings: ["--listen", "127.0.0.1:8090", "COORDINATORS=cora:{token}", "NUMBER_SECRET={secret}"]
      + flags,
    scenario,
  )
}

// Sends a line on the named connection, which stays open, and returns what arrives.
pub fn send(connection: Str, line: Str) -> Text {
  write_bytes(connection, "{line}\n", 10s).bytes().utf8_lossy().trim_end()
}

// Returns the notices that have arrived on a connection.
pub fn receive(connection: Str) -> Text {
  write_bytes(connection, "", 1s).bytes().utf8_lossy().trim_end()
}

// Returns the reply, with TIME for each time. It passes over any notices that came first.
pub fn ask(connection: Str, request: Str) -> Text {
  _ = receive(connection)
  send(connection, request).lines().map(line => without_times(line)).join("\n")
}

pub fn sign_in_coordinator(connection: Str) {
  expect send(connection, "COORDINATOR {token}") == "OK"
}

// Unlike `set_disk_fault(:full)`, this leaves the store the use of its reserve.
pub fn set_free_bytes(bytes: Int) {
  main_host().edit_disk(disk => { disk.free_bytes = bytes })
}

// The files that hold the plain hash of this text. The store escapes a few bytes, so a part counts.
pub fn files_with_hash_of(text: Str) -> List<Text> {
  hash = sha256.sha256(text)
  main_host().edit_disk(disk => {
    disk.files.keys().filter(path => hash.chunks(8).any(part => disk.files[path].contains(part)))
  })
}

pub fn is_time(word: Str) -> Bool {
  word.size == "2027-01-07T15:54:11.463Z".size and time.parse(word) is not none
}

// Writes TIME in place of each time.
pub fn without_times(text: Str) -> Text {
  text.split(' ').map(word => if is_time(word) { "TIME" } else { "{word}" }).join(" ")
}
