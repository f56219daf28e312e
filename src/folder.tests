// What a copy of the data folder gives away, and how a folder is tied to its secret.
import sha256
import server/scenarios {
  checkpoint, close, count_writes_containing, kill, main_host, power_loss, read_file_bytes,
  remove_file, run_command, send_sigterm, set_disk_fault, start, start_command, stored_rows, wait,
  write_file,
}
import ./scene {
  other_secret, receive, secret, send, set_free_bytes, sign_in_coordinator, with_relay,
}

with scenarios

// The files that hold the plain hash of this text. The store escapes a few bytes, so a part counts.
fn files_with_hash_of(text: Str) -> List<Text> {
  hash = sha256.sha256(text)
  main_host().edit_disk(disk => {
    disk.files.keys().filter(path => hash.chunks(8).any(part => disk.files[path].contains(part)))
  })
}

test "the folder and the log have no secret, no number and no plain hash of one" {
  with_relay(() => {
    since = checkpoint()
    sign_in_coordinator("desk")
    for person, number in Map.of_pairs([("ann", "+15559001"), ("fay", "+15559002")]) {
      key = send("desk", "ENROLL {person} {number}").trim_prefix("OK ")
      expect files_with_hash_of(key) != []  // The search does find a hash that's there.
      expect files_with_hash_of(number) == []
      expect count_writes_containing(number) == 0 and since.places_reached(number) == []
    }

    expect send("desk", "ENROLL cy +15559001\nADD +15559002") == "ERR taken\nERR taken"
    expect count_writes_containing(secret) == 0 and since.places_reached(secret) == []
  })
}

fn expect_refusal(given: Str) {
  result = run_command("NUMBER_SECRET={given} --listen 127.0.0.1:8090")
  expect result.exit_code == 2 and result.stdout == "" and result.stderr.contains("NUMBER_SECRET")
  expect given == "" or not result.stderr.contains(given)
}

test "the relay starts only with the secret that its folder has been used with" {
  with_relay(() => {
    sign_in_coordinator("desk")
    key = send("desk", "ENROLL ann +15559001").trim_prefix("OK ")
    _ = send("desk", "ENROLL fay +15559002\nADD +15550100\nPLACE rex fay\nINTRODUCE ann rex")
    if each(false, true) { kill() } else { send_sigterm() }

    rows = stored_rows()
    for given in ["", secret[..31], other_secret, "{secret}x"] { expect_refusal(given) }
    expect stored_rows() == rows

    start([])
    expect send("ann", "PHONE +15559001 {key}\nLINES") == "OK\nOK 1\n+15550100 adopter rex"
  })
}

test "a new folder takes its secret before anyone is enrolled, and never a short one" {
  with_relay(autostart: false, () => {
    expect_refusal(secret[..31])
    start([])
    power_loss()
    expect_refusal(other_secret)
  })
}

// ## A folder from before there was a secret
// The relay of that time made old_folder/, with `--rest-days 3650`. Ann and bo were introduced to
// rex at fay's, and then came `END bo rex` and `REKEY ann +15559004`. A crash had earlier cut short
// a rekeying of bo, which the store put in state.torn.

const old_folder: [(Str, [u8])] = embed "old_folder/"

fn with_old_folder(scenario: fn()) {
  with_relay(() => {
    // `simulate` can only start a program that has already run as a server.
    send_sigterm()
    for name in ["state.0", "state.1", "state.end", "state.room"] { remove_file("data/{name}") }
    for (name, contents) in old_folder { write_file("data/{name}", contents) }
    write_file("data/state.before.1", old_folder[0].1)  // A forced rollback leaves such a copy.
    scenario()
  })
}

const old_numbers: [Str] = ["+15559001", "+15559002", "+15559003", "+15559004"]

fn expect_old_rescue() {
  for number in old_numbers { expect files_with_hash_of(number) == [] }

  expect send("ann", "PHONE +15559004 0ddd301c320d396a36d9b6d0f449d5b4") == "OK"
  expect send("fay", "PHONE +15559002 6d81b8f64a17a5f35a1bc5612f8af7c2") == "OK"
  expect send("bo", "PHONE +15559003 1f09f7ba56927dc44808affdeda18540") == "OK"
  expect send("lost", "PHONE +15559001 2ad43c350f80204bf1c66eeb537008e1") == "ERR denied"
  expect send("ann", "DIAL +15550100") == "OK" and receive("fay") == "RING +15550100 rex"
  expect send("bo", "DIAL +15550101") == "ERR resting"

  sign_in_coordinator("desk")
  expect send("desk", "LINES bo")
    == "OK 1\n+15550101 adopter rex fay resting 2037-01-04T14:57:44.240Z"
  expect send("desk", "ENROLL cy +15559004\nADD +15559002") == "ERR taken\nERR taken"
  for connection in ["ann", "fay", "bo", "lost", "desk"] { close(connection) }
}

test "an old folder takes the secret at its first start, and everything is as it was" {
  with_old_folder(() => {
    expect_refusal("")
    for (name, contents) in old_folder { expect read_file_bytes("data/{name}") == contents }
    for number in old_numbers { expect files_with_hash_of(number) != [] }

    start([])
    expect_old_rescue()

    power_loss()
    expect_refusal(other_secret)
    start([])
    expect_old_rescue()
  })
}

test "whatever fails in an old folder's first start, the next one finishes the job" {
  with_old_folder(() => {
    simulate(() => start([]))

    expect_old_rescue()

    power_loss()
    start([])
    expect_old_rescue()
  })
}

test "a first start that was cut short has taken its secret for good, or not at all" {
  with_old_folder(() => {
    set_disk_fault(:error_after(each(0..12)), optional: true)
    first = start_command("--listen 127.0.0.1:8090")
    wait(1s)
    first.signal(:kill)
    set_disk_fault(:ok)

    second = start_command("NUMBER_SECRET={other_secret} --listen 127.0.0.1:8090")
    if second.wait_for_exit(1s) is some(code) {
      expect code == 2 and second.stderr().contains("NUMBER_SECRET")
      start([])
    }

    expect_old_rescue()
  })
}

test "an old folder isn't served from a full disk until its plain hashes can be erased" {
  with_old_folder(() => {
    set_free_bytes(0)
    result = run_command("--listen 127.0.0.1:8090")
    expect result.exit_code == 1 and result.stdout == ""

    set_free_bytes(1 << 30)
    start([])
    expect_old_rescue()

    // The store has its reserve again.
    set_free_bytes(0)
    sign_in_coordinator("desk")
    expect send("desk", "PLACE tom fay\nEND ann rex") == "ERR down\nOK"
  })
}
