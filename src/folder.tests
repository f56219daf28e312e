// What a copy of the data folder gives away, and how a folder is tied to its secret.
import server/scenarios {
  checkpoint, close, count_writes_containing, kill, power_loss, read_file_bytes, run_command,
  send_sigterm, set_disk_fault, start, start_command, stored_rows, wait, write_file,
}
import ./old_folders { before_secret, with_old_folder }
import ./rescue { Rescue }
import ./scene {
  files_with_hash_of, other_secret, receive, secret, send, set_free_bytes, sign_in_coordinator,
  with_relay,
}

with scenarios

test "the folder and the log have no secret, no number and no plain hash of one" {
  with_relay(() => {
    since = checkpoint()
    sign_in_coordinator("desk")
    for person, number in Map.of_pairs([("ann", "+15559001"), ("fay", "+15559002")]) {
      key = send("desk", "ENROLL {person} {number}").trim_prefix("OK ")
      expect files_with_hash_of(key) != []  // The search does find a hash that's there.
      expect files_with_hash_of(number) == []
      expect count_writes_containing(number) == 0 and since.places_reached(number) == []
    }

    expect send("desk", "ENROLL cy +15559001\nADD +15559002") == "ERR taken\nERR taken"
    expect count_writes_containing(secret) == 0 and since.places_reached(secret) == []
  })
}

fn expect_refusal(given: Str) {
  result = run_command("NUMBER_SECRET={given} --listen 127.0.0.1:8090")
  expect result.exit_code == 2 and result.stdout == "" and result.stderr.contains("NUMBER_SECRET")
  expect given == "" or not result.stderr.contains(given)
}

test "the relay starts only with the secret that its folder has been used with" {
  with_relay(() => {
    sign_in_coordinator("desk")
    key = send("desk", "ENROLL ann +15559001").trim_prefix("OK ")
    _ = send("desk", "ENROLL fay +15559002\nADD +15550100\nPLACE rex fay\nINTRODUCE ann rex")
    if each(false, true) { kill() } else { send_sigterm() }

    rows = stored_rows()
    for given in ["", secret[..31], other_secret, "{secret}x"] { expect_refusal(given) }
    expect stored_rows() == rows

    start([])
    expect send("ann", "PHONE +15559001 {key}\nLINES") == "OK\nOK 1\n+15550100 adopter rex"
  })
}

test "a new folder takes its secret before anyone is enrolled, and never a short one" {
  with_relay(autostart: false, () => {
    expect_refusal(secret[..31])
    start([])
    power_loss()
    expect_refusal(other_secret)
  })
}

// ## A folder from before there was a secret

// The folder also has a copy of its first file, such as a forced rollback leaves.
fn with_plain_hashes(scenario: fn(Rescue)) {
  with_old_folder(before_secret, rescue => {
    write_file("data/state.before.1", before_secret.files[0].1)
    scenario(rescue)
  })
}

const old_numbers: [Str] = ["+15559001", "+15559002", "+15559003", "+15559004"]

fn expect_old_rescue(rescue: Rescue) {
  for number in old_numbers { expect files_with_hash_of(number) == [] }

  for person, sign_in in rescue.sign_ins { expect send(person, sign_in) == "OK" }
  expect send("lost", "PHONE +15559001 2ad43c350f80204bf1c66eeb537008e1") == "ERR denied"
  expect send("ann", "DIAL +15550100") == "OK" and receive("fay") == "RING +15550100 rex"
  expect send("bo", "DIAL +15550101") == "ERR resting"

  sign_in_coordinator("desk")
  expect send("desk", "LINES bo")
    == "OK 1\n+15550101 adopter rex fay resting 2037-01-04T14:57:44.240Z"
  expect send("desk", "ENROLL cy +15559004\nADD +15559002") == "ERR taken\nERR taken"
  for connection in ["ann", "fay", "bo", "lost", "desk"] { close(connection) }
}

test "an old folder takes the secret at its first start, and everything is as it was" {
  with_plain_hashes(rescue => {
    expect_refusal("")
    for (name, contents) in before_secret.files {
      expect read_file_bytes("data/{name}") == contents
    }

    for number in old_numbers { expect files_with_hash_of(number) != [] }

    start([])
    expect_old_rescue(rescue)

    power_loss()
    expect_refusal(other_secret)
    start([])
    expect_old_rescue(rescue)
  })
}

test "whatever fails in an old folder's first start, the next one finishes the job" {
  with_plain_hashes(rescue => {
    simulate(() => start([]))

    expect_old_rescue(rescue)

    power_loss()
    start([])
    expect_old_rescue(rescue)
  })
}

test "a first start that was cut short has taken its secret for good, or not at all" {
  with_plain_hashes(rescue => {
    set_disk_fault(:error_after(each(0..12)), optional: true)
    first = start_command("--listen 127.0.0.1:8090")
    wait(1s)
    first.signal(:kill)
    set_disk_fault(:ok)

    second = start_command("NUMBER_SECRET={other_secret} --listen 127.0.0.1:8090")
    if second.wait_for_exit(1s) is some(code) {
      expect code == 2 and second.stderr().contains("NUMBER_SECRET")
      start([])
    }

    expect_old_rescue(rescue)
  })
}

test "an old folder isn't served from a full disk until its plain hashes can be erased" {
  with_plain_hashes(rescue => {
    set_free_bytes(0)
    result = run_command("--listen 127.0.0.1:8090")
    expect result.exit_code == 1 and result.stdout == ""

    set_free_bytes(1 << 30)
    start([])
    expect_old_rescue(rescue)

    // The store has its reserve again.
    set_free_bytes(0)
    sign_in_coordinator("desk")
    expect send("desk", "PLACE tom fay\nEND ann rex") == "ERR down\nOK"
  })
}
