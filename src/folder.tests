// What somebody can learn from a copy of the data folder.
import sha256
import server/scenarios { checkpoint, count_writes_containing, main_host }
import ./scene { secret, send, sign_in_coordinator, with_relay }

with scenarios

// The files that hold the plain hash of this text. The store escapes a few bytes, so a part counts.
fn files_with_hash_of(text: Str) -> List<Text> {
  hash = sha256.sha256(text)
  main_host().edit_disk(disk => {
    disk.files.keys().filter(path => hash.chunks(8).any(part => disk.files[path].contains(part)))
  })
}

test "the folder and the log have no secret, no number and no plain hash of one" {
  with_relay(() => {
    since = checkpoint()
    sign_in_coordinator("desk")
    for person, number in Map.of_pairs([("ann", "+15559001"), ("fay", "+15559002")]) {
      key = send("desk", "ENROLL {person} {number}").trim_prefix("OK ")
      expect files_with_hash_of(key) != []  // The search does find a hash that's there.
      expect files_with_hash_of(number) == []
      expect count_writes_containing(number) == 0 and since.places_reached(number) == []
    }

    expect send("desk", "ENROLL cy +15559001\nADD +15559002") == "ERR taken\nERR taken"
    expect count_writes_containing(secret) == 0 and since.places_reached(secret) == []
  })
}
