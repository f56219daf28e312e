// Data folders that earlier relays wrote, each named for what its relay didn't have yet. The zeros
// that padded state.0 have been cut off.
import server/scenarios { remove_file, send_sigterm, write_file }
import ./rescue { Rescue }
import ./scene { with_relay }

const files_before_secret: [(Str, [u8])] = embed "folder_before_secret/"
const files_before_messages: [(Str, [u8])] = embed "folder_before_messages/"
const files_before_removals: [(Str, [u8])] = embed "folder_before_removals/"
const files_before_kept_rests: [(Str, [u8])] = embed "folder_before_kept_rests/"

// `sign_ins` has the line that each person's phone signs in with.
pub data OldFolder { files: [(Str, [u8])], sign_ins: [(Str, Str)] }

// Gives the scenario a relay that has stopped, and has this folder in place of its own.
pub fn with_old_folder(folder: OldFolder, scenario: fn(Rescue)) {
  with_relay(() => {
    // `simulate` can only start a program that has already run as a server.
    send_sigterm()
    for name in ["state.0", "state.1", "state.end", "state.room"] { remove_file("data/{name}") }
    for (name, contents) in folder.files { write_file("data/{name}", contents) }
    scenario(Rescue {
      sign_ins: Map.of(folder.sign_ins, ((person, line)) => ("{person}", "{line}")),
    })
  })
}

// Ann and bo were introduced to rex at fay's, and then came `END bo rex` and `REKEY ann +15559004`.
// A crash had earlier cut short a rekeying of bo, which the store put in state.torn. Rests last
// 3,650 days.
pub const before_secret = OldFolder {
  files: files_before_secret,
  sign_ins: [
    ("ann", "PHONE +15559004 0ddd301c320d396a36d9b6d0f449d5b4"),
    ("fay", "PHONE +15559002 6d81b8f64a17a5f35a1bc5612f8af7c2"),
    ("bo", "PHONE +15559003 1f09f7ba56927dc44808affdeda18540"),
  ],
}

// Ann was introduced to rex at fay's on +15550100, and bo on +15550101.
pub const before_messages = OldFolder {
  files: files_before_messages,
  sign_ins: [
    ("ann", "PHONE +15559001 09f131c39d71366867f7668c3fbb17c5"),
    ("fay", "PHONE +15559002 38463f578e47a5b25e3a086477796743"),
    ("bo", "PHONE +15559003 83e8b4871fc1b7c82b8e654ee3801597"),
    ("cy", "PHONE +15559004 4856d8b541d52faceef093ea4febf279"),
    ("gus", "PHONE +15559005 8d7c864421f4c37973101adf76d32858"),
  ],
}

// In the rescue of rescue.tests, ann and bo were introduced to rex, and ann to tom. Then came
// `END bo rex` and `END ann tom`, and ann and fay each texted the other. Rests last 3,650 days.
pub const before_removals = OldFolder {
  files: files_before_removals,
  sign_ins: [
    ("ann", "PHONE +15559001 8215d3dd061146d9ac300418b230a612"),
    ("bo", "PHONE +15559002 31d8366f8c3ff5f092a9bf2159a10fe6"),
    ("cy", "PHONE +15559003 e70fe59f12cde08bfbab86b66d4fa311"),
    ("fay", "PHONE +15559004 41f59421057ecc3adcd4569596645350"),
    ("gus", "PHONE +15559005 53ffa2097ba80c9a8452ed9bce7f14fb"),
  ],
}

// After the same three introductions, bo texted fay, and then came `REMOVE ann`. Rests last 3,650
// days.
pub const before_kept_rests = OldFolder {
  files: files_before_kept_rests,
  sign_ins: [("fay", "PHONE +15559004 6fa4cc5f0a740b89ba071f290df0ad48")],
}
