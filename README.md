# Masked Lines for Fosters

An animal rescue wants adopters and foster homes to talk, and to leave messages, without learning
each other's own numbers. This relay introduces them on a small pool of stand-in numbers. Who is
calling and which number they dialed together identify the other party, so one stand-in can serve
many introductions that have no person in common. When an introduction ends, its number *rests* for
those two people, so that a late call never reaches a stranger.

The rescue's coordinators and people's phones connect over TCP, and speak lines of text. A call is
lines of text too.

## Running it
These commands build the relay, make its secret and a token for a coordinator named cora, and start
it. Make the secret only once, and keep it.

```bash
stet build
(umask 077; set -C; openssl rand -hex 32 > ~/relay-secret; openssl rand -hex 16 > ~/relay-token)
export NUMBER_SECRET=$(cat ~/relay-secret) COORDINATORS=cora:$(cat ~/relay-token)
tmp/main --listen 127.0.0.1:7000
```

To make a first call, paste this into bash in another terminal. Ann wants to adopt rex, who lives
with fay. Each comment shows what its line prints, on a relay that has no data yet.

```bash
exec 3<>/dev/tcp/127.0.0.1/7000 4<>/dev/tcp/127.0.0.1/7000 5<>/dev/tcp/127.0.0.1/7000
desk=3 ann=4 fay=5
hear() { read -r reply <&$1; echo "$reply"; }
send() { echo "$2" >&$1; hear $1; }

send $desk "COORDINATOR $(cat ~/relay-token)"  # OK
send $desk "ADD +15550100"                     # OK
send $desk "ENROLL ann +15559001"              # OK, and then ann's key
send $ann "PHONE +15559001 ${reply#OK }"       # OK
send $desk "ENROLL fay +15559002"              # OK, and then fay's key
send $fay "PHONE +15559002 ${reply#OK }"       # OK
send $desk "PLACE rex fay"                     # OK
send $desk "INTRODUCE ann rex"                 # OK +15550100
send $ann "DIAL +15550100"                     # OK
hear $fay                                      # RING +15550100 rex
send $fay "ANSWER +15550100"                   # OK
hear $ann                                      # ANSWERED +15550100
send $ann "SAY Is Rex good with cats?"         # OK
hear $fay                                      # HEAR Is Rex good with cats?
send $desk "END ann rex"                       # OK
hear $ann                                      # CUT +15550100
send $ann "DIAL +15550100"                     # ERR resting
```

| Setting | What it is |
|-|-|
| `COORDINATORS` | The coordinators, as comma-separated `name:token` pairs. |
| `NUMBER_SECRET` | At least 32 random bytes, which protect the data folder. |
| `--data DIR` | The folder that holds what the relay saves. It's `./data` by default. |
| `--rest-days N` | How long a number rests, from 1 to 3,650 days. It's 30 by default. |
| `--ring-seconds N` | How long a call rings, from 1 to 600 seconds. It's 60 by default. |

### Keeping it private
**The relay has no TLS,** so put a TLS proxy in front of it on any network that you don't trust.
Have the proxy limit each address's connections, since to the relay they all come from one.

**The secret can't be changed, so keep a copy of it, apart from the backups.** People's numbers are
saved as hashes that are keyed with it, and the words of messages are encrypted with it, by
AES-256-GCM. Their length isn't hidden, and nor is who wrote to whom, or when. Without the secret,
neither the folder nor any backup can be used. Whoever has both can find the numbers and read the
messages. If it's missing, too short or not the one from the folder's first start, the relay says
so and exits with 2, and the saved data is as it was. Stet says that no cryptographer has read its
hashes or its ciphers.

**Coordinators hand out the keys, so they have to be trusted.** No coordinator's request shows an
own number or a message's words, but a coordinator can sign in with any key that they've handed out.
They can get such a key by a `REKEY`, or bring a home's messages to one by a `MOVE`. So each of
those that gets `OK` or `ERR down` adds a line to the log, which is standard error, such as
`coordinator cora sent MOVE rex gus and got OK`. The log never has an own number, a key or a token.
Signing in with a key from `ENROLL` isn't logged.

### Limits
- There's room for 1,000 stand-ins, 100,000 people, 100,000 animals and 100,000 messages. That many
  messages take about 150 MB of memory. A stand-in can't be removed.
- A removed person's name stays in other people's saved lines until those numbers are used again.
- If the folder's files are cut short after a crash, the relay can start without its last confirmed
  changes, and only the log says so.
- An earlier relay's folder needs free disk for its first start.
- The largest move needs a memory limit (`STET_MEMORY`) of 512 MB. With 450 MB, the coordinator's
  connection closes and nothing is moved.
- `ERR has_animals` doesn't name the animal, and no request lists a home's animals.

## The protocol
A request is a line of up to 4,096 bytes, and the first one signs in. The reply is `OK …` or
`ERR word` (src/refusal.stet explains the words), and a listing is `OK n` followed by n lines. A
failed sign-in, or a line that isn't a command, closes the connection. So does a line that isn't
UTF-8, unless it's a phone's and begins with `SAY ` or `TEXT `, which just gets `ERR bad`. Any
client may be sent away with `BYE full` or `BYE too_long`.

A sign-in or a coordinator's line has to be finished within 30 seconds of its first byte, or the
connection is closed with no `BYE`. So is one that's silent for ten minutes. Neither limit applies
to a signed-in phone, which may take as long as it likes over a line, and gets its notices
meanwhile.

A number is `+` and 7 to 15 digits, the first of which isn't 0. A name is up to 64 lower-case
letters (a to z) and hyphens. It has no digits, so that it can't carry a number.

### Coordinators
| After `COORDINATOR token` | What it does |
|-|-|
| `ADD number` | Adds a stand-in to the pool. `POOL` lists them. |
| `ENROLL name number` | Enrolls a person by their own number, and replies with their phone's key. |
| `REKEY name number` | Gives them a new key, and this number. The old phone is signed out. |
| `REMOVE name` | Forgets a person, and says how many introductions that ended. It gets `ERR has_animals` while one is placed with them. |
| `PLACE animal home` | Records a new animal, and the person who fosters it. |
| `INTRODUCE adopter animal` | Replies with the stand-in, or `ERR exhausted`. Asking again gives the same one. |
| `END adopter animal` | Ends an introduction. Its number rests for those two people. |
| `MOVE animal home` | Redirects its introductions. Lists each adopter, with `kept number`, `renumbered number`, `ended exhausted` or `ended own_animal`. |
| `DISCHARGE animal` | Forgets an animal that has left, and says how many introductions that ended. |
| `USAGE` | Lists the 100 people who hold the most numbers, as in `fay live=2 resting=1 free=0`. |
| `LINES name` | Lists what a person holds, as in `+15550100 foster rex ann live`, or with `resting` and until when. |
| `UNREAD` | Lists the 100 live numbers whose messages have waited longest, as `person number animal count time`. Ties go by name, and then by number. |

Each of `POOL`, `USAGE`, `LINES` and `UNREAD` answers as of one moment, while calls and changes go
on. With 1,800,000 introductions, a `USAGE` takes about 0.7 s.

**In a move,** each adopter keeps their number if it's free for the new home. The others are taken
in the order of their old numbers, and each gets the lowest number that's then free for both. If
there's none, that introduction ends as `exhausted` and the move stands, even if another way of
sharing out the numbers would have carried it along. The old home's numbers rest, and so does a
renumbered adopter's old one.

**A removal** ends each of the person's introductions as `END` does, signs their phone out for good
and deletes the messages that they hold. Their name, their own number and their place are free at
once. Whoever is enrolled by that name next gets nothing by it, and can't take up a number that's
resting for someone who knew the earlier one. Other people's `LINES` may still show the name.

Each number that was live or resting for a removed person goes on resting for their own number,
until that rest would be over. Whoever is given that own number meanwhile, by `ENROLL` or `REKEY`
and under any name, takes on these *kept rests*, except on numbers that they already hold. They get
no messages, and are still a stranger to other people's resting numbers. The folder keeps the rests
under the own number's keyed hash until they're over.

**After `ERR down` or no reply,** a change may or may not have been saved, or may still be on its
way to the disk. Once a later change has been saved, `LINES` shows which. `REKEY` replaces a key
that never arrived.

**On a full disk,** `END`, `REKEY`, `DISCHARGE`, `CLEAR` and the deleting of what has expired work
for as long as the store's small reserve lasts. So may a `REMOVE`, or an `INTRODUCE` or a `MOVE`
that deletes messages, if it removes more rows than it adds. Other changes get `ERR down`. So does
any that adds more than a few kilobytes, such as a `DISCHARGE` that ends more than a few dozen
introductions, or a `REMOVE` or a `REKEY` with that many rests to keep or take on. Each `END` still
works.

### Phones
| After `PHONE number key` | What it does | The other phone gets |
|-|-|-|
| `LINES` | Lists its live numbers, as in `+15550100 adopter rex`. | |
| `DIAL number` | Rings the other party. A renumbered adopter gets `ERR moved new-number` while the old one rests. | `RING number animal` |
| `ANSWER number` | Picks up. | `ANSWERED number` |
| `SAY words` | Speaks. It gets `ERR busy` while the listener is far behind. | `HEAR words` |
| `HANGUP number` | Ends or declines a call on that number, or else gets `ERR no_call`. | `HUNGUP number` |
| `HANGUP` | Ends or declines any call, as a dropped connection does too. | `HUNGUP number` |
| `TEXT number words` | Leaves a message, even if the other phone is off or either is in a call. | `MAIL number animal` |
| `INBOX` | Lists its first 100 messages, as `id number animal from time words`. | |
| `CLEAR id` | Deletes one, or else gets `ERR no_message`. An id is 1 to 18 digits. | |

Give `HANGUP` its number. A bare one that's sent just as the other side hangs up can decline the
next caller.

A call that has rung for its time ends. The caller gets `UNANSWERED number`, the other phone gets
`HUNGUP number`, and both are free. Both phones get `CUT number` if their introduction ends or its
animal moves during a call. A phone gets `BYE signed_out` if its person is rekeyed or removed, or
signs in elsewhere. In a removal, that takes the place of its `CUT`.

`SAY` and `TEXT` pass words on unchanged, even if they're somebody's own number, or else give
`ERR bad`. They refuse words that:
- aren't UTF-8.
- have a control character other than the tab (U+0000 to U+001F, and U+007F to U+009F), a line or
  paragraph separator (U+2028, U+2029), or one of the private characters U+10FE80 to U+10FEFF.
- have nothing but blanks and marks of direction. The blanks are the tab, Unicode's spaces, U+200B
  to U+200D, U+2060 and U+FEFF. The marks are U+061C, U+200E, U+200F, U+202A to U+202E and U+2066 to
  U+2069.

### Messages
An `OK` to a `TEXT` means that the message is saved. `MAIL` goes only to a phone that's signed in
and isn't far behind, so a phone should ask for its `INBOX` when it signs in. A row of it looks like
`1 +15550100 rex adopter 2027-01-07T15:54:11.463Z Is Rex good with cats?`. Each person's ids count
from 1, and are never reused. Messages outlast a `REKEY`.

A `TEXT` gets `ERR bad` for words that `SAY` would refuse or that are over 500 bytes. It then gets
`ERR not_in_service`, `ERR resting` or `ERR moved`, as `DIAL` does. It gets `ERR full` if its
recipient has 20 messages on that number, or the relay has 100,000.

| After | The home's messages on that number | The adopter's |
|-|-|-|
| `END` | Deleted | Deleted |
| `DISCHARGE` | Kept for the rest | Kept for the rest |
| A move that keeps or renumbers it | Passed to the new home, with new ids in the old order | Kept, on the new number if there is one |
| A move that ends it | Deleted | Kept for the rest |
| The adopter's `REMOVE`, while it's live | Deleted | Deleted |

A message's `from` is `adopter` or `foster`, but those that an adopter keeps through a move say
`former` from then on. The new home gets one `MAIL` for each number that brings it any. Messages
that are kept for a rest are deleted when it's over, or when their recipient takes that number up
again by an introduction or a move. A person's removal deletes all that they hold, and leaves what
others hold from them on resting numbers or as `former`.

### When clients act at once
What they're sent fits some order of their requests, except in these cases:
- A phone that's signed out isn't sent the lines that were still waiting for it.
- If two coordinators' changes are saved together and the second undoes the first, as when one ends
  an introduction and the other makes it again, its call may go on uncut.
- A `TEXT` is wholly before or wholly after a move or an ending. But if the two are saved together,
  its reply and its `MAIL` may come on either side of that change's `CUT`, and the message may be
  gone by the time that `MAIL` arrives.

## What's proved
`stet prove` proves these, for every input:
- **A number means one person.** Each of a person's numbers has at most one live introduction. It
  leads both ways, and its foster is the animal's present home.
- **A number that's live or resting for someone never leads them to a stranger,** though an
  adopter's live one may follow its animal to a new home. A rest ends early only if the same two
  people take it up for the same animal. A removed person's numbers go on resting for their own
  number.
- **Introducing an enrolled adopter to someone else's animal is refused only when no number is free
  for both people.**
- **An ending, a discharge, a move or a removal ends no introduction that it isn't about.** In a
  move, an adopter keeps their number if it's free for the new home. They lose their introduction
  only if they are that home, or no number is left for both.
- **Only someone who is enrolled holds a number, a message or an animal.** A number and a key sign a
  person in only if both are their present ones, going by their hashes.
- **A ring, an answer or speech goes only to the other end of the sender's live number,** on a phone
  with its person's present key. Nothing is heard until the phone that was rung answers. A hang-up
  that names a number ends no call on another, and a ring's time limit ends only that call.
- **A message goes only to the other end of its writer's live number,** and a home's messages follow
  their introduction in a move. Only a person's present key reads or clears theirs. No coordinator's
  change but a `REKEY` or a `MOVE` lets a key read a message that it couldn't read before.
- **Words can't have a line break,** or any control character but the tab.
- **No stand-in is an enrolled person's own number.** If anyone's were swapped for an unused one, a
  signed-in phone's request about calls would still send the same to every phone, and the replies to
  `POOL`, `LINES`, `USAGE` and `UNREAD` wouldn't change.

Each is proved of the function that does the work. Reading the request, calling that function with
the right person, number and secret, saving the change, wording the reply and sending it to the
right connection are only tested. The proofs take the libraries' tables on trust, say nothing of a
request that panics, and assume that an earlier relay's folder has kept the same rules.
`stet prove --list-claims` lists the exact claims, which say more about each command.

Separate code also checks most of the first two rules as the relay runs, and a change that breaks
them isn't saved. That it never refuses a fair change is only tested.

## What's only tested
Take everything else on this page as only tested, or measured by hand. These matter most:
- That confirmed changes survive crashes and disk faults whole, and which ones work on a full disk.
  The disk in these tests is simulated.
- That signing in, messages and coordinators' changes give no own number away, and nor does the time
  that a failed sign-in takes. `ADD`, `ENROLL` and `REKEY` do tell a coordinator that a number is in
  use, and the rests that come with one show that it was a removed person's.
- That no log or file has the secret, an own number, a message's words or the plain hash of a number
  or a message, and that each `REKEY` and `MOVE` is logged.
- Which number an introduction gets, how long rests and rings last, what each listing holds, and
  that a coordinator's change cuts calls and signs phones out at once. These are compared with plain
  models on random histories.
- That clients can act at once, that no query delays a ring, and what happens to a phone that types
  slowly or stops reading.
- That the relay starts only with its folder's secret, and that earlier relays' folders open.

## Opening an earlier relay's folder
Such a folder opens with nothing lost, though a relay from before kept rests left none for the
people it removed. Don't count on going back, since the earlier relay may refuse a folder once this
one has changed it.

A folder from before the secret needs nothing but one, and nobody needs a `REKEY`. Its first start
rewrites it without the plain hashes before the relay listens, which at 100,000 people takes about
2 s, 30 MB of free disk and a memory limit of 256 MB. If that start fails or is killed, the next one
finishes the job. The earlier relay won't start on the folder afterward. Erasing doesn't wipe the
disk's freed blocks or its snapshots, or touch files that you put in the folder yourself. **Backups
from before the secret still give numbers away,** so make a new one and destroy those.

## The code
NOTES.md has the rules that must always hold, and AGENTS.md says where the tests are.

| In src/ | What it does |
|-|-|
| sign_in.stet | Signs a connection in, and hands it to coordinator.stet or phone.stet. |
| commands.stet | Reads and carries out a coordinator's requests. |
| phone_requests.stet | Reads a phone's requests, which calls.stet and messages.stet carry out. |
| routing.stet, switchboard.stet | Look up a dialed number, and hold the calls. |
| state.stet, state/ | Hold all that's saved, with its rules and each change to it. |
| people.stet, lines.stet, mail.stet, kept_rests.stet | Hold the people, what each stand-in means to each of them, the messages and the kept rests. |
| moves.stet, forwarding.stet | Carry numbers and messages to a new home. |
| secret.stet, folder.stet | Hash and encrypt with the secret, and tie the data folder to it. |
| expiry.stet | Deletes messages and kept rests when their time is over. |
| privacy.stet, coming_back.stet | Hold proofs, and never run. |
