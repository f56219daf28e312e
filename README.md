# Masked Lines for Fosters

A relay that lets foster homes and adopters talk, and leave messages, without learning each other's
own numbers. It has a small pool of stand-in numbers. Who is calling and which number they dialed
together identify the other party, so one number can serve any number of introductions that have no
person in common.

Coordinators and phones connect over TCP and speak lines of text. What it saves is in `./data`.

    stet build
    (umask 077; set -C; openssl rand -hex 32 > ~/relay-secret)    # only once
    export NUMBER_SECRET=$(cat ~/relay-secret)
    COORDINATORS=cora:put-a-long-random-token-here tmp/main --listen 127.0.0.1:7000

`COORDINATORS` holds comma-separated `name:token` pairs. `--data DIR` names another folder, and
`--rest-days N` (1 to 3,650, and 30 by default) is how long an ended introduction's number rests.
`--ring-seconds N` (1 to 600, and 60 by default) is how long a call rings.
The relay has no TLS, so put a TLS proxy in front of it on any network that you don't trust. Have
the proxy limit each address's connections, since to the relay they all come from one.

## The secret
People's numbers are saved as hashes that are keyed with `NUMBER_SECRET`, so without it nobody can
test a guess against the data folder. The words of messages are encrypted with it too, by
AES-256-GCM. Their length isn't hidden, and nor is who wrote to whom, or when. Stet says that
no cryptographer has read its hashes or its ciphers.

The secret has to be at least 32 bytes, and random, as above. If it's missing, too short, or not the
one that the folder has been used with, the relay says so and exits with 2, and the saved data is as
it was.

- **The secret can't be changed.** A folder takes it at its first start, for good.
- **Keep a copy of it, apart from the backups.** Without it, neither the folder nor any backup can
  be used. Whoever has both it and a backup can find the numbers and read the messages.
- **Older backups still give numbers away,** if they were made before the folder had a secret. Make
  a new one, and destroy those.

A folder from an earlier relay opens with nothing lost, though its first start needs some free disk.
Don't count on going back to that relay, which may refuse a folder once this one has changed it.

A folder from before the secret needs nothing but one, and nobody needs a `REKEY`. Its first
start rewrites it without the plain hashes before the relay listens, which at 100,000 people takes
about 2 s, 30 MB of free disk and a memory limit of 256 MB. If that start fails or is killed, the
next one finishes the job. The earlier relay won't start on the folder afterward. Erasing doesn't
wipe the disk's freed blocks or its snapshots, or touch files that you put in the folder yourself.

## A first call
Open three connections, as with `nc 127.0.0.1 7000`. The keys that you get will differ.

    desk> COORDINATOR put-a-long-random-token-here    OK
    desk> ADD +15550100                               OK
    desk> ENROLL ann +15559001                        OK ANNS-KEY
    desk> ENROLL fay +15559002                        OK FAYS-KEY
    desk> PLACE rex fay                               OK
    desk> INTRODUCE ann rex                           OK +15550100
    fay>  PHONE +15559002 FAYS-KEY                    OK
    ann>  PHONE +15559001 ANNS-KEY                    OK
    ann>  DIAL +15550100                              OK     fay gets RING +15550100 rex
    fay>  ANSWER +15550100                            OK     ann gets ANSWERED +15550100
    ann>  SAY Is Rex good with cats?                  OK     fay gets HEAR Is Rex good with cats?
    desk> END ann rex                                 OK     both get CUT +15550100
    ann>  DIAL +15550100                              ERR resting

## The protocol
A request is a line of up to 4,096 bytes, and the first one signs in. The reply is `OK …` or
`ERR word` (src/refusal.stet explains the words), and a listing is `OK n` followed by n lines. A
failed sign-in, or a line that isn't a command, closes the connection. So does a line that isn't
UTF-8, unless it's a phone's and begins with `SAY ` or `TEXT `, which just gets `ERR bad`.

A sign-in or a coordinator's line has to be finished within 30 seconds of its first byte, or the
connection is closed with no `BYE`. So is one that's silent for ten minutes. Neither limit applies
to a signed-in phone, which may take as long as it likes over a line, and gets its notices
meanwhile.

A number is `+` and 7 to 15 digits. A name is up to 64 lower-case letters and hyphens, with no
digits, so that it can't carry a number. There's room for 1,000 stand-ins, 100,000 people and
100,000 animals. A stand-in can't be removed. The most messages that fit take about 150 MB of
memory, and the largest move of them briefly takes 200 MB more.

| After `COORDINATOR token` | What it does |
|-|-|
| `ADD number` | Adds a stand-in to the pool. `POOL` lists them. |
| `ENROLL name number` | Enrolls a person by their own number, and replies with their phone's key. |
| `REKEY name number` | Gives them a new key, and this number. The old phone is signed out. |
| `REMOVE name` | Forgets a person, and says how many introductions that ended. It gets `ERR has_animals` while one is placed with them. |
| `PLACE animal home` | Records a new animal, and the person who fosters it. |
| `INTRODUCE adopter animal` | Replies with the stand-in, or `ERR exhausted`. Asking again gives the same one. |
| `END adopter animal` | Ends an introduction. Its number rests for those two people. |
| `MOVE animal home` | Redirects its introductions. Lists each adopter, with `kept number`, `renumbered number`, `ended exhausted` or `ended own_animal`. |
| `DISCHARGE animal` | Forgets an animal that has left, and says how many introductions that ended. |
| `USAGE` | Lists the 100 people who hold the most numbers, as in `fay live=2 resting=1 free=0`. |
| `LINES name` | Lists what a person holds, as in `+15550100 foster rex ann live`, or with `resting` and until when. |
| `UNREAD` | Lists the 100 live numbers whose messages have waited longest, as `person number animal count time`. Ties go by name, and then by number. |

Each of `POOL`, `USAGE`, `LINES` and `UNREAD` answers as of one moment, while calls and changes go
on. With 1,800,000 introductions, a `USAGE` takes about 0.7 s.

In a move, each adopter keeps their number if it's free for the new home. The others are taken in
the order of their old numbers, and each gets the lowest number that's then free for both. So an
introduction can end as `exhausted` though another way of sharing out the numbers would have
carried it along.

A removal ends each of the person's introductions as `END` does, signs their phone out for good and
deletes the messages that they hold. Their name, their own number and their place are free at once.
Whoever is enrolled by that name next gets nothing by it, and can't take up a number that's resting
for someone who knew the earlier one. Other people's `LINES` may still show the name.

Each number that was live or resting for a removed person goes on resting for their own number,
until that rest would be over. Whoever is given that own number meanwhile, by `ENROLL` or `REKEY`
and under any name, takes on those rests, except on numbers that they already hold. They get no
messages, and are still a stranger to other people's resting numbers. The folder keeps the rests
under the own number's keyed hash until they're over. An earlier relay's removals left none.

After `ERR down` or no reply, a change may or may not have been saved, or may still be on its way to
the disk. Once a later change has been saved, `LINES` shows which. `REKEY` replaces a key that never
arrived. On a full disk, `END`, `REKEY`, `DISCHARGE` and `CLEAR` work for as long as the store's
small reserve lasts, and other changes get `ERR down`. NOTES.md has two exceptions.

| After `PHONE number key` | What it does | The other phone gets |
|-|-|-|
| `LINES` | Lists its live numbers, as in `+15550100 adopter rex`. | |
| `DIAL number` | Rings the other party. A renumbered adopter gets `ERR moved new-number`. | `RING number animal` |
| `ANSWER number` | Picks up. | `ANSWERED number` |
| `SAY words` | Speaks. It gets `ERR busy` while the listener is far behind. | `HEAR words` |
| `HANGUP number` | Ends or declines a call on that number, or else gets `ERR no_call`. | `HUNGUP number` |
| `HANGUP` | Ends or declines any call, as a dropped connection does too. | `HUNGUP number` |
| `TEXT number words` | Leaves a message, even if the other phone is off or either is in a call. | `MAIL number animal` |
| `INBOX` | Lists its first 100 messages, as `id number animal from time words`. | |
| `CLEAR id` | Deletes one, or else gets `ERR no_message`. An id is 1 to 18 digits. | |

`SAY` and `TEXT` pass words on unchanged, or else give `ERR bad`. They refuse words that:
- aren't UTF-8.
- have a control character other than the tab (U+0000 to U+001F, and U+007F to U+009F), a line or
  paragraph separator (U+2028, U+2029), or one of the private characters U+10FE80 to U+10FEFF.
- have nothing but blanks and marks of direction. The blanks are the tab, Unicode's spaces, U+200B
  to U+200D, U+2060 and U+FEFF. The marks are U+061C, U+200E, U+200F, U+202A to U+202E and U+2066 to
  U+2069.

Give `HANGUP` its number. A bare one that's sent just as the other side hangs up can decline the
next caller.

A call that has rung for its time ends. The caller gets `UNANSWERED number`, the other phone gets
`HUNGUP number`, and both are free.

Both phones get `CUT number` if their introduction ends or its animal moves during a call. A phone
gets `BYE signed_out` if its person is rekeyed or removed, or signs in elsewhere. In a removal, that
takes the place of its `CUT`. Any client may get `BYE full` or `BYE too_long`.

## Messages
    ann>  TEXT +15550100 Is Rex good with cats?    OK     fay gets MAIL +15550100 rex
    fay>  INBOX                                    OK 1
          1 +15550100 rex adopter 2027-01-07T15:54:11.463Z Is Rex good with cats?
    fay>  CLEAR 1                                  OK

`OK` means that the message is saved. `MAIL` goes only to a phone that's signed in and isn't far
behind, so a phone should ask for its `INBOX` when it signs in. Each person's ids count from 1, and
are never reused. Messages outlast a `REKEY`.

**Coordinators hand out the keys, so they have to be trusted.** No coordinator's request shows a
message's words, but a coordinator can sign in with any key that they've handed out. They can get
such a key by a `REKEY`, or bring a home's messages to one by a `MOVE`. So each of those that gets
`OK` or `ERR down` adds a line to the log, which is standard error. It never has an own number, a
key or a token. Signing in with a key from `ENROLL` isn't logged.

    coordinator cora sent REKEY fay and got OK
    coordinator cora sent MOVE rex gus and got ERR down

A `TEXT` gets `ERR bad` for words that `SAY` would refuse or that are over 500 bytes. It then gets
`ERR not_in_service`, `ERR resting` or `ERR moved`, as `DIAL` does. It gets `ERR full` if its
recipient has 20 messages on that number, or the relay has 100,000.

| After | The home's messages on that number | The adopter's |
|-|-|-|
| `END` | Deleted | Deleted |
| `DISCHARGE` | Kept for the rest | Kept for the rest |
| A move that keeps or renumbers it | Passed to the new home, with new ids in the old order | Kept, on the new number if there is one |
| A move that ends it | Deleted | Kept for the rest |
| The adopter's `REMOVE`, while it's live | Deleted | Deleted |

A message's `from` is `adopter` or `foster`, but those that an adopter keeps through a move say
`former` from then on. The new home gets one `MAIL` for each number that brings it any. Messages
that are kept for a rest are deleted when it's over, or when their recipient takes that number up
again by an introduction or a move. A person's removal deletes all that they hold, and leaves what
others hold from them on resting numbers or as `former`.

## What's proved
The proofs take the libraries' tables on trust, and say nothing of a request that panics. They also
assume, without checking, that a folder from an earlier relay has kept the same rules.

A rule about one command, message or sign-in is proved of the function that does the work. Reading
the request, calling that function with the right person and number, saving the change and wording
the reply are only tested.

**After every saved change,** whichever command made it, these hold. A *line* is what one stand-in
means to one person, so an introduction has two.
- Each of a person's numbers has at most one live introduction, and it leads both ways: whoever I
  reach on a number reaches me on it, and nobody else does. No adopter has two about one animal.
- The foster in each live introduction is its animal's present home.
- A number that was live or resting for someone still means the same animal and the same person to
  them, except that an adopter's live number may follow its animal to a new home. A line that ends
  begins a rest, and a rest ends early only if the same two people take it up for the same animal.
  Somebody new of the same name doesn't count.
- A removed person's own lines go with them, but each that was live or resting is kept as a rest for
  their own number. No change shortens a kept rest, or lets it be taken up for another person or
  animal.
- Each message is held by someone whose line on its number is about the same animal and leads to its
  writer. The one exception is an adopter's that says `former`.
- A new message has an id that its recipient has never had.
- Only someone who is enrolled holds a line, a message or an animal. A removed person's name can
  still appear in other people's lines and messages, and in kept rests.

**No stand-in is an enrolled person's own number.** Each command keeps that true, and so does giving
an old folder its secret. The compiler checks that nothing else saves a change. That they're all
given the folder's own secret is only tested.

**Of each command:**
- Enrolling or rekeying sets one person's number and key. It gives them each rest that's kept for
  that number and isn't over, unless they hold its stand-in, and changes no other line. It adds no
  message, and deletes only ones of theirs that have expired.
- A name has one owner at a time, and only an enrolled person can be introduced to an animal or
  given one. A newly enrolled person has no messages, and no lines but those rests, and their ids
  start again. They can't take up a number that's resting for someone who knew an earlier person of
  that name.
- A removal is accepted exactly when the person is enrolled and has no animal, and otherwise changes
  nothing. It deletes their number, key, lines and messages. Each live line that led to them rests,
  and its messages are deleted. No other line or message changes, so no introduction between two
  other people ends, and nobody else loses a `former` message. Its count is only tested, and so is
  that `ENROLL` then accepts their name and number, and has room for one more.
- Giving an old folder its secret keys each person's number with it, and changes no name, phone's
  key, animal, introduction or rest.
- Introducing an enrolled adopter to someone else's animal is refused exactly when they aren't
  introduced already and no number is free for both people. It changes nobody else's lines. If it
  takes up a number, it deletes those two people's messages on it, and otherwise none.
- An ending for an enrolled adopter is accepted exactly when there's such a live introduction. It
  rests that one's two lines, deletes its two people's messages on that number, and changes nothing
  else.
- A discharge rests every live line about its animal, and changes no other line or animal, and no
  message.
- A move of a placed animal to an enrolled person is always accepted. If that's a new home, the old
  one's lines about it rest, and each adopter keeps their number if it was free for the new one.
  Otherwise that number rests, and they get another unless they are the new home or, once the move
  is over, no number is free for both. Nobody else is introduced, and no line that's live or
  resting for another animal changes.

**Of messages.** These say where the words go, and nothing about how well they're encrypted.
- Only a phone with its person's present key leaves, reads or clears any, and that changes
  nothing but messages. But a coordinator knows each key that they've handed out.
- No coordinator's change but a `REKEY` or a `MOVE` lets any key read a message that it couldn't
  read before. That those two are logged, and what the line says, is only tested.
- Leaving one adds just that one, for the person at the other end of the writer's live line. When
  it's refused as `full`, and its time, are only tested.
- An inbox has only that person's messages, and none whose number's rest is over. That it has all of
  the first 100, in order, is only tested.
- Clearing is accepted exactly when the person has such a message, and deletes only that one.
- Removing expired messages removes exactly those whose number's rest is over for their recipient.
- In a move, the old home loses its messages on the introductions that are affected. The new home
  gets each one whose introduction follows the animal, changed only in its id and number, and nobody
  gets any other. Adopters keep theirs, as `former` and on the new number if there is one. Any other
  message is deleted exactly if the move takes up its number for its recipient. That the new home
  gets each just once, and in order, is only tested.
- `MAIL` goes only to the person that it's for, on a phone with their present key, and ends no call.
  Who it's for, and when it's sent, are only tested.
- The compiler checks that words are decrypted only to answer a phone's `INBOX`.

**Of calls.** These start where a signed-in phone's request is carried out, and stop at each phone's
queue of output. They leave out requests about messages, and what a reply says.
- A request is carried out only for a phone that's still signed in.
- A call's two ends always name each other, on the same number and at matching stages.
- A request sends `RING`, `ANSWERED` or `HEAR` to at most one other phone. That one is at the other
  end of the sender's live line on that number, and has its person's present key. So a resting
  number rings nobody, and an old home or a rekeyed or removed phone is sent no more speech.
- Dialing a live number rings the other phone if it's signed in, isn't far behind in reading, and
  neither is in a call. Only the phone that was rung can answer, and nothing is heard until then.
- A hang-up that names a number ends the sender's call if it's on that number, and never ends a call
  on another.
- Timing a ring out ends a call exactly when it's unanswered and past the deadline that its own
  `DIAL` was given. It tells both phones, and touches no other. That the deadline is
  `--ring-seconds` away, and that the timer goes off then, is only tested.
- Once the relay has checked its phones against the saved data, every call is on a live
  introduction, and every phone has its person's present key. A phone is left alone if that was
  already true of it and of the other end of its call. That this check follows each coordinator's
  change is only tested, and so is that a removed person's partner then stays signed in and gets
  `CUT`.

**Of words.** No `SAY` or `TEXT` is accepted with a line break in its words, or any control
character but the tab. That all other words are accepted, apart from those listed above, is only
tested, on every character.

**Of people's own numbers.** If anyone's number were swapped for an unused one, a signed-in phone's
request would still send the same to every phone. So would checking a phone against the saved data,
and the replies to `POOL`, `LINES`, `USAGE` and `UNREAD` wouldn't change. This leaves out signing
in, a phone's requests about messages, the coordinators' changes, the log and timing.

**Of signing in.** A number and a key identify a person exactly when both are that person's present
ones, going by their hashes. The compiler also checks that only a coordinator's change calls the
function that searches for a number.

## What's checked as it runs
A change isn't saved if it would unpair an introduction, lead it to the wrong home, end it with no
rest, cut a rest short or give a live or resting number to a stranger. This repeats most of the
first three proved rules, in separate code. That it never refuses a fair change is only tested.

## What's only tested
- That signing in, messages and changes give no number away. Two relays whose people have different
  numbers play the same random histories, guesses included, and have to send the same to every
  connection. `ADD`, `ENROLL` and `REKEY` do tell a coordinator that a number is in use, and the
  rests that come with one show that it was a removed person's. What people choose to say or write
  is passed on unchanged.
- That no log or file has a message's words or their plain hash, and that whatever is kept that
  changes with the words also changes with the secret. The simulated relay has a fake cipher, so
  test/largest.py searches the built one's folder too.
- That how long a failed sign-in takes doesn't show whether its number is enrolled. slow/timing.py
  measures that, and has to be run by hand.
- That no log or file has the secret, a real number or its plain hash, by searching them after
  scripted conversations. On random histories, whatever is saved or logged that changes with a
  number also has to change with the secret. The compiler does refuse a row that holds a
  `RealNumber`, and lets only secret.stet read the secret.
- That the relay starts only with its folder's secret, and that an old folder loses nothing to a
  wrong one, or to a crash or a disk fault in its first start. Its files are then searched for the
  plain hashes. slow/upgrade.py does that with the built relay at 100,000 people, and is run by
  hand.
- Which number an introduction gets, the order of renumbering, a move's listing, how long a rest
  lasts, the usage report, every inbox and `UNREAD`. These are compared with a plain model on random
  histories.
- Signing in and out, each reply to a phone, and that queued lines reach the right connection. All
  that the running relay sends is compared with a plain model of calls on random histories.
- That no query delays a ring. test/ring_beside_many_queries.py sends each from 200 coordinators at once.
  slow/ring_in_large_rescue.py sends ten `USAGE`s at 1,800,000 introductions, and is run by hand.
- That no words end a call, whatever their bytes are and however slowly they come, and that other
  clients' lines have 30 seconds.
- That a phone which stops reading keeps its connection while it's signed in, and loses it once it's
  signed out.
- That clients can act at once. Endings, discharges, moves, rekeyings, removals and a second
  coordinator are raced with calls and messages, and rekeyings and removals with sign-ins. What's
  sent has to fit some order of the requests, apart from the three cases in NOTES.md, of a phone
  that's signed out, a change that's undone and a `TEXT` that's saved along with a `CUT`.
- That a confirmed introduction, move, ending, rekeying, removal, message or clearing survives
  crashes and disk faults, and that all of a move, an ending or a removal is saved together.
- That a kept rest lasts no longer than it should, and is then deleted.
- That a folder from before removals or kept rests opens, and keeps its rests. slow/full_folder.py
  frees a place in one that has 100,000 people, and is run by hand.
- Which changes work on a full disk, which is a simulated one.

## The code
In src/, lines.stet assigns numbers, moves.stet carries them to a new home, state.stet has the rules
for every change, routing.stet looks up a dialed number, and switchboard.stet holds the calls.
mail.stet holds the messages, and forwarding.stet takes them along in a move. sign_in.stet signs a
connection in, and hands it to coordinator.stet (with commands.stet) or phone.stet (with
messages.stet). secret.stet reads the secret and encrypts with it, and folder.stet ties the data
folder to it. kept_rests.stet holds removed people's rests, and expiry.stet deletes those and
messages when their time is over. privacy.stet is only proofs.

The plain models are in model.tests and call_model.tests, and calls.tests, races.tests and
privacy.tests run the real main by them. trail.tests reads the log, typing.tests sends odd words and
slow lines, stalls.tests has phones that stop reading, and folder.tests starts on folder_before_secret/, which
the relay wrote before it had a secret. messages.tests does the same with folder_before_messages/,
and removals.tests with folder_before_removals/ and folder_before_kept_rests/. test/largest.py runs
the built relay at its limits, and test/stalled.py tries to use up its connections.
