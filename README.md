# Masked Lines for Fosters

A relay that lets foster homes and adopters talk without learning each other's own numbers. It has
a small pool of stand-in numbers. Who is calling and which number they dialed together identify the
other party, so one number can serve any number of introductions that have no person in common.

Coordinators and phones connect over TCP and speak lines of text. What it saves is in `./data`.

    stet build
    COORDINATORS=cora:put-a-long-random-token-here tmp/main --listen 127.0.0.1:7000

`COORDINATORS` holds comma-separated `name:token` pairs. `--data DIR` names another folder, and
`--rest-days N` (1 to 3,650, and 30 by default) is how long an ended introduction's number rests.
The relay has no TLS, so put a TLS proxy in front of it on any network that you don't trust.

## A first call
Open three connections, as with `nc 127.0.0.1 7000`. The keys that you get will differ.

    desk> COORDINATOR put-a-long-random-token-here    OK
    desk> ADD +15550100                               OK
    desk> ENROLL ann +15559001                        OK ANNS-KEY
    desk> ENROLL fay +15559002                        OK FAYS-KEY
    desk> PLACE rex fay                               OK
    desk> INTRODUCE ann rex                           OK +15550100
    fay>  PHONE +15559002 FAYS-KEY                    OK
    ann>  PHONE +15559001 ANNS-KEY                    OK
    ann>  DIAL +15550100                              OK     fay gets RING +15550100 rex
    fay>  ANSWER +15550100                            OK     ann gets ANSWERED +15550100
    ann>  SAY Is Rex good with cats?                  OK     fay gets HEAR Is Rex good with cats?
    desk> END ann rex                                 OK     both get CUT +15550100
    ann>  DIAL +15550100                              ERR resting

## The protocol
A request is a line of up to 4,096 bytes, and the first one signs in. The reply is `OK …` or
`ERR word` (src/refusal.stet explains the words), and a listing is `OK n` followed by n lines. A
failed sign-in, or a line that isn't a command, closes the connection.

A number is `+` and 7 to 15 digits. A name is up to 64 lower-case letters and hyphens, with no
digits, so that it can't carry a number. There's room for 1,000 stand-ins, 100,000 people and
100,000 animals. Neither a stand-in nor a person can be removed.

| After `COORDINATOR token` | What it does |
|-|-|
| `ADD number` | Adds a stand-in to the pool. `POOL` lists them. |
| `ENROLL name number` | Enrolls a person by their own number, and replies with their phone's key. |
| `REKEY name number` | Gives them a new key, and this number. The old phone is signed out. |
| `PLACE animal home` | Records a new animal, and the person who fosters it. |
| `INTRODUCE adopter animal` | Replies with the stand-in, or `ERR exhausted`. Asking again gives the same one. |
| `END adopter animal` | Ends an introduction. Its number rests for those two people. |
| `MOVE animal home` | Redirects its introductions. Lists each adopter, with `kept number`, `renumbered number`, `ended exhausted` or `ended own_animal`. |
| `DISCHARGE animal` | Forgets an animal that has left, and says how many introductions that ended. |
| `USAGE` | Lists the 100 people who hold the most numbers, as in `fay live=2 resting=1 free=0`. |
| `LINES name` | Lists what a person holds, as in `+15550100 foster rex ann live`, or with `resting` and until when. |

In a move, each adopter keeps their number if it's free for the new home. The others are taken in
the order of their old numbers, and each gets the lowest number that's then free for both. So an
introduction can end as `exhausted` though another way of sharing out the numbers would have
carried it along.

After `ERR down` or no reply, a change may or may not have been saved. `LINES` shows which, and
`REKEY` replaces a key that never arrived.

| After `PHONE number key` | What it does | The other phone gets |
|-|-|-|
| `LINES` | Lists its live numbers, as in `+15550100 adopter rex`. | |
| `DIAL number` | Rings the other party. A renumbered adopter gets `ERR moved new-number`. | `RING number animal` |
| `ANSWER number` | Picks up. | `ANSWERED number` |
| `SAY words` | Speaks. It gets `ERR busy` while the listener is far behind. | `HEAR words` |
| `HANGUP` | Ends or declines a call, as a dropped connection does too. | `HUNGUP number` |

Both phones get `CUT number` if their introduction ends or its animal moves during a call. A phone
gets `BYE signed_out` if its person is rekeyed or signs in elsewhere. Any client may get `BYE full`
or `BYE too_long`.

## What's proved
These take the store's tables on trust.
- After every change, each of a person's numbers has at most one live introduction, and it leads
  both ways: whoever I reach on a number reaches me on it, and nobody else does.
- After every change, the foster in each live introduction is its animal's present home.
- Looking up a dialed number gives a person exactly when the caller's introduction on it is live.
  So a resting number leads to nobody.
- Introducing an enrolled adopter to someone else's animal is refused exactly when they aren't
  introduced already and no number is free for both people. That's apart from a failure to save.
- Opening or redirecting an introduction never gives a person a number that's live for them, or
  that's resting from a different person or animal.

## What's checked as it runs
A change isn't saved if it would end an introduction with no rest, cut a rest short or give a live
or resting number to a stranger. The first two proved rules are checked again then too.

## What's only tested
- That no reply, log or file has a real number. The relay hashes each one as it's read, and keeps
  only the hash. Numbers are short enough to guess from a hash, so keep the data folder private.
  What people choose to say in a call is passed on unchanged.
- Signing in, and that ringing, speech and cutting a call follow the lookup above.
- Which number each adopter gets in a move, how long a rest lasts, and the usage report.
  These, and every lookup, are compared with a plain model on random histories.
- That confirmed changes survive crashes and disk faults, and that clients can act at once.

## The code
In src/, lines.stet assigns numbers, state.stet has the rules for every change, routing.stet looks
up a dialed number, and switchboard.stet holds the calls. talk.stet signs a connection in, and hands
it to coordinator.stet (with commands.stet) or phone.stet. test/largest.py runs the built relay at
its limits.
