# Notes

## Rules that must always hold
1. I never have two live introductions on the same stand-in number.
2. The number that I was given reaches the person I was introduced to, and their calls reach me.
3. No reply, log line or saved file gives away my own number, even after my removal.
4. If I call a number that's resting, I never reach a stranger. If I'm removed and enrolled again
   with my own number, that holds of my old numbers until their rests are over, even after a crash.
5. My introduction is refused only when no number is free for both of us.
6. When an animal changes homes, my calls about it go to its new home, and never to the old one.
7. An introduction, a move or an ending that was confirmed survives a crash. Neither a wrong secret
   nor a crash during the first start loses anything that was confirmed.
8. Someone who has the data folder and the log, but not the secret, can't find or confirm my number.
   Nor can they read a message or confirm a guess at its words, beyond their length.
9. A hang-up that names a number never ends a call on another, and a ring's time limit never ends
   any call but that unanswered one.
10. What I write is shown only to the other party of that introduction: never to a home that the
    animal has since moved from, or to anyone who's given the number later. But a move leaves alone
    the messages that a discharge kept, even if that name has been placed again. And coordinators
    have to be trusted: no coordinator's request shows a message's words, but a coordinator can sign
    in with any key that they've handed out.
11. A confirmed message is there exactly once, through moves and crashes, until it's cleared or is
    deleted by an ending, a move, its recipient's removal, the end of its number's rest or that
    number's being taken up again for its recipient.
12. A removal happens wholly or not at all, and ends no introduction between two other people. Once
    mine is confirmed, my phone never again calls, texts, reads or is rung, even after a crash.
13. Each `REKEY` or `MOVE` that gets `OK` or `ERR down` adds one line to the log, with the
    coordinator's name, the command and the names in it, and never an own number, a key or a token.
14. Nothing that I say or write can pass for a line from the relay.

## Other rules
### Numbers and rests
- An introduction gets the lowest number that's free for both people. Numbers are compared digit by
  digit from the left, whatever their length. A resting number is free for the same two people and
  the same animal.
- An animal that's placed under a discharged one's name counts as the same animal. So an adopter who
  is introduced to the new rex may get the old one's resting number, or be told that it has `moved`.
- A rest's end is fixed when it begins, by the machine's clock. Changing `--rest-days` doesn't move
  it, and a clock that's set forward shortens it.
- An own number that someone has given up by a `REKEY` or a `REMOVE` may be enrolled again, or added
  to the pool.
- A removed person's kept rests stay with their own number, so each person who is given it in time
  takes them on. A person's own rest on a stand-in stands, even if the removed person's would end
  later. A `REKEY` to another number leaves a person the rests that they've taken on, and adds none
  to the number that they give up. If two removed owners of one number leave rests on the same
  stand-in, the one that ends later counts, and nobody can take it up before then if they were for
  different people or animals.

### Phones and calls
- Phones connect straight to the relay, so that no gateway has to be told a real number.
- A phone isn't told of a new introduction or a move unless a call is cut or the move brings it
  messages. It can ask with `LINES`.
- Each `DIAL` that rings has its own full time. The ring ends within a second after that and never
  early, even if neither phone is reading, the date is changed or coordinators' queries are running.
  An `ANSWER` that races it either connects both phones or gets `ERR no_call`. An answered call has
  no limit, and missed calls aren't kept.
- A phone may stop reading for ever. Once it's far behind, its own requests wait until it reads. If
  it's signed out while it isn't reading, it's disconnected after a second, with no `BYE`.
- A removed phone may get a `CUT` before its `BYE signed_out` if another phone's request cuts the
  call in the moment before the removal is confirmed.
- A line that's unfinished when its connection ends is never carried out.

### Messages
- A `TEXT` or a `MOVE` that gets `ERR down` or no reply may have been saved with no `MAIL` sent. A
  `TEXT` that's sent again is a second message.
- While a phone's own `TEXT` or `CLEAR` waits for the disk, so do the lines that it's due.
- A new home that isn't far behind gets all of a move's `MAIL`s, however many there are.
- An `INBOX` lists what was there when it began.
- `UNREAD` counts a message until it's deleted, even if `INBOX` has listed it. Its oldest is the one
  with the earliest time, to the millisecond, whatever its id.

### Coordinators
- Every coordinator may do everything.
- A coordinator can test a guess at a number. `ADD` and `ENROLL` refuse one that's enrolled, and
  `REKEY` accepts it only for its owner, which shows whose it is.
- A `REKEY` or a `MOVE` is logged just before its reply, so one that's saved and then cut off by a
  crash may have no line. The log also drops lines if whatever reads it falls a megabyte behind.

### The data folder
- When a rest is over, its messages are hidden at once. They are deleted about a second later, or
  when the disk next allows it, and so are kept rests that are over, at up to 10,000 a second. Only
  a clock that's set back before then can revive either.
- What's deleted can stay in the store's files for a day, whether it's a message (still encrypted),
  a kept rest or what was saved about a removed person.
- A removed person's name stays in the messages and kept rests that name them, until those are
  deleted.
- A start with the wrong secret may repack the store's files as it opens them. With a missing or
  short one, the folder isn't opened at all.
- A folder's first start with a secret deletes any `state.before.*` files, which the store leaves
  after a forced rollback, since they may hold plain hashes.
