# Notes

## Rules that must always hold
1. I never have two live introductions on the same stand-in number.
2. The number that I was given reaches the person I was introduced to, and their calls reach me.
3. No reply, log line or saved file gives away my own number, even after my removal.
4. If I call a number that's resting, I never reach a stranger.
5. My introduction is refused only when no number is free for both of us.
6. When an animal changes homes, my calls about it go to its new home, and never to the old one.
7. An introduction, a move or an ending that was confirmed survives a crash.
8. Someone who has the data folder and the log, but not the secret, can't find or confirm my number.
9. A hang-up that names a number never ends a call on another, and a ring's time limit never ends
   any call but that unanswered one.
10. Neither a wrong secret nor a crash during the first start loses anything that was confirmed.
11. What I write is shown only to the other party of that introduction: never to a home that the
    animal has since moved from, or to anyone who's given the number later. But a move leaves alone
    the messages that a discharge kept, even if that name has been placed again. And coordinators
    have to be trusted: no coordinator's request shows a message's words, but a coordinator can sign
    in with any key that they've handed out.
12. A confirmed message is there exactly once, through moves and crashes, until it's cleared or is
    deleted by an ending, a move, its recipient's removal, the end of its number's rest or that
    number's being taken up again.
13. Someone who has the data folder and the log, but not the secret, can't read a message or confirm
    a guess at its words, beyond their length.
14. Once my removal is confirmed, my phone never again calls, texts, reads or is rung, even after a
    crash.
15. A removal happens wholly or not at all, and ends no introduction between two other people.
16. If I'm removed and enrolled again with my own number, my old numbers reach no stranger until
    their rests are over, even after a crash.
17. Each `REKEY` or `MOVE` that gets `OK` or `ERR down` adds one line to the log, with the
    coordinator's name, the command and the names in it, and never an own number, a key or a token.
18. Nothing that I say or write can pass for a line from the relay.

## Other rules
- A call is lines of text between phones that connect straight to the relay, so that no gateway has
  to be told a real number.
- What's said in a call or a message is passed on unchanged, even if it's somebody's own number.
- An ended introduction's number rests only for its two people, and for 30 days unless the operator
  chooses another length. The same two may take it up again for the same animal.
- An animal that's placed under a discharged one's name counts as the same animal. So an adopter who
  is introduced to the new rex may get the old one's resting number, or be told that it has `moved`.
- An introduction gets the lowest number that's free for both people. Numbers are compared digit by
  digit from the left, whatever their length.
- In a move, those who can keep their number do so first. The rest are then given new ones, in the
  order of their old numbers, even if another choice would have carried more introductions.
- A move stands even if no number is free for an adopter and the new home. That introduction ends,
  and the coordinator is told.
- The old home's number rests after a move, and so does a renumbered adopter's old one. Dialing it
  gives the adopter the new number only until that rest is over.
- A rest's end is fixed when it begins, by the machine's clock. Changing `--rest-days` doesn't move
  it, and a clock that's set forward shortens it.
- A phone isn't told of a new introduction or a move unless a call is cut or the move brings it
  messages. It can ask with `LINES`.
- If two coordinators' changes are saved together, and the second undoes the first, as when one ends
  an introduction and the other makes it again, its call may go on uncut.
- A phone that's signed out isn't sent the lines that were still waiting for it. If it isn't
  reading, it's disconnected after a second, with no `BYE`.
- A call rings until it's answered, either side hangs up or its time is up. Each `DIAL` that rings
  has its own full time, and an answered call has no limit. Missed calls aren't kept.
- A ring ends within a second after its time and never early, even if neither phone is reading, the
  date is changed or coordinators' queries are running. An `ANSWER` that races it either connects
  both phones or gets `ERR no_call`.
- A line that's unfinished when its connection ends is never carried out.
- A phone may stop reading for ever. Once it's far behind, its own requests wait until it reads.
- Every coordinator may do everything, but is never shown a person's number.
- A `REKEY` or a `MOVE` is logged just before its reply, so one that's saved and then cut off by a
  crash may have no line. The log also drops lines if whatever reads it falls a megabyte behind.
- A coordinator can test a guess at a number. `ADD` and `ENROLL` refuse one that's enrolled, and
  `REKEY` accepts it only for its owner, which shows whose it is. A removed person's shows by the
  rests that it brings, until those are over.
- `END`, `REKEY`, `DISCHARGE` and `CLEAR` work on a full disk for as long as the store's reserve
  lasts. `TEXT` and other changes get `ERR down`. But the store lets through a small change that
  removes more rows than it adds, so a `REMOVE`, or an `INTRODUCE` or a `MOVE` that deletes
  messages, may work too. Removing expired messages and rests also draws on the reserve.
- A change can use the reserve only if it adds a few kilobytes at most. So on a full disk, a
  `DISCHARGE` that ends more than a few dozen introductions gets `ERR down`. Each `END` still works.
  The same limit applies to the rests that a `REMOVE` keeps, or that a `REKEY` takes on.
- A message is hidden the moment that its rest is over, and is removed about a second later, or when
  the disk next allows it. Only a clock that's set back before then can revive it.
- A deleted message can stay in the store's files, encrypted, for a day.
- A `TEXT` or a `MOVE` that gets `ERR down` or no reply may have been saved with no `MAIL` sent. A
  `TEXT` that's sent again is a second message.
- While a phone's own `TEXT` or `CLEAR` waits for the disk, so do the lines that it's due.
- A new home that isn't far behind gets all of a move's `MAIL`s, however many there are.
- `UNREAD` counts a message until it's deleted, even if `INBOX` has listed it. Its oldest is the one
  with the earliest time, to the millisecond, whatever its id.
- A resting number's messages are deleted when it's taken up again for their recipient. Other
  people's use of that number leaves them alone.
- A `TEXT` that races a move or an ending is wholly before it or wholly after. But if the two are
  saved together, its reply and its `MAIL` may come on either side of that change's `CUT`, and the
  message may be gone by the time that `MAIL` arrives. An `INBOX` lists what was there when it
  began.
- A start with the wrong secret changes nothing that's saved, though the store may repack its files
  as it opens them. With a missing or short one, the folder isn't opened at all.
- A folder's first start with a secret deletes any `state.before.*` files, which the store leaves
  after a forced rollback, since they may hold plain hashes.
- Whoever is enrolled under a removed person's name is a stranger, even with the same own number. So
  they can't take up a number that's resting for someone who knew the earlier one (rule 4).
- A removed person's rests stay with their own number even after someone has taken them on, so each
  person who is given it in time gets them. A `REKEY` to another number leaves a person the rests
  that they've taken on, and leaves none with the number that they give up.
- Someone who is given a removed person's own number keeps their own rest on a stand-in, even if the
  removed person's would end later.
- If two removed owners of one number leave rests on the same stand-in, the one that ends later
  counts. If they were for different people or animals, nobody can take it up before then.
- A rest that's kept for an own number is deleted about a second after it's over, or when the disk
  next allows it, at up to 10,000 a second. It can stay in the store's files for a day more.
- A removed phone that's in a call gets `BYE signed_out` with no `CUT` before it, unless another
  phone's request cuts the call in the moment before the removal is confirmed.
- A removed person's name stays in other people's saved lines until those numbers are used again,
  and in the messages and kept rests that name them until those are deleted. Apart from their own
  rests, all else that was saved about them can stay in the store's files for a day.
- A number that someone has given up by a `REKEY` or a `REMOVE` may be enrolled again, or added to
  the pool.
