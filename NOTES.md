# Notes

## Open questions about the spec
1. **What if somebody says their own number in a call?** The relay passes on what's said unchanged,
   as a telephone does. It can't tell a person's number from a vet's or a microchip's.
2. **What is a call?** The spec names no telephone network. Phones connect straight to the relay
   and exchange lines of text, so that no gateway has to be told a real number.
3. **For whom does an ended introduction's number rest?** Only for its two people. Everyone else
   may go on using the number, since they can't be confused by it.
4. **How long is the rest?** 30 days, unless the operator chooses another length.
5. **May a resting number go back to the introduction that left it?** Yes, if it's the same two
   people and the same animal, as when an animal returns from a weekend in another home.
6. **What if an animal moves, and no number is free for an adopter and the new home?** The move
   stands, since the animal has really gone. That introduction ends, and the coordinator is told.
7. **Should a move look for the renumbering that carries the most introductions?** For now it
   doesn't. With four numbers, say that the new home holds the first two, ann the first, and bo the
   second and the fourth. Ann gets the third and bo's introduction ends, though the fourth for ann
   and the third for bo would carry both.
8. **Must people's numbers be safe from someone who has the data folder, or a backup?** For now they
   aren't. Each is saved as a plain hash, so trying every likely number finds them all. A keyed hash
   would stop that, but needs a secret that's kept elsewhere, and a `REKEY` of everyone.
9. **May a coordinator test a guess at someone's number?** For now, yes. `ADD` and `ENROLL` refuse a
   number that's enrolled, and `REKEY` accepts it only for its owner, which shows whose it is.
   Hiding that would mean letting two people have one number, and a stand-in be someone's own.
10. **Is an animal that's placed under a discharged one's name the same animal?** For now, yes. So
    an adopter who is introduced to the new rex may get the old one's resting number, or be told
    that it has `moved`. The alternative is to refuse the name until those rests are over.
11. **Should a ring time out?** For now it doesn't, so one adopter can keep an unattended phone busy
    for all the others, until a coordinator ends that introduction.
12. **Should `HANGUP` name its number, as `ANSWER` does?** For now it doesn't, so one that's sent
    just as the other side hangs up can decline the next caller.
13. **Should `END` and `REKEY` work on a full disk?** For now they get `ERR down`, so a lost phone
    goes on working until there's room. The store has a reserve that they could be let use.
14. **Should a person be removable?** For now nobody is, so the hash of their number is kept for
    ever, and the 100,000 places are never freed.

## Rules that must always hold
1. I never have two live introductions on the same stand-in number.
2. The number that I was given reaches the person I was introduced to, and their calls reach me.
3. The relay never tells anyone my own number.
4. If I call a number that's resting, I never reach a stranger.
5. My introduction is refused only when no number is free for both of us.
6. When an animal changes homes, my calls about it go to its new home, and never to the old one.
7. An introduction, a move or an ending that was confirmed survives a crash.

## Other rules
- An introduction gets the lowest number that's free for both people. Numbers are compared digit by
  digit from the left, whatever their length.
- In a move, those who can keep their number do so first. The rest are then given new ones, in the
  order of their old numbers.
- The old home's number rests after a move, and so does a renumbered adopter's old one. Dialing it
  gives the adopter the new number only until that rest is over.
- A rest's end is fixed when it begins, by the machine's clock. Changing `--rest-days` doesn't move
  it, and a clock that's set forward shortens it.
- A phone isn't told of a new introduction or a move unless a call is cut. It can ask with `LINES`.
- If two coordinators' changes are saved together, and the second undoes the first, as when one ends
  an introduction and the other makes it again, its call may go on uncut.
- A phone that's signed out isn't sent the lines that were still waiting for it. If it isn't
  reading, it's disconnected after a second, with no `BYE`.
- A call rings until it's answered or either side hangs up. Missed calls aren't kept.
- A coordinator who is silent for ten minutes is disconnected. A phone may be silent for ever.
- A phone may stop reading for ever too. Once it's far behind, its own requests wait until it reads.
- Every coordinator may do everything, but is never shown a person's number.
- A number that someone has given up by a `REKEY` may be enrolled again, or added to the pool.
