# Reviews

## 2027-01-07, at ffa17fa (after `REMOVE`)
**No bug found.**

### What I tried
- About 1,200 random histories of 500 steps on the built relay, against a model written for this
  review. They had removals, reused names and numbers, moves, calls, messages and kills, and about
  half began on the relay from before `REMOVE`. Every reply, notice and listing agreed.
- Twelve coordinators at once, making 9,000 removals while the phones texted and dialed, through 30
  kills. No removed key signed in again, and no removal was half done.
- A repeated `REMOVE`, one from a stranger or a phone, one cut short by a closed connection, and one
  while its phone had sent half a line. Names, ids, words and lines at their limits, and odd text.
- A data folder that was cut short, altered, replaced while in use, reached through a link, opened
  twice or given back to the earlier relay. Gap 6 is the only loss that I saw.
- In a simulation, a removal on a very slow disk, and 25 hours after one, with and without hourly
  restarts. By then, the name of a removed person who had no introductions was in no file.
- test/largest.py, slow/full_folder.py and 14,885 phones at once. With that many, a coordinator's
  change takes 4 ms, and not 0.2 ms.

### Gaps for the owner to decide
I saw each of these. The worst is first. Those that earlier tickets settled are left out.
1. **A coordinator can read anyone's messages by rekeying them.** Bo texted fay. The desk sent
   `REKEY fay +19998887777`, signed in with that number and the new key, and `INBOX` showed bo's
   words. It needn't know fay's number, and she sees only `BYE signed_out`. The ticket has messages
   outlast a `REKEY`, but rule 11 in NOTES.md says that they're never shown to a coordinator. Should
   that rule name this exception, or should a `REKEY` to another number delete them?
2. **Someone who is removed and enrolled again can reach a stranger on their old number.** After
   `REMOVE ann`, `ENROLL ann +15559001`, `PLACE kit cy` and `INTRODUCE ann kit`, her
   `DIAL +15550100` rang cy. A moment earlier that was her number for fay, and it still rests for
   fay. Case 6 asks for this of a new ann, but it's also what happens when a mistaken removal is
   put right. Should the rests stay with the own number?
3. **A removed person's name can stay in the data folder for ever.** 400 days after `REMOVE ann`,
   fay's and gus's saved lines still had her name and the animals that she had asked about, though
   `LINES` no longer showed it. They stay until those numbers are used again. Is that enough for
   someone who asked to be taken off the books?
4. **`ERR has_animals` doesn't say which animal, and no request lists them.** After `PLACE kit zed`,
   `REMOVE zed` is refused and `LINES zed` gives `OK 0`. A coordinator who doesn't know the name
   `kit` has no way to look it up, and so can't remove zed.
5. **Words with a tab or an invisible direction mark get `ERR bad`.** `TEXT` refused Hebrew with
   U+200F in it, and a name between U+2068 and U+2069. The writer can't see what's wrong, and
   README.md doesn't say which words are refused. Emoji and Persian with U+200C are accepted.
6. **A folder that's cut short after a crash can undo the last removal.** I confirmed `REMOVE ann`,
   killed the relay, and cut 200 bytes off the data in state.0, as a bad copy might. It started,
   logged an incomplete line, and ann's key signed in. The store takes that for a torn write. After
   a clean stop, or with half the file gone, it refused to start.

## 2027-01-07, at 9104d57 (where the review above didn't look)
**No bug found.** Gap 9 comes closest, since it breaks a rule in NOTES.md, but only at a size that I
doubt any rescue reaches.

### What I tried
- A full disk, a quota and failing syncs, injected into the built relay's system calls, and then a
  kill. Each change got `ERR down`, calls and inboxes went on, and it recovered. In a simulation, a
  restart on a full disk, and 3,000 `REKEY`s after it. I didn't fill a real disk.
- 100,000 messages expiring at once, under memory limits from 180 to 400 MB. The relay stayed up. A
  copy whose rests last seconds prepared that folder, and the committed relay ran on it.
- A larger move than test/largest.py's, which renumbered all 1,000 adopters onto resting numbers and
  touched 80,000 messages. It took 1.2 s.
- Folders of 100,000 people and animals, from before the secret and from before `REMOVE`, with 48
  kills during their first starts. A wrong secret on an earlier folder, which that relay then read.
- 21 minutes on real sockets, with one phone silent and one not reading. Both stayed signed in, and
  every accepted line arrived. Floods of requests beside a ring, strangers in every free slot, and
  25 shutdowns while 40 phones texted.
- Names that begin with one another, stand-ins of mixed lengths, CR LF, half-closed connections,
  words that look like replies, and odd tokens and secrets.

### More gaps for the owner to decide
I saw each of these. The worst is first, and gaps 1 to 6 are still open.

7. **A coordinator can read a home's messages by a `MOVE`, with nobody signed out.** Ann texted fay
   her own number. The desk sent `ENROLL spy +19998887777` and `MOVE rex spy`, signed in as spy and
   read it, and then sent `MOVE rex fay` and `REMOVE spy`. Fay got one more `MAIL` and a new id, ann
   got nothing, and neither `LINES`, `USAGE` nor the log showed it. So mending gap 1 alone won't
   make rule 11 true. Should the rule say that coordinators are trusted, or their changes be logged?
8. **A folder from before `REMOVE` doesn't open on a full disk.** The relay exits with 1, and says
   to make room or start the previous build, which does start. Nothing is lost. README.md says that
   such a folder "opens as it is", and doesn't say that its first start needs room.
9. **On a very large relay, `USAGE` makes a ring end late.** With 100,000 people and 3 million
   introductions, one `USAGE` held up a 2 s ring until 3.03 s, and NOTES.md allows a second. With
   64-letter names, 1.8 million were enough, and ten `USAGE`s sent together made it 2.3 s late. With
   500,000 and short names, it was 0.13 s late. README.md gives no limit on introductions.
10. **The largest move needs a higher memory limit than README.md suggests.** It gives 150 MB and
    200 MB more. With 100,000 messages and `STET_MEMORY` at 400M or 450M, moving an animal with
    1,000 full inboxes each way reset the coordinator's connection, with no `ERR down`. It worked at
    512M.
11. **Two slips disconnect a phone and end its call, and README.md gives neither.** `SAY café` or a
    `TEXT` in Latin-1 gets `ERR unknown` and is closed, where other bad words get `ERR bad`. A line
    that's unfinished after 30 s is closed with no `BYE`, which could catch someone whose terminal
    sends each key as it's typed.
