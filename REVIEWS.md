# Reviews

## 2027-01-08, at 50cc00e
Two bugs, both with a frame that's switched off for part of each day. Below, Ann is in London and Bo in Tokyo, both are quiet from 23:00 to 07:00, and Cy is a relative.

### What I tried
- **The built server:** README's example, odd queries, zones, dates and captions, strangers, the join code and retried requests. Also 40 uploads of one 20 MiB photo at once, a slow upload, one cut short, a removal and a deletion during one, and restarts after a kill.
- **The limits:** a full 10 GiB quota, and 100 people with 5,000 pictures and 4,950 surprises. The slowest check-in, which tapped them all, took 0.4 s.
- **Time passing,** on a scratch copy whose clock I could set: 200 random couples for 16 days each, across clock changes, and then the gaps that README.md and NOTES.md name. None of the 200 had a showing in quiet hours, a dark waking quarter, screens out of step, a lost anniversary or a surprise that stopped coming.

Both bugs were then confirmed on the committed code, in scenarios that start on 2027-11-01. In each, Bo sends 32 plain pictures before any frame is paired, and the frames hold them all, follow their playlists and report every showing.

### Bugs
**1. A frame that's on only in the evenings never shows some pictures, if it's switched off between check-ins.**
- **Input:** Ann has the only frame, and it's on from 18:01 to 23:00. It checks in hourly, from 18:01 to 22:01, with what it has shown since its last check-in. So the last hour's showings are reported the next evening. It never checks in with a dark screen.
- **Right answer:** every picture is shown, after a week or so. Rule 5 says that no picture is neglected for good. README.md says that an evening frame shows every picture, and that the loss is for good only if it checks in while dark. NOTES.md's wording of "silent" does allow what happened, so it disagrees with both.
- **What it did:** in 90 evenings it showed the same 20 pictures, and **never the other 12.** It's the same with a check-in every half hour, or just one at 18:01. With 50 pictures, 11 were never shown, and only 25 were in the last 60 evenings. All are shown if it checks in every quarter of an hour, or once more at 23:01.

**2. A frame that's on for only part of the shared hours never shows some pictures, even if it checks in every quarter of an hour.**
- **Input:** Bo's frame is always on, and checks in every quarter of an hour from 00:01. Ann's is on from 07:01 to 10:00. It checks in every quarter of an hour from 07:01, and a last time at 10:01, so that all its showings are reported before it goes silent.
- **Right answer:** every picture is shown on Ann's frame, for the same reasons. She has 12 showings a day, and both frames hold every picture.
- **What it did:** in 60 mornings her frame showed the same 12 pictures, and **never the other 20.** With 64 pictures, 28 were never shown. All are shown if Bo's frame never checks in.

### For the owner to decide
The ticket, README.md or NOTES.md allows each of these. I saw each happen, and each could hurt someone.

1. **A photo that got 200 as a repeat can vanish with a surprise.** Cy's surprise for Bo is revealed but untapped. Ann sends the same photo to the collection, and gets 200 `{}`. Bo leaves, and now the couple has no copy, though Ann was never told that hers depended on a surprise. It's the same if Cy sends his own hidden surprise's photo to the collection and then leaves, although what a leaver gave to the collection is meant to stay. Should such a photo join the collection when its surprise goes?
2. **Someone else can put my gift on the screen early.** Ann leaves a photo for Bo, for 2030. Cy sends the same file and gets 201, and it's on Bo's frame in the next quarter. The ticket calls that upload a repeat, whoever sent the first. This is NOTES.md's first open question.
3. **A relative who sent a photo first controls a partner's copy.** Cy sends it, and Ann repeats it with a private caption. Cy reads her caption, and can delete the couple's only copy.
4. **A 200 with `{}` drops the caption and anniversary without saying so.** In item 1, Ann's were dropped, and the photo wasn't in her listing. This is NOTES.md's second open question.
5. **A mistyped separator reveals a surprise years early.** `caption=Hi;local_time=2030-02-14` gets 201, and is revealed when Bo next wakes. So is `caption=Hi?local_time=2030-02-14`. NOTES.md allows it, but it's the harm that rule 7 is about.
6. **A frame that dates its showings in the wrong zone hardly shows a surprise.** Bo's frame writes Tokyo time as UTC, and repeats its last 64 reports at each check-in, which README.md calls safe. His surprise got 6 of 192 quarters, against 96 with the right times.
7. **A large album takes the existing pictures off the screen for weeks.** A couple has 10 pictures, and Bo sends 1,000. Once those stopped being fresh, Ann's frame showed none of the 10 for 15 days. With 80 new ones a day, it showed none in the last 25 days of the trial. Does rule 11 mean more than that?
8. **A frame that's stuck with one picture limits the other for good,** and not only when the partners keep the same hours. It's enough that Ann's waking hours lie within Bo's (9 of 10 pictures unseen in 10 days), or that an untapped surprise takes her only unshared quarter (3 of 4 unseen in 20 days).
9. **Other named gaps, which are as described:**
   - A later partner sees what an earlier one gave, even after that one has deleted their account.
   - A couple's first picture got all 32 shared quarters of a day, though both frames then held 50.
   - A frame that checks in a minute before a reveal isn't offered the surprise, so a daily one gets it a day late.
   - A recipient who has moved west can see a surprise early on their new clock, by setting their old zone for a moment.
   - Showings were still called shared 47 hours after the other frame last checked in.
