# Reviews

## 2027-01-08, at 50cc00e
Two bugs, both with a frame that's switched off for part of each day. Below, Ann is in London and Bo in Tokyo, both are quiet from 23:00 to 07:00, and Cy is a relative.

### What I tried
- **The built server:** README's example, odd queries, zones, dates and captions, strangers, the join code and retried requests. Also 40 uploads of one 20 MiB photo at once, a slow upload, one cut short, a removal and a deletion during one, and restarts after a kill.
- **The limits:** a full 10 GiB quota, and 100 people with 5,000 pictures and 4,950 surprises. The slowest check-in, which tapped them all, took 0.4 s.
- **Time passing,** on a scratch copy whose clock I could set: 200 random couples for 16 days each, across clock changes, and then the gaps that README.md and NOTES.md name. None of the 200 had a showing in quiet hours, a dark waking quarter, screens out of step, a lost anniversary or a surprise that stopped coming.

Both bugs were then confirmed on the committed code, in scenarios that start on 2027-11-01. In each, Bo sends 32 plain pictures before any frame is paired, and the frames hold them all, follow their playlists and report every showing.

### Bugs
**1. A frame that's on only in the evenings never shows some pictures, if it's switched off between check-ins.**
- **Input:** Ann has the only frame, and it's on from 18:01 to 23:00. It checks in hourly, from 18:01 to 22:01, with what it has shown since its last check-in. So the last hour's showings are reported the next evening. It never checks in with a dark screen.
- **Right answer:** every picture is shown, after a week or so. Rule 5 says that no picture is neglected for good. README.md says that an evening frame shows every picture, and that the loss is for good only if it checks in while dark. NOTES.md's wording of "silent" does allow what happened, so it disagrees with both.
- **What it did:** in 90 evenings it showed the same 20 pictures, and **never the other 12.** It's the same with a check-in every half hour, or just one at 18:01. With 50 pictures, 11 were never shown, and only 25 were in the last 60 evenings. All are shown if it checks in every quarter of an hour, or once more at 23:01.

**2. A frame that's on for only part of the shared hours never shows some pictures, even if it checks in every quarter of an hour.**
- **Input:** Bo's frame is always on, and checks in every quarter of an hour from 00:01. Ann's is on from 07:01 to 10:00. It checks in every quarter of an hour from 07:01, and a last time at 10:01, so that all its showings are reported before it goes silent.
- **Right answer:** every picture is shown on Ann's frame, for the same reasons. She has 12 showings a day, and both frames hold every picture.
- **What it did:** in 60 mornings her frame showed the same 12 pictures, and **never the other 20.** With 64 pictures, 28 were never shown. All are shown if Bo's frame never checks in.

### For the owner to decide
The ticket, README.md or NOTES.md allows each of these. I saw each happen, and each could hurt someone.

1. **A photo that got 200 as a repeat can vanish with a surprise.** Cy's surprise for Bo is revealed but untapped. Ann sends the same photo to the collection, and gets 200 `{}`. Bo leaves, and now the couple has no copy, though Ann was never told that hers depended on a surprise. It's the same if Cy sends his own hidden surprise's photo to the collection and then leaves, although what a leaver gave to the collection is meant to stay. Should such a photo join the collection when its surprise goes?
2. **Someone else can put my gift on the screen early.** Ann leaves a photo for Bo, for 2030. Cy sends the same file and gets 201, and it's on Bo's frame in the next quarter. The ticket calls that upload a repeat, whoever sent the first. This is NOTES.md's first open question.
3. **A relative who sent a photo first controls a partner's copy.** Cy sends it, and Ann repeats it with a private caption. Cy reads her caption, and can delete the couple's only copy.
4. **A 200 with `{}` drops the caption and anniversary without saying so.** In item 1, Ann's were dropped, and the photo wasn't in her listing. This is NOTES.md's second open question.
5. **A mistyped separator reveals a surprise years early.** `caption=Hi;local_time=2030-02-14` gets 201, and is revealed when Bo next wakes. So is `caption=Hi?local_time=2030-02-14`. NOTES.md allows it, but it's the harm that rule 7 is about.
6. **A frame that dates its showings in the wrong zone hardly shows a surprise.** Bo's frame writes Tokyo time as UTC, and repeats its last 64 reports at each check-in, which README.md calls safe. His surprise got 6 of 192 quarters, against 96 with the right times.
7. **A large album takes the existing pictures off the screen for weeks.** A couple has 10 pictures, and Bo sends 1,000. Once those stopped being fresh, Ann's frame showed none of the 10 for 15 days. With 80 new ones a day, it showed none in the last 25 days of the trial. Does rule 11 mean more than that?
8. **A frame that's stuck with one picture limits the other for good,** and not only when the partners keep the same hours. It's enough that Ann's waking hours lie within Bo's (9 of 10 pictures unseen in 10 days), or that an untapped surprise takes her only unshared quarter (3 of 4 unseen in 20 days).
9. **Other named gaps, which are as described:**
   - A later partner sees what an earlier one gave, even after that one has deleted their account.
   - A couple's first picture got all 32 shared quarters of a day, though both frames then held 50.
   - A frame that checks in a minute before a reveal isn't offered the surprise, so a daily one gets it a day late.
   - A recipient who has moved west can see a surprise early on their new clock, by setting their old zone for a moment.
   - Showings were still called shared 47 hours after the other frame last checked in.

## 2027-01-08, a second review, at 98196fc
Four more bugs. The two above are still open, and I didn't try them again. The people and their hours are as above, unless I say otherwise.

### What I tried
- **Stored data:** picture files and the journal cut short, changed or missing, folders reached through links, two servers on one folder, and data written at d3503b6, 1cb876a and 53fda52. Also a kill while an ended couple's 5,000 pictures were being deleted, and a server whose memory is full.
- **The built server:** odd edits, names, ids and report dates, a frame's key on people's routes, and HEAD, range and conditional requests for a hidden surprise. Also a 20 MiB download that took two minutes, a deletion during one, 64 downloads at once, and a 1.2 GB album sent three times.
- **Rotation on frames that are on whenever their owner is awake,** on a scratch copy whose clock I could set. I ran 200 random couples for 40 days, with short waking hours, files that won't display and check-ins up to two days apart, and their pictures came round evenly. Another 150 ran for 21 days, half of them with daily anniversaries, and led to bug 4 and item 1 below.

Bugs 1 and 3 were seen on the built server, and bugs 2 and 4 in scenarios on the committed code.

### Bugs
**1. Sending a photo again after the server has lost its file gets 200, and the good copy is thrown away.**
- **Input:** Ann sends 30 photos. With the server stopped, remove data/blobs, as a partial restore would. Start it, and have her send the same 30 again. It's the same for one file in data/blobs that's cut short, changed or removed.
- **Right answer:** she can fetch the photos afterward, or her uploads fail. A repeat is of bytes that the couple already has, and it no longer has these. Sending the album again is what anyone would try, and the 200 tells her that it's safe to clear her phone.
- **What it did:** all 30 got 200 with their pictures, and **no file was kept.** All 30 downloads still got 503. Deleting a picture before sending it gets 201, but loses its hearts and details. At 53fda52, before repeats, the same uploads could all be fetched.

**2. A surprise or an anniversary takes every quarter on a frame whose reports come one check-in late.**
- **Input:** Ann has the only frame. It holds 10 plain pictures and an untapped surprise. It checks in a second after each quarter begins, and then shows what the reply has for that quarter. It reports each showing once it has left the screen, so the one from 09:00 is reported at 09:30, with its right time.
- **Right answer:** the surprise gets about every other quarter, and the 10 keep coming round (rules 5 and 8). NOTES.md allows for late reports. Its rule that a late report frees a miss does allow what happened, so that line disagrees with those rules.
- **What it did:** the surprise got **all 896 quarters of 14 days,** and none of the 10 was shown. An anniversary in its place got all 64 of its day. The surprise also gets all 896 if the frame reports promptly, but dates each showing a second early. With prompt and exact reports it gets 448, and all 10 are shown.

**3. A server whose memory is full can fail to delete a deleted account's pictures, and so stays full.**
- **Input:** start it with `STET_MEMORY=67108864`. Ann's couple has 20 pictures and a frame. Six other members, who each have a partner, also start couples of their own. They send tiny, different pictures to those at the same time, up to 5,000 in each, until they get 507. After 15 seconds, each sends `DELETE /me`, and gets 204.
- **Right answer:** they leave their couples, and their pictures go, as NOTES.md says they do when the last partner leaves. The server then has room again. README.md warns that it can be filled, but nobody can reach these pictures any more to delete them.
- **What it did:** five minutes later **all 34,766 files were still there, and Ann's frame still got 507.** The log said that a job was stuck, and `/healthz` gave 200. After a restart her frame could check in, but the files stayed, and her upload got 507. With 512 MiB and the longest captions, all 170,760 files stayed, and the six deleted accounts were still listed as partners, even after a restart.
- **How often:** in four of seven runs, with 64 to 512 MiB. A restart cured one of the four. In another run, straight after the server filled, removing a relative and leaving a couple both got 507.

**4. A frame with short waking hours can show nothing but a surprise and anniversaries.**
- **Input:** Bo has the only frame, and is quiet from 09:00 to 07:30, as README.md advises for one that's on only at breakfast. It holds 10 plain pictures, a picture with an anniversary for each day, and a surprise that he doesn't tap. It checks in daily, and reports every showing.
- **Right answer:** the 10 come round (rule 5). README.md says that every picture does, "among daily anniversaries and an untapped surprise".
- **What it did:** once the surprise arrived, **none of the 10 was shown in 59 mornings.** All 10 are shown if his hours are half an hour earlier.

### For the owner to decide
1. **A few new photos a day are enough to stop the older ones.** Item 7 above took 80 a day. On a frame that's awake from 18:00 to 22:00, with an anniversary each day, 7 are enough. It showed none of its 10 older pictures in the last 87 days of 90.
2. **A frame whose clock is two seconds fast can lose its surprise altogether.** It changes the picture on its own quarter, and at once checks in and reports that. Each reply then took the surprise off the screen, so it kept 0 of 192 quarters, against 96 with a true clock. README.md warns of reports that are dated ahead, but a reader wouldn't expect seconds to matter.
3. **A slip of the server's clock outlasts its correction.** On the scratch copy, the clock was 30 days ahead for an hour, and the frame set its own by it. In the 20 days after it was put right, the surprise that was shown in that hour never came up.
4. **A partner who leaves can keep a way in.** Bo invites a second account of his as a relative, and then leaves. Until Ann removes it, it sees her new time zone and hours, and its pictures go on her frame as `new`. Should README.md tell her to go through the relatives?
