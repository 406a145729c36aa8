# Notes

## Rules that must always hold
1. When my frame is told that a showing is shared, both frames hold that picture, and it starts at the same instant on each.
2. Nothing is scheduled on my frame during my quiet hours.
3. I can't see a surprise before its reveal time on my clock, or tell that there is one, even from hearts, `last_shown` or fresh showings.
4. A surprise stays in my rotation until I tap it, unless it's deleted. Then it joins our collection.
5. No picture is neglected for good, and an anniversary comes up on my own local date, if the day has a turn for it. That holds though my frame reports late, or fails to report some pictures. However many pictures are fresh, our frames stay in step, surprises and anniversaries keep their turns, and the older pictures keep coming round.
6. Nobody outside our couple sees or changes our pictures, apart from a relative and what they sent. Clearing up after a partner who has left takes only their hearts and the surprises for them.
7. A mistyped or blank field never shows my surprise earlier than I meant.
8. When there's a join code, nobody gets an account without it.
9. A picture has my heart only if my own frame tapped it when it could see it, and reporting a tap again changes nothing.
10. Sending the same file to the collection twice adds one picture at most, even if both arrive at once. The repeat changes nothing but a missing caption or anniversary, and a missing or damaged file.
11. When my upload is first answered with 200 or 201, the couple has a good copy of that photo.
12. Deleting always works, however full the server's memory is, apart from the two limits of a small server under "Running a server" in README.md.

## Other rules
### Playlists
- The picture changes every quarter of an hour. A quarter that's partly in quiet hours stays dark.
- Unless a fresh picture is due or an overlooked one has the lot, the one that has gone longest without a showing comes next. In shared hours, that's on either frame. A past showing counts if the frame reports it. One that's dated up to a day ahead counts as now, each time that it's reported, and a later one is ignored.
- A showing is *missed* if it's in the playlist that the frame was last given, it ends after that check-in and no later than this one, and no report of that picture so far counts at or after its start. A picture's first miss since its latest reported showing, or ever, costs it nothing. Each further one counts as a showing on that frame, at its start. A miss never stands for a tap.
- Which miss is free goes by when the showings were, and not by when they're reported. So repeating an old report earns no new free miss, and a late report frees the first miss after it, even one that had been counted.
- A picture is *overlooked* on a frame from a day after its misses began to count, until it's reported. Each quarter has a *lot*, which goes round the frame's pictures, from a different start each day. If the picture with the lot is ordinary and overlooked (in shared hours, on either frame), it takes the place of the one that has waited longest, unless that has never been shown.
- A showing that the frame reports in the minute before its start is taken to be on the screen already, so that check-in doesn't replace it.
- Waiting surprises get every other quarter between them, and so do the day's anniversaries. Even a free miss uses up their quarter, though it costs the picture no place among them. A surprise's own anniversary doesn't count until it's tapped.
- While a surprise is waiting, anniversaries give up one quarter in every two hours, outside shared hours, so that the other pictures still come round.
- If a day has more anniversaries than turns, those that have gone longest without a showing come first, and the rest miss that day.
- An anniversary is a shared showing where it's that date for both partners and the quarter is still to be chosen. Otherwise, in shared hours, it gets the last five minutes as a surprise does. One that hasn't come up yet that day gets the next five that are free, even if the other anniversaries have had their share.
- A miss doesn't cost an anniversary its day. In shared hours, one that has only been missed that day gets the next five minutes that are free, once it has waited half an hour for each of the day's anniversaries.
- An anniversary begins with the year of its date. February 29 falls on the 28th in other years. On other days, the picture is an ordinary one.

### Shared hours
- A surprise doesn't put the frames out of step. The shared showing starts on both, and the recipient's frame gives its last five minutes to the surprise.
- A shared showing that a frame has collected is kept, unless it has become impossible. So a new picture takes up to a day to get a shared showing, and a couple's first picture can fill the shared hours for a day. In the other hours, one that isn't fresh takes its turn at once with any others that have never been shown.
- If the partners keep the same hours, a picture that only one frame holds waits until the other has it, except on its anniversary or while it's fresh. So a frame that holds only a few pictures limits the other to those.
- What's shared goes by the playlist that the other frame was last sent, even if that reply was lost. The screens then differ only if the lost reply had to change a shared choice, and only until that frame next checks in.
- A showing that the other frame hasn't collected yet is called shared until it begins, for up to a day after that frame's playlist ran out.
- Frames that have no picture in common each show their own. So does a frame once the other's playlist has been over for a day.

### Surprises
- A frame can't fetch a surprise ahead of its reveal time, so one that checks in only once a day gets it up to a day late.
- If its recipient travels, a surprise waits for the later of two instants: the one that the sender chose, and that time in the recipient's new zone. One who has moved west can still see it before that time on their new clock by setting their old zone again, but never before the sender's instant.
- A reveal time that has passed is refused, and so is one from a relative who doesn't say which of two partners it's for.
- A `local_time` after the year 9998 gets 400 `reveal_too_far`, though a surprise that's already stored keeps its time. A year of over four digits can't be read, and gets `bad_request`.
- A reveal time that the clocks skip comes as late as it would have without the jump. One that they repeat comes the first time. A date alone means its midnight.
- Only `&` separates an upload's fields. So in `caption=Hi;local_time=…`, the time is part of the caption.

### Repeats
- If the oldest matches were sent at the same time, an upload repeats the one that's listed first.
- A repeat changes the `etag` of each file that it replaces, but each picture still counts toward its first sender's 10 GiB.
- It supplies even a caption or an anniversary that was removed on purpose. A caption of only spaces counts as none.

### Hearts and listings
- A frame needn't still hold a picture to give it a heart.
- A partner's hearts don't return if they leave and rejoin.
- The sender of a waiting surprise sees when it was shown.
- `last_shown` dates a showing as it counts for rotation, and doesn't list misses. Whether a showing is too early to be listed goes by whole minutes. It counts for rotation either way.

### Fresh pictures
- A frame from before there were hearts counts as paired long ago.
- A picture's 72 hours, and whether it's on its anniversary, are judged at each showing's start, and for `download`, at the check-in.
- A showing's reason changes as soon as its picture becomes fresh, even if it's on the screen, but it began too early to keep the picture from being due.
- A fresh picture that the frame holds is *due* if no showing of it has begun there since it last became fresh, or if the latest began at least two hours before. The first kind goes first, most recently fresh first, and then the one that has waited longest. In a tie, as between hearts from one check-in, the one that was sent first wins. Showings count as they do for rotation.
- Outside shared hours, each quarter that surprises and anniversaries leave goes to the first due picture. But if a fresh picture has been shown there later than every *ordinary* one (neither fresh, surprise nor today's anniversary), it goes to the ordinary one that has waited longest. Only pictures that the frame holds are compared.
- A picture that the other frame lacks keeps the only unshared quarter. That is, the ordinary picture that has waited longest goes before a due one if the other frame lacks it, the frames have other pictures to share, and it's the only quarter that's left in that stretch outside shared hours. Otherwise it might never come round.
- In shared hours, the first due picture other than that quarter's shared one gets the last five minutes, unless a surprise or an anniversary does.
- Only showings still to begin are given to due pictures. One that's on the screen stays, but a surprise or an anniversary may interrupt it.
- After surprises and fresh pictures, `download` lists the rest oldest first.

### People
- A login lasts 30 days. A frame's key doesn't expire.
- Quiet hours are one stretch a day, in whole minutes, and can't be empty.
- A relative sees the couple's people and their hours.
- Only partners invite, and neither can remove the other. An invitation ends when its sender leaves.
- When someone leaves or deletes their account, what they gave to the collection stays. Their frame's key and the invitations that they sent end at once. Surprises for them are deleted, and so are theirs that aren't revealed yet.
- A partner's hearts and the surprises for them have gone by the reply to leaving, and shortly after the reply to deleting an account. Until then, their accepting a new invitation gets 503.
- When the last partner leaves, the couple and all its pictures are deleted.
