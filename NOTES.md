# Notes

## Open questions about the spec
- **May a frame fetch a surprise ahead of its reveal time?** The spec says it's invisible "even in listings", and a download list is one, so it may not. A frame that checks in only once a day therefore gets a surprise up to a day late.
- **Which wins while both partners are awake: staying in step, or a surprise?** The spec asks for both. The shared showing still starts on both frames, and the recipient's frame gives its last five minutes to the surprise.
- **Whose "local" is a reveal time if the recipient travels?** It waits for the later of two instants: the one that the sender chose, and that time in the recipient's new zone. So changing zones is no way to peek.

## Rules that must always hold
1. When my frame says a showing is shared, both frames hold that picture, and it starts at the same instant on each.
2. Nothing is scheduled on my frame during my quiet hours.
3. I can't see a surprise, or tell that there is one, before its reveal time on my clock.
4. A surprise stays in my rotation until I tap it. Then it joins our collection.
5. An anniversary comes up on my own local date, and no picture is neglected for good.
6. Nobody outside our couple sees or changes our pictures, apart from a relative and what they sent.
