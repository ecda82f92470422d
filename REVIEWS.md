# Reviews

## 2027-01-09, at f0f9c73
One small bug. I found no wrong verdict, no lost data and no leak.

### What I tried
All of it was on the built server and in Chromium, apart from the lost replies, which were in a scene.
- 1,500 random steps of importing, removing runs, pinning, promising, handing over and withdrawing. The friends' list, a preview's offers and a run's two lists always agreed with a separate model.
- A run's calls and the family's lists as a stranger, a newcomer, a friend and one of the family. Someone demoted with a preview open.
- Two removals racing a promise, 40 times. Killing the server during an import or a removal of 5,000, 14 times: all was saved or none. Replies lost for 10 minutes and for 30 hours.
- About 30 odd files, such as stray quotes, UTF-16, two files joined, line breaks in a name and 16,000 columns. Odd and huge numbers in a run. Runs of 5,000 and 20,000 on the page, each shown in under a second.
- Double clicks on Confirm, Remove, Pin, Promise, Withdraw and letting someone in. Typing during a slow call, going back with a dialog open, two corrections at once, and long text at 390, 800 and 1,280 pixels.

### Bugs
1. **Catalog's Kind filter leaves out specimens of the chosen kind, and so does the download that follows.**
   - Input: list four finds from Blue Lias. Nos. 1 and 2 are "Ammonite", a third has a space after that word, and a fourth has a soft hyphen (U+00AD) in it. On Catalog, open Kind, tick the first "Ammonite", and download.
   - Right answer: one "Ammonite" to tick, and all four rows. NOTES.md says that kinds match whatever their capitals, spaces and invisible characters. Drawer has the four in one tray, and Catalog's own search finds all four.
   - What it did: it offered three boxes that all read "Ammonite". The table and the file had only Nos. 1 and 2. "ammonite" gets a box of its own too.

### For the owner to decide
README.md or NOTES.md allows each of the first six. I tried them, and they could hurt someone.
1. **A wrong file's pinned row can cost the collection its best.** A file lists a 900 mm ammonite as "Pinned", and she removes that run. It stays, so the real best, No. 1, is still on offer, and I could promise it and hand it over for good. She's told that the pinned one stays, but not what it still outdoes. This bears on the open question in NOTES.md.
2. **A wrong file's corrections can't be taken back.** One turned No. 3 from a belemnite into a coral and cleared its story. The receipt says "Was it the wrong file? Remove a run of numbers", and neither that nor the removal says that the corrections stay. Only README.md does, and the old story is gone.
3. **A run's list doesn't say whose promise will go on hold,** though an import's preview does. Removing the only specimen that outdoes a promised spare gives no warning about that promise.
4. **An old download puts old values back,** including a pin that was taken out. The preview shows each one, but nothing says that the file is older than the catalog.
5. **Whoever listed a specimen can rewrite it after it's pinned.** One of the family changed a pinned favorite's kind, measures and story, and the collector isn't told.
6. **A decline can land on a request that she hasn't read,** if the friend withdraws and asks again with a new message meanwhile.
7. **On a phone, a long address is cut short under "Waiting to be let in",** from about 52 characters at 390 pixels. Its end, which says whose it is, is on no other part of that screen, and it's all that she has to go by.
8. **Catalog's search doesn't find "Promised" or "No. 2",** though the table shows those words. The download calls a promised specimen "Spare", with the friend under "Goes to".
9. **Nothing guards the rule that a friend isn't told who got a spare.** Today they aren't told. But in a copy that sent the chosen friend's id with each "Taken" request, `stet prove --thorough` and `stet test` both passed. It could do with a claim.
