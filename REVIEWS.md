# Reviews

## 2027-01-09, at f0f9c73
One small bug. I found no wrong verdict, no lost data and no leak.

### What I tried
All of it was on the built server and in Chromium, apart from the lost replies, which were in a scene.
- 1,500 random steps of importing, removing runs, pinning, promising, handing over and withdrawing. The friends' list, a preview's offers and a run's two lists always agreed with a separate model.
- A run's calls and the family's lists as a stranger, a newcomer, a friend and one of the family. Someone demoted with a preview open.
- Two removals racing a promise, 40 times. Killing the server during an import or a removal of 5,000, 14 times: all was saved or none. Replies lost for 10 minutes and for 30 hours.
- About 30 odd files, such as stray quotes, UTF-16, two files joined, line breaks in a name and 16,000 columns. Odd and huge numbers in a run. Runs of 5,000 and 20,000 on the page, each shown in under a second.
- Double clicks on Confirm, Remove, Pin, Promise, Withdraw and letting someone in. Typing during a slow call, going back with a dialog open, two corrections at once, and long text at 390, 800 and 1,280 pixels.

### Bugs
1. **Catalog's Kind filter leaves out specimens of the chosen kind, and so does the download that follows.**
   - Input: list four finds from Blue Lias. Nos. 1 and 2 are "Ammonite", a third has a space after that word, and a fourth has a soft hyphen (U+00AD) in it. On Catalog, open Kind, tick the first "Ammonite", and download.
   - Right answer: one "Ammonite" to tick, and all four rows. NOTES.md says that kinds match whatever their capitals, spaces and invisible characters. Drawer has the four in one tray, and Catalog's own search finds all four.
   - What it did: it offered three boxes that all read "Ammonite". The table and the file had only Nos. 1 and 2. "ammonite" gets a box of its own too.

### For the owner to decide
README.md or NOTES.md allows each of the first six. I tried them, and they could hurt someone.
1. **A wrong file's pinned row can cost the collection its best.** A file lists a 900 mm ammonite as "Pinned", and she removes that run. It stays, so the real best, No. 1, is still on offer, and I could promise it and hand it over for good. She's told that the pinned one stays, but not what it still outdoes. This bears on the open question in NOTES.md.
2. **A wrong file's corrections can't be taken back.** One turned No. 3 from a belemnite into a coral and cleared its story. The receipt says "Was it the wrong file? Remove a run of numbers", and neither that nor the removal says that the corrections stay. Only README.md does, and the old story is gone.
3. **A run's list doesn't say whose promise will go on hold,** though an import's preview does. Removing the only specimen that outdoes a promised spare gives no warning about that promise.
4. **An old download puts old values back,** including a pin that was taken out. The preview shows each one, but nothing says that the file is older than the catalog.
5. **Whoever listed a specimen can rewrite it after it's pinned.** One of the family changed a pinned favorite's kind, measures and story, and the collector isn't told.
6. **A decline can land on a request that she hasn't read,** if the friend withdraws and asks again with a new message meanwhile.
7. **On a phone, a long address is cut short under "Waiting to be let in",** from about 52 characters at 390 pixels. Its end, which says whose it is, is on no other part of that screen, and it's all that she has to go by.
8. **Catalog's search doesn't find "Promised" or "No. 2",** though the table shows those words. The download calls a promised specimen "Spare", with the friend under "Goes to".
9. **Nothing guards the rule that a friend isn't told who got a spare.** Today they aren't told. But in a copy that sent the chosen friend's id with each "Taken" request, `stet prove --thorough` and `stet test` both passed. It could do with a claim.

## 2027-01-09, at 4d98f0a
Three small bugs, all in what the page shows or accepts. I found no wrong verdict, no lost data and no leak. The bug above is still there, and the Rock bed filter has it too.

### What I tried
I looked where the review above didn't, on the built server and in Chromium.
- Accounts: joining with an address that's invited or taken, inviting a member, a used or withdrawn link, and a change of role with a screen open. Two collectors demoting each other at once, 60 times. Someone else signing in on the same browser, with notes half typed, and going back.
- The forms for listing and correcting: odd sizes, the suggestions, what carries over to the next find, the forecast while offline, a reload during a save, and a specimen removed meanwhile.
- A hand-over, a withdrawal or a request whose spare or friend changes while its dialog is open. A row that moves under the pointer, a double click on Take back, and undoing a pin.
- Downloading 1,333 finds of random awkward text, in English, German and Arabic browsers, and bringing each file back. None changed anything. Catalog's filters on names with punctuation, and screens of 320 to 900 pixels.
- Starting on data saved by ba19576, and on a log that's cut short, damaged or missing. A second server on one folder, other values of ADMIN_EMAIL, and an invitation sent while mail is down.

### Bugs
1. **A friend's name can turn their address and the catalog number backwards, even when the collector confirms a hand-over.**
   - Input: the friend eve@example.com takes the name "Eve", followed by the invisible U+202E (right-to-left override). She asks for No. 12 and is promised it. The collector presses Hand over.
   - Right answer: "Has Eve (eve@example.com) got No. 12?", or else the name is refused. NOTES.md says that anyone may take any name, so the collector sees the address throughout Requests, including its confirmations. This one can't be undone.
   - What it did: it drew "Has Eve?21 .oN tog (moc.elpmaxe@eve)". Given away has the address backwards too. With U+2069 before the U+202E, so does the asker's row beside Promise, and I saw the same in Decline's confirmation. It only shows in a screenshot, since the page's text is in the right order.
2. **A find can be listed with no kind or no bed.**
   - Input: on List a find, paste just a left-to-right mark (U+200E) as the kind, with Chalk, 30 mm, 3, 3. Then list one of 20 mm. A spreadsheet's cell may have the same, and the server also takes a lone soft hyphen.
   - Right answer: it's refused, as an empty kind is. NOTES.md says that invisible characters in a kind or a bed are ignored.
   - What it did: it listed both in a tray with no kind, and offered friends the smaller on a card with a blank heading.
3. **The form's forecast draws the whole of a long list.**
   - Input: bring in 300 rows of Shark tooth, London Clay, 10, 3, 3, which tie and so are all keepers. On List a find, enter the same at 11 mm.
   - Right answer: a count, or the first few. README.md says that no screen draws the whole of a long list.
   - What it did: one sentence named all 300. With 3,000, the page was over 11,000 pixels tall. The verdict was right, and the form still showed.

### For the owner to decide
NOTES.md allows the first two. I tried them, and they could hurt someone.
1. **An edited Status is ignored without a word.** In a file, I changed the spare No. 2 to "Given away", "Keeper" or "Pin", and a pinned one to "Spare". Each row was counted as Unchanged, and Status wasn't listed as ignored. No. 2 stayed on offer, though she may think that she has kept it or recorded a gift.
2. **Bringing a growing spreadsheet in again lists a corrected find twice.** A file had urchins of 550 mm, a slip, and 60 mm. I corrected the first to 55 mm, added a row to the file, and chose it again. The preview had the 550 mm row as a new find, with no "Already listed?", and the real best, of 60 mm, going on offer. Nothing says that the row was brought in before.
3. **The form for correcting runs words together if a spreadsheet's cell had a line break.** "Sea", a break and "urchin" reads "Seaurchin" there, and Kept in does the same. The saved text is safe while she leaves that box alone.
