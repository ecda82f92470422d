# Notes

## Open questions about the spec
None.

## Rules that must always hold
Comments in the code cite these by number, so a new rule takes the next one.

### Who may see and do what
| Person | Sees | Does |
|-|-|-|
| Someone who has joined and is waiting | Their own name | Nothing, until the collector lets them in |
| A club friend | The spares on offer, their own requests, and what they've been given | Asks for a spare, and withdraws their request |
| The family | The whole collection, its notes, and all requests | Lists specimens, and corrects or removes the ones they listed. They may list and correct from a spreadsheet too |
| The collector | All that, and everyone's email address | All that the family does. She also corrects or removes any specimen, removes a run of numbers, pins, promises, declines, hands over, and lets people in |

### Keepers and spares
1. A specimen is a spare exactly when it isn't pinned, and another in the drawer, of the same kind and bed, is at least its equal in size, completeness and detail, and better in one of them.
2. The specimen shown beside a spare outdoes it, and nothing outdoes that one.
3. Giving a spare away never costs the collection its best: when it's handed over, one that outdoes it is still in the drawer.
4. A pinned specimen is never promised, given away or removed. A promised one can't be pinned or removed until the promise is taken back.

### Giving
5. Only a spare can be asked for, promised or handed over.
6. Each spare goes to one person, who asked for it. A promise or a gift never outlives the request that it answers.
7. A hand-over is final. The specimen's record, including its notes, never changes again, and it outdoes nothing.

### Privacy
8. Nothing sent to a friend tells them about a keeper, beyond which specimens are spares and what they saw while it was one. Asking for one gets the same answer as asking for a number that doesn't exist.
9. A friend never sees the family's notes, or who else has asked for something.

### Accounts
10. Only a collector is sent anyone else's email address.
11. A spare is only promised or handed over to someone who is then a club friend, with an account that isn't disabled.

### Bringing a spreadsheet in
12. An import does exactly what its preview showed, all of it or none, and once. The preview saves nothing.
13. It does nothing that the same person couldn't do by hand. It never unpins, promises, gives or removes.
14. A fresh download, brought straight back, changes nothing, and has no problems and no ignored Status.
15. No Status is ignored without a word. The preview lists each, with its row and what's written there, even if there are problems or nothing to save, and that doesn't stop a confirmation. It skips only an empty cell, a row that's left out or whose No. isn't in the catalog, and what a download would give that specimen before the import, matched as kinds are. A download gives Keeper, Spare, Pinned or Given, so "Promised" and "Given away" are listed even where they're true, and so is "Keeper" or "Spare" on a new find.

### Removing a run of numbers
16. Exactly the specimens that she was shown as going are removed, all of them or none.
17. Nothing is removed until she confirms.
18. A run's warning names exactly the specimens outside it that will be spares, and wouldn't be if the whole run went.

### Names
19. No name changes how the text around it reads, on any screen, dialog or message. That goes for a person, a kind, a bed and a file, whenever it was saved. Among other text, a name is shown without any characters that force a direction, such as U+202E, and one in Arabic or Hebrew still reads from right to left. It's saved and downloaded as it was typed.
20. No specimen is given a kind or a bed of nothing but spaces and invisible characters. Either form, or a file, refuses one in the words for an empty one. A specimen that was saved like that still opens, and can be corrected. A correction may leave that name as it is, but the form never suggests it.

## Other rules that a user would notice
These are the ones that neither SPEC.md nor README.md gives.

### The drawer
- Kinds and beds match whatever their capitals, and whatever spaces come around or between their words, even no-break ones. Invisible characters, such as a pasted soft hyphen, are ignored. Any other difference, such as "Sharktooth" for "Shark tooth", makes a different kind or bed. The search boxes on Drawer, both Spares screens, Catalog and Given away, and the form's suggestions, treat spaces and invisible characters in the same way, both in what's typed and in the names.
- Catalog's filters have one box for each kind and each bed, spelled as on its earliest specimen, even if that has been given away. Sorting by either keeps its spellings together. A tray is spelled as on the earliest specimen that's still in it.
- Size is the longest dimension, and bigger is better. The best grade is 5.
- If several keepers outdo a spare, it's shown beside the one whose size and grades add up to most, and then the earliest.
- Catalog numbers go up by one. Friends see a spare's, so they can tell roughly how large the collection is.

### Requests and promises
- A friend has one request for a spare at a time. If it's declined, they can clear it and ask again. If they withdraw and ask again while the collector is declining them, the new request is declined.
- Those who asked for a spare are listed earliest first, but the collector may choose any of them. Beside each, the family sees "2 given or promised so far", or "nothing given or promised yet". A request that's under a minute old reads "Asked just now".
- A promised spare leaves the friends' list. If the promise is taken back or the friend withdraws, it returns, and the other requests for it still stand.
- A promise is on hold while its specimen is a keeper, or while its friend is disabled or isn't a club friend. Its card on Requests tells the whole family which, and has no Hand over button. The specimen stays off the friends' list. The collector may take the promise back, or hand it over once the hold has ended.
- If a specimen that a friend asked for stops being a spare, their request shows it only as it was when they asked. If it was only pinned, those are still its measures. If it's removed, alone or in a run, the request reads "Not on offer".
- While a specimen's kind, its bed or a measure differs from what a friend asked for, their request is marked "Changed since asked", with the kind, bed and three measures that it had then. The notes don't count, nor does a spelling that's still the same kind or bed. The family sees the mark beside each asker and promise on Requests, but not under Given away, and the collector sees it again when she confirms the hand-over. The friend sees it on My requests, with the present measures, only while the request reads Asked or Promised.

### People
- Anyone may take any name, even someone else's. So a collector sees a friend's email address with their name throughout Requests, including its confirmations, where a specimen's own screen says who gets it, and when she's asked about making someone a collector. The rest of the family sees names alone, and so does everyone on Catalog.
- A past gift shows the friend's current name.

### A spreadsheet
- A new find is marked "Already listed?", with the latest number that it matches, if the catalog has one with its kind and bed (as trays match them), measures and notes. Gifts count, and the file's other rows don't, nor do its corrections. Such rows are checked like any other, and are then left out and pin nothing, unless one box is ticked to list them all.
- A row that changes nothing is fine, even a gift's or someone else's. A new spelling is a change, even within one tray.
- The status "Pinned" pins in the same step, so friends are never offered that specimen. It's a change only if the specimen isn't pinned already.
- These are problems: a number that isn't in the catalog, each repeat of a number, "Given" or "Given away" on a new find, and anything beyond the last column, since a cell was probably split. A correction that isn't allowed is a problem in each column that it would change.
- Problems are listed together, each with its column and its row as a spreadsheet numbers it. While there's one, nothing can be confirmed.
- A number is digits alone, with any spaces around them. Text is kept as it's written, except that a Windows line break is the same as a plain one, and the ' that the download puts before a formula or the like is taken off again.
- A row that stops short has empty cells. A column with no heading is ignored, and is named by its letter if there's anything in it.
- The preview counts the rows that are new, changed, unchanged and left out, and shows all but the unchanged. Judging the drawer as it will be after the whole file, it lists each tray that's empty now and won't be, each specimen that isn't on offer now and will be, and each promised spare that will become a keeper, even if its promise is on hold already.
- If the preview would read differently by the time it's confirmed, nothing is saved, and the new one is shown. No other change gets in the way. The preview has no numbers for new finds, so listing another find needn't change it.

### A run of numbers
- Only a collector has the button on Catalog, and the link on the receipt of an import that listed new finds. The link fills in their first and last numbers.
- The first and last numbers are both included. Each is a whole number from 1 up, however large, and the first isn't greater than the last. It's written in digits, with or without commas between the thousands.
- Numbers that aren't in use are passed over. If nothing would go, she's told so, and there's nothing to confirm. Otherwise she's shown how many will go, each one's number, kind, bed, measures and notes, in order, and that it can't be undone.
- The warning gives each specimen's number and that of the one it will be shown beside, in order, and takes in promised spares. She has it even if nothing would go. After the removal, it's as things stood at that moment.
- The list stays as she was shown it, until she changes a number, cancels, asks again or leaves the screen. If the list of those that go would read differently by the time it's confirmed, nothing is removed, and the new one is shown. No other change gets in the way, such as a request, or a change to one that stays or to the warning.
