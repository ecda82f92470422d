# Notes

## Open questions about the spec
There are none.

## Rules that must always hold

### Who may see and do what
| Person | Sees | Does |
|-|-|-|
| Someone who has joined and is waiting | Their own name | Nothing, until the collector lets them in |
| A club friend | The spares on offer, their own requests, and what they've been given | Asks for a spare, and withdraws their request |
| The family | The whole collection, its notes, and all requests | Lists specimens, and corrects or removes the ones they listed |
| The collector | All that, and everyone's email address | All that the family does. She also corrects or removes any specimen, pins, promises, declines, hands over, and lets people in |

### Keepers and spares
1. A specimen is a spare exactly when it isn't pinned, and another in the drawer, of the same kind and bed, is at least its equal in size, completeness and detail, and better in one of them.
2. The specimen shown beside a spare outdoes it, and nothing outdoes that one.
3. Giving a spare away never costs the collection its best: when it's handed over, one that outdoes it is still in the drawer.
4. A pinned specimen is never promised, given away or removed.

### Giving
5. Only a spare can be asked for, promised or handed over.
6. Each spare goes to one person, who asked for it. A promise or a gift never outlives the request that it answers.
7. A hand-over is final. The specimen's record, including its notes, never changes again, and it outdoes nothing.

### Privacy
8. Nothing sent to a friend tells them about a keeper, beyond which specimens are spares and what they saw while it was one. Asking for one gets the same answer as asking for a number that doesn't exist.
9. A friend never sees the family's notes, or who else has asked for something.

### Accounts
10. Only a collector is sent anyone else's email address.
11. A spare is only promised or handed over to someone who is then a club friend, with an account that isn't disabled.

## Other rules that a user would notice
- Kinds and beds match whatever their capitals, and whatever spaces come around or between their words, even no-break ones. Invisible characters, such as a pasted soft hyphen, are ignored. Any other difference, such as "Sharktooth" for "Shark tooth", makes a different kind or bed.
- The search boxes on Drawer and both Spares screens, and the form's suggestions, treat spaces and invisible characters in the same way, both in what's typed and in the names.
- Size is the longest dimension, in whole millimeters from 1 to 10,000, and bigger is better. Grades run from 1 to 5, and 5 is best.
- A pinned specimen still outdoes others.
- Two specimens that tie on all three measures don't make each other spares.
- There may be more than one collector.
- Whoever listed a specimen may still correct it once it's pinned or promised.
- If several keepers outdo a spare, it's shown beside the one whose size and grades add up to most, and then the earliest.
- Catalog numbers go up by one and are never used twice. Friends see a spare's, so they can tell roughly how large the collection is.
- A promised spare leaves the friends' list. If the promise is taken back or the friend withdraws, it returns, and the other requests for it still stand.
- Those who asked for a spare are listed earliest first, but the collector may choose any of them.
- A promised specimen can't be pinned or removed until the promise is taken back.
- If a promised spare becomes a keeper, the promise is on hold. It can't be handed over until it's a spare again, and the collector may take the promise back.
- Friends don't see the specimen that outdoes a spare, since that's a keeper.
- If a specimen that a friend asked for stops being a spare, their request shows it only as it was when they asked. If it was only pinned, those are still its measures.
- Requests and promises stand when a specimen is corrected. While its kind, its bed or a measure differs from what a friend asked for, their request is marked "Changed since asked", with the kind, bed and three measures that it had then. The notes don't count, nor does a spelling that's still the same kind or bed.
- The family sees that mark beside each asker and promise on Requests, and the collector sees it again when she confirms the hand-over. Given away has no marks. The friend sees it on My requests, with the present measures, only while the request reads Asked or Promised.
- A friend has one request for a spare at a time. If it's declined, they can clear it and ask again.
- If a friend withdraws and asks again while the collector is declining them, the new request is declined.
- Anyone may take any name, even someone else's. So a collector sees a friend's email address with their name throughout Requests, including its confirmations, and where a specimen's own screen says who gets it. The rest of the family sees names alone, and so does everyone on Catalog.
- A past gift shows the friend's current name.
- A promise is also on hold while its friend is disabled, or isn't a club friend. Its card on Requests tells the whole family which, and has no Hand over button. The spare stays off the friends' list. The collector may take the promise back, or hand it over once they're an enabled club friend again. Past gifts stand.
