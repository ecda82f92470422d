# Keepers and Spares

Keepers and Spares is a web app for a family that collects fossils and has more than it can keep. It works out which specimens they can give away without losing their best, and lets friends from the collector's fossil club ask for those.

The family lists each find by its kind and rock bed, with its size and grades for completeness and detail. Those of one kind from one bed make a *tray*. A specimen is a *spare* if another in its tray outdoes it, by being at least its equal in all three measures and better in one. The rest are *keepers*, so two that tie don't make each other spares. The collector can *pin* a favorite, which is then never a spare, though it still outdoes others. Friends see only the spares. She promises each to one friend who asked, and records the hand-over.

SPEC.md is the owner's brief, and NOTES.md has the finer rules.

## Running it
You need Stet, and Node 22.15 or later. Start the app from this folder:

    ADMIN_EMAIL=you@example.com ADMIN_PASSWORD=a-long-password stet run --watch

Those two settings make the collector's account. Without them, there's nobody to let anyone in. Mail is printed in the terminal instead of being sent.

### From two finds to a gift
1. **Sign in.** Open http://127.0.0.1:8081, and sign in as `you@example.com` with `a-long-password`.
2. **List two finds.** Press "List a find". Enter `Ammonite` as the kind, `Blue Lias` as the rock bed and `84` as the longest side. Choose 4 for both grades, and press "Add to the drawer". That's No. 1. The form keeps the kind and the bed, so for No. 2 enter `52`, choose 3 for completeness and 4 for detail, and press the button again.
3. **See the spare.** Open Spares. No. 2 is there, beside No. 1, which outdoes it.
4. **Let a friend in.** Open the same address in a private window, to be the friend. Press "Create an account", enter `ann@example.com`, `Ann` and a password such as `another-long-password`, and press "Join". Enter the code that's printed in the terminal, and press "Join" again. Back in the collector's window, open People, and press "Club friend" beside Ann.
5. **Ask.** Ann's window now shows No. 2, and nothing of No. 1. Press "Ask for it", and then "Send request".
6. **Promise.** As the collector, open Requests, and press "Promise" beside Ann. Her request now reads "Promised" under My requests.
7. **Hand over.** Press "Hand over", and then "Yes, it's theirs". No. 2 leaves the drawer and is listed under "Given away", and Ann's request reads "Yours".

People is also where you invite the family, who can list finds too, and where you can make someone else a collector as well.

## Bringing a spreadsheet in
On Catalog, press "Bring a spreadsheet in" and choose a file. Nothing is saved until you've seen the preview and confirmed it. After the example above, this file lists two finds, pins the second, and corrects No. 1:

    No.,Kind,Rock bed,"Size, mm",Completeness,Detail,Status,Kept in
    ,Ammonite,Blue Lias,90,4,4,,Second drawer
    ,Sea urchin,Upper Chalk,48,4,3,Pinned,
    1,Ammonite,Blue Lias,85,4,4,,Hall

- The file is CSV in UTF-8, with commas or semicolons.
- Its first row has the headings of Catalog's download, in any order and any capitals, and none twice. Kind, Rock bed, "Size, mm", Completeness and Detail are required. No., Status, Found by, Kept in and Story are optional. "Goes to" and any other columns are ignored.
- A row with no No. is a new find. New finds are listed in your name, and numbered in the file's order.
- A row with a No. corrects that specimen. A missing column leaves that note alone, and an empty cell clears it. Start from a fresh download of Catalog, and read the preview's changes.
- Only the status "Pinned" does anything, and only the collector can pin. The preview says which others it will ignore.

## Removing a run of numbers
If the wrong file was brought in, the collector can follow the link on its receipt, or press "Remove a run of numbers" on Catalog. She enters a first and a last number, reads the list of what would go, and confirms. It can't be undone, and the numbers aren't used again.

Specimens that are pinned, promised or given away stay, and are listed apart, each with its reason. If that leaves a specimen outside the run a spare, which it wouldn't be if the whole run went, she's warned of it before and after the removal.

## Limits
**What it takes**
- A size is in whole millimeters from 1 to 10,000, and grades run from 1 to 5. A story may have 1,000 characters, and any other text on a label 80.
- A file may have 5 MB (5,000,000 bytes) and 5,000 rows, not counting the headings or blank ones. A row may have 16,384 cells, as in Excel. If the catalog is too large for one file, search or filter it first, since the download has just the rows that match.
- Specimens are sketched, and there are no photos.

**Spreadsheets and runs**
- A file can't show that it's out of date, so **an old download puts old values back,** including a pin that has since been taken out.
- Bringing a file in again can list a find twice, if that find was corrected in between. Say that a file listed urchins of 550 mm and 60 mm, and you corrected the first to 55 mm. The 550 mm row no longer matches anything, so it's a new find, and your real best would go on offer beside it.
- While a new find's note is too long, the preview may not list its ignored Status until that's mended.
- Removing a run doesn't take back a file's corrections.
- A run's list doesn't say which promises will go on hold.

**The screens**
- Whoever listed a specimen may still correct it once it's pinned or promised. The collector isn't told when a pinned specimen is corrected.
- The form's forecast names every keeper that a find would outdo, so it can be very long if hundreds of them tie.
- Catalog's search doesn't find "Promised" or "No. 2", though the table shows those words.
- A phone cuts short a long address under "Waiting to be let in".
- The correction form runs words together where a file's cell had a line break.
- Stet's pages are experimental, and `stet doc KNOWN.pages` lists their known bugs.

## Putting it online
For a hosting service, run `stet release --verify --target x86_64-linux-gnu` and then `stet deploy docker`, which adds a Dockerfile and out/backup. Ship everything in out/, and give it these settings. `stet doc DEPLOY BACKUPS` has the rest.
- HOST=0.0.0.0 serves other machines, and PORT is 8080 by default. HOSTS lists the names that people call it by, separated by commas, such as notes.example.com or a router's nas.lan or nas.fritz.box. The server refuses any other, apart from an address or a local name such as localhost.
- STET_BEHIND_PROXY=https says that a proxy in front of it handles TLS. With no proxy, as on a local network, set it to `none`. Passwords and cookies then travel unencrypted.
- DATA is the folder that it saves in, which has to be on a disk that lasts. After the first start, set DATA_THERE=1, so that it won't start empty if that disk is missing. Back it up with `out/backup --from FOLDER --to NEW_FOLDER`, and never with cp.
- ADMIN_EMAIL and ADMIN_PASSWORD add the collector. Use an address that's yours, since its mail can reset the password. If no collector can sign in, a new address adds another. Collectors can demote or disable each other.
- SMTP is the mail relay's HOST:PORT, and SMTP_LOGIN is user:password@HOST if it needs a login. MAIL_FROM is the sender's address, and SITE_URL is where a mail's links lead.

## What's proved, and what's only tested
A proof covers every input, and a test covers only the cases that it tries.

**The server's main rules are proved.** In the family's trays, a specimen is called a spare exactly when the brief says so. Friends are offered only spares, and learn no more of the keepers than the spares tell them, and nothing of the family's notes. A spare goes to one friend, who asked for it, and a better one is still in the drawer when it's handed over. Nobody changes a specimen that their role doesn't allow them to.

**The rest is only tested.** That includes everything on the page, accounts, reading a spreadsheet, which spellings count as the same kind or bed, speed, and what happens in a crash.

To check both, run `stet prove`, and `stet test --scripts`. The tests need Chromium and Python 3 too. The rest of this section has the details.

### Proved
**For every change that's saved,** even by code that's added later (src/rules.stet):
- When a specimen is promised, and again when it's handed over, another in the drawer, of its kind and bed, outdoes it.
- Only a spare that's on offer can be asked for. The request records the fossil as it was offered, and is never rewritten.
- A specimen is promised only if it's unpinned, and only to someone who asked. Their request stays open for as long as the promise or the gift stands.
- It's only promised or handed over to someone who is then a club friend, with an account that isn't disabled.
- It's handed over only to the person it was promised to. After that, neither its record nor its notes change.
- A pinned or promised specimen is never removed, and a catalog number is never used twice.
- Only the family lists specimens, each in their own name for good. Only whoever listed one, or the collector, changes its kind, bed, measures or notes, or removes it. Only the collector pins, promises or hands over.
- No specimen is listed with an invisible kind or bed, or corrected to one.
- Only a collector changes someone else's name.

**For a change to one specimen or one request,** such as listing, correcting, pinning, asking or handing over:
- It saves what was asked for, and leaves every other specimen and request as it was. A correction or a decline never undoes a pin or a promise.
- It's accepted exactly when NOTES.md allows it. A correction, a removal, a request, a withdrawal, a promise or a hand-over is also refused if the person's screen was out of date.

**For an import** (src/imports.stet):
- When someone confirms, the server works the preview out again. It goes ahead exactly when that has no problems, and has the same fingerprint as the one they saw.
- It saves each new find and each change in that preview, with their notes and pins. The finds get the next numbers, in the preview's order and the sender's name. Every other specimen, and every request, is as it was.
- It only lists, corrects and pins, and only where that person could by hand. It never unpins, promises, gives or removes.
- Given the drawer before and after, the server finds exactly the trays that are new, the specimens that go on offer, and the promised spares that become keepers.

**For a run of numbers** (src/removals.stet):
- Its list has exactly the specimens in the run that aren't pinned, promised or given away, in order and once each, with the kind, bed, measures and notes that are saved.
- Its warning has exactly the specimens outside the run that will be spares, and wouldn't be if the whole run went (src/run_warning.stet). A removal returns that warning as it is at that moment.
- When she confirms, the server works the list out again. It goes ahead exactly when she's a collector, and that list has the same fingerprint as the one she saw.
- It removes every specimen in that list, and returns how many. Every other specimen, every request and the next catalog number are as they were. If it's refused, nothing changes.

**For what's shown,** judged against all that's saved:
- Each of the family's trays has exactly the specimens of one kind and bed that are in the drawer, and no specimen is left out.
- There, and on a specimen's own screen, it's called a spare exactly when the spec says so. The one beside it is a specimen from its tray, which outdoes it and is outdone by nothing.
- A friend is offered all the spares that aren't promised, and nothing else, by the same definition of a spare.
- A friend sees all their own requests, and no others. Each shows the fossil as it was offered, or as it is while it's a spare or theirs.
- A friend's request is marked "Changed since asked" exactly when it reads Asked or Promised and the kind, the bed or a measure differs, and the mark has what they asked for. Each asker that's listed for the family is marked by the same rule, at any stage.

**For secrets,** with refusals included (src/privacy.stet):
- Anyone outside the family who tries to look in the drawer or change it is refused, in the same words whatever is saved. So is anyone but a collector who tries to list or remove a run.
- Nothing that a friend is sent about the spares or their requests depends on the family's notes. Only one function can read those, and it refuses anyone outside the family.
- Other people's requests make no difference to a friend's list of spares, to any one of their own requests, or to the answer when they ask or withdraw. They are told if a spare that they asked for is promised or given to someone else.
- A friend learns nothing more about the keepers than the spares tell them. Two drawers with the same spares, gifts, promises, requests and people give a friend the very same replies, whatever their keepers are and however many. That goes for browsing, asking, My requests, withdrawing and their own name.
- The email addresses on Requests are sent only to a collector.
- Asking for a keeper gets the answer that an empty drawer would give. A request for what is now a keeper, and isn't promised, reads as if it had been removed.

### Where the proofs stop
- They end at the server's replies, and say nothing of the page, of timing, or of a call that panics. They trust Stet's store, and take a person's id and role from its sign-in.
- A fingerprint is a SHA-256 checksum of a preview, or of a run's list. The proofs compare fingerprints, and don't say that one changes whenever its list does.
- "The same kind and bed" means that `ranking.name_key` gives the same keys, and "invisible" that `names.is_visible` says no.
- The proofs about replies cover the calls that the server takes today. A new call isn't covered until it has claims and a case in src/privacy.stet.

### Checked as it runs
The rules in src/rules.stet are checked at each change, as well as proved. A new release won't start on saved rows that break those in `State.invariants`: a promise or gift with no open request, a specimen without its notes, or a catalog number that's out of step.

### Only tested
- **Names.** Tests check which spellings are the same kind or bed, and which names are invisible. A script starts the server on data that an older release saved with such names, and checks that they still open, come back from a file unchanged, and can be corrected.
- **Corrections.** Tests check that a specimen's saved label is fetched rightly, to correct it or to check a screen against it, and so that a correction keeps what the person didn't touch.
- **Imports.** Tests check how a file is read, and how its rows become the preview's finds, changes and problems. They check which finds are "Already listed?", which statuses are listed as ignored, and that the new trays, offers and holds reach the preview, with each one's row and the specimen beside it. They also check that a preview saves nothing, and that a fresh download changes nothing.
- **Runs.** Tests check how the two numbers are read, the list of those that stay, the warning's order, which specimen each is shown beside, and that showing a list saves nothing.
- **Confirmations.** Tests check that an import or a removal is stopped if it's no longer what the person was shown.
- **What's shown.** Tests check the catalog, the requests screen, which card each asker is on, which promises are on hold, the notes and names on a specimen's own screen, the form's forecast, and whether a request reads Asked, Promised, Taken and so on. They check the order of lists, that no list has a row twice, and which of several keepers is shown. src/model.tests compares most of that with a plain model, on generated histories, and a script checks the spares among 3,000 finds.
- **Secrets.** Tests check that a friend isn't told who was chosen for a spare, and that their list of requests, as a whole, doesn't depend on who else has asked. They check that no reply has someone else's email address, unless it's to a collector. src/access.tests makes every call, even a new one, on two drawers whose keepers differ in kind, bed, measures and pin.
- **Failures.** Tests check that a change is saved once, through races, lost replies, crashes and screens that are out of date. That includes confirming one preview twice, and that an import or a removal is saved whole or not at all.
- **Speed.** Scripts check that every query takes under a second with 9,000 finds, crowded trays and 5,000 requests. They check that the largest files, and showing or removing 20,000 specimens, each take under 5 seconds.
- **Accounts and the page.** Tests check accounts and roles, Catalog's filters and search, which address goes with which name, and the example above. They check that no name turns the text around it backwards, and that no screen draws the whole of a long list, apart from the form's forecast.

## The code
- src/ is the server. Start with ranking.stet, then state.stet, rules.stet and access.stet. Most of the others export what a screen calls. terms.stet defines the words that the claims use. An import goes from sheet.stet, which reads the file, through planning.stet and outlook.stet, to imports.stet.
- site/src/ has a file for each screen, and parts/ has what they share. share/ has the types that both sides use.
- AGENTS.md says what to keep in step when you change something. After changing a saved type, run `stet accept`.

### Stet's page parts that aren't used
- extra/zoomable isn't needed without photos. A photo can record where a fossil was found, and this copy of Stet has nothing to strip that.
- A spreadsheet is chosen with `uploads`' button, but doesn't go through its queue, since there's one file at a time and sending it saves nothing.
- An import's changes are single cells, so they're in a table and not extra/diff_view.
- The trays and the spares, and those in an import's preview, are cards and not extra/data_table, since they're there to be compared by eye, and Catalog has the same specimens as a table. The specimens that stay in a run, its warning and the promises going on hold are plain lists, since each item is just a sentence.
- A run is confirmed above its list and not in widgets/dialog, which would cover it.
- Each screen has an address of its own in place of widgets/tabs.
