# Keepers and Spares

A family's fossil drawer. They list each find by kind and rock bed, with its size and grades for completeness and detail. Whatever another of the same kind and bed outdoes becomes a spare, unless the collector pins it. Friends from her club browse the spares and ask for them, and she promises each to one of them and records the hand-over. NOTES.md has the rules in full.

    ADMIN_EMAIL=you@example.com ADMIN_PASSWORD=a-long-password stet run --watch

Open http://127.0.0.1:8081 and sign in with those, as the collector. Invite the family and friends under People, or let them in there once they've joined. Mail is printed instead of sent. The server also starts with no settings, but then there's nobody to let anyone in. `stet run --watch` and the tests need Node 22.15 or later, two tests of layout need Chromium, and four scripts need Python 3.

## Bringing a spreadsheet in
On Catalog, press "Bring a spreadsheet in" and choose a file. Nothing is saved until you've seen the preview and confirmed it. This file lists two finds, pins the second, and corrects No. 3:

    No.,Kind,Rock bed,"Size, mm",Completeness,Detail,Status,Kept in
    ,Ammonite,Blue Lias,90,4,4,,Second drawer
    ,Sea urchin,Upper Chalk,48,4,3,Pinned,
    3,Belemnite,Blue Lias,97,4,4,,Hall

- The file is CSV in UTF-8, with commas or semicolons. It may have up to 5,000 rows, not counting the headings or blank ones, and 5 MB (5,000,000 bytes). A row may have 16,384 cells, as in Excel.
- Its first row has the headings of Catalog's download, in any order and any capitals, and none twice. Kind, Rock bed, "Size, mm", Completeness and Detail are required. No., Status, Found by, Kept in and Story are optional. "Goes to" and any other columns are ignored.
- Values have the form's limits: whole millimeters from 1 to 10,000, grades from 1 to 5, 1,000 characters for the story, and 80 for any other text.
- A row with no No. is a new find, and one with a No. corrects that specimen. A missing column leaves that note alone, and an empty cell clears it. Only the status "Pinned" does anything, and only the collector can use it. The preview lists any other that isn't what a download would give.

**A file can't show that it's out of date, so an old download puts old values back,** including a pin that has since been taken out. Download afresh before you edit, and read the preview's changes. If the catalog is too large for one file, search or filter it first, since the download has just the rows that match.

## Removing a run of numbers
If the wrong file was brought in, the collector can follow the link on its receipt, or press "Remove a run of numbers" on Catalog. She enters a first and a last number, reads the list of what would go, and confirms. It can't be undone, and the numbers aren't used again.

Specimens that are pinned, promised or given away stay, and are listed with the reason. If that leaves a specimen outside the run a spare, which it wouldn't be if the whole run went, she's warned of it before and after the removal. It doesn't take back a file's corrections.

## What's proved
**For every change that's saved,** even by code that's added later (src/rules.stet):
- When a specimen is promised, and again when it's handed over, another in the drawer, of its kind and bed, outdoes it.
- Only a spare that's on offer can be asked for. The request records the fossil as it was offered, and is never rewritten.
- A specimen is promised only if it's unpinned, and only to someone who asked. Their request stays open for as long as the promise or the gift stands.
- It's only promised or handed over to someone who is then a club friend, with an account that isn't disabled.
- It's handed over only to the person it was promised to. After that, neither its record nor its notes change.
- A pinned or promised specimen is never removed, and a catalog number is never used twice.
- Only the family lists specimens, each in their own name for good. Only whoever listed one, or the collector, changes its kind, bed, measures or notes, or removes it. Only the collector pins, promises or hands over.
- No specimen is listed with an invisible kind or bed, or corrected to one. Which names count as invisible is only tested.
- Only a collector changes someone else's name.

**For a change to one specimen or one request,** such as listing, correcting, pinning, asking or handing over:
- It saves what was asked for, and leaves every other specimen and request as it was. A correction or a decline never undoes a pin or a promise.
- It's accepted exactly when NOTES.md allows it. A correction, a removal, a request, a withdrawal, a promise or a hand-over is also refused if the person's screen was out of date.
- Fetching a specimen's saved label, to correct it or to check a screen against it, is only tested. So it's only tested that a correction keeps what the person didn't touch.

**For an import** (src/imports.stet):
- When someone confirms, the server works the preview out again. It goes ahead exactly when that has no problems, and has the same fingerprint as the one they saw (see "Where the proofs stop"). Reading the file, and turning its rows into the preview's finds, changes and problems, is only tested.
- It saves each new find and each change in that preview, with their notes and pins. The finds get the next numbers, in the preview's order and the sender's name. Every other specimen, and every request, is as it was.
- It only lists, corrects and pins, and only where that person could by hand. It never unpins, promises, gives or removes.
- Given the drawer before and after, the server finds exactly the trays that are new, the specimens that go on offer, and the promised spares that become keepers. Putting those in the preview, with each one's row and the specimen beside it, is only tested.

**For a run of numbers** (src/removals.stet):
- Its list has exactly the specimens in the run that aren't pinned, promised or given away, in order and once each, with the kind, bed, measures and notes that are saved. The list of those that stay is only tested, and so is reading the two numbers from what she types.
- Its warning has exactly the specimens outside the run that will be spares, and wouldn't be if the whole run went (src/run_warning.stet). A removal returns that warning as it is at that moment. Its order, and which specimen each is shown beside, are only tested.
- When she confirms, the server works the list out again. It goes ahead exactly when she's a collector, and that list has the same fingerprint as the one she saw.
- It removes every specimen in that list, and returns how many. Every other specimen, every request and the next catalog number are as they were. If it's refused, nothing changes.

**For what's shown,** judged against all that's saved:
- Each of the family's trays has exactly the specimens of one kind and bed that are in the drawer, and no specimen is left out.
- There, and on a specimen's own screen, it's called a spare exactly when the spec says so. The one beside it is a specimen from its tray, which outdoes it and is outdone by nothing.
- A friend is offered all the spares that aren't promised, and nothing else, by the same definition of a spare.
- A friend sees all their own requests, and no others. Each shows the fossil as it was offered, or as it is while it's a spare or theirs.
- A friend's request is marked "Changed since asked" exactly when it reads Asked or Promised and the kind, the bed or a measure differs, and the mark has what they asked for. Each asker that's listed for the family is marked by the same rule, at any stage. That the list is on the right card is only tested.

**For secrets,** with refusals included (src/privacy.stet):
- Anyone outside the family who tries to look in the drawer or change it is refused, in the same words whatever is saved. So is anyone but a collector who tries to list or remove a run.
- Nothing that a friend is sent about the spares or their requests depends on the family's notes. Only one function can read those, and it refuses anyone outside the family.
- Other people's requests make no difference to a friend's list of spares, to any one of their own requests, or to the answer when they ask or withdraw. They are told if a spare that they asked for is promised or given to someone else. They aren't told to whom, but that part is neither proved nor tested.
- A friend learns nothing more about the keepers than the spares tell them. Two drawers with the same spares, gifts, promises, requests and people give a friend the very same replies, whatever their keepers are and however many. That goes for browsing, asking, My requests, withdrawing and their own name.
- The email addresses on Requests are sent only to a collector.
- Asking for a keeper gets the answer that an empty drawer would give. A request for what is now a keeper, and isn't promised, reads as if it had been removed.

### Where the proofs stop
- They end at the server's replies, and say nothing of the page, of timing, or of a call that panics. They trust Stet's store, and take a person's id and role from its sign-in.
- A fingerprint is a SHA-256 checksum of a preview, or of a run's list. That it changes whenever they do is only tested. So it's tested, and not proved, that an import or a removal is stopped if it's no longer what the person was shown.
- "The same kind and bed" means that `ranking.name_key` gives the same keys. Which spellings do is only tested.
- The proofs about replies cover the calls that the server takes today. A new call is only tested, by src/access.tests, until it has claims and a case in src/privacy.stet. That test makes every call on two drawers whose keepers differ in kind, bed, measures and pin.

## What's checked at run time
- The rules in src/rules.stet are checked at each change, as well as proved. A new release won't start on saved rows that break those in `State.invariants`: a promise or gift with no open request, a specimen without its notes, or a catalog number that's out of step.

## What's only tested
- The catalog, with its filters and its search, the requests screen and which promises it shows as on hold, the notes and names on a specimen's own screen, the form's forecast, and whether a request reads Asked, Promised, Taken and so on. Also the order of lists, that no list has a row twice, and which of several keepers is shown. src/model.tests compares most of that with a plain model, on generated histories, and a script checks the spares among 3,000 finds.
- That every query takes under a second with 9,000 finds, crowded trays and 5,000 requests, and that no screen draws the whole of a long list. The form's forecast is an exception, and names every keeper that a find would outdo.
- That a friend's list of requests, as a whole, doesn't depend on who else has asked.
- That a change is saved once, through races, lost replies, crashes and screens that are out of date. For an import, that includes confirming one preview twice, and that all of it is saved or none.
- That a preview saves nothing, that a fresh download changes nothing, which finds are "Already listed?", and which statuses are listed as ignored. A script checks that the largest files take under 5 seconds.
- That showing a run's list saves nothing, and that all of it is removed or none, through races and crashes. A script checks that showing and removing 20,000 specimens each take under 5 seconds.
- That a specimen which an older release saved with an invisible kind or bed still opens, comes back from a file unchanged, and can be corrected. A script starts the server on such data.
- That no other reply has someone else's email address, unless it's to a collector.
- Accounts and roles, and everything on the page, such as which address goes with which name, and that no name turns the text around it backwards.

Run `stet prove`, and `stet test --scripts`.

## The code
- src/ is the server. Start with ranking.stet, then state.stet, rules.stet and access.stet. Most of the others export what a screen calls. terms.stet defines the words that the claims use. An import goes from sheet.stet, which reads the file, through planning.stet and outlook.stet, to imports.stet.
- site/src/ has a file for each screen, and parts/ has what they share. share/ has the types that both sides use.
- After changing a saved type, run `stet accept`.

Specimens are sketched, and there are no photos. A photo can record where a fossil was found, and this copy of Stet has nothing to strip that, so extra/zoomable isn't used. A spreadsheet is chosen with `uploads`' button, but doesn't go through its queue, since there's one file at a time and sending it saves nothing. Its changes are single cells, so they're in a table and not extra/diff_view. The specimens that stay in a run, and its warning, are plain lists, as promises going on hold are, since each is just a sentence. A run is confirmed above its list and not in widgets/dialog, which would cover it. The trays and the spares, and those in an import's preview, are cards and not extra/data_table, since they're there to be compared by eye, and Catalog has the same specimens as a table. Each screen has an address of its own in place of widgets/tabs.

## Putting it online
Stet's pages are experimental, and `stet doc KNOWN.pages` lists their known bugs.

For a hosting service, run `stet release --verify --target x86_64-linux-gnu` and then `stet deploy docker`, which adds a Dockerfile and out/backup. Ship everything in out/, and give it these settings. `stet doc DEPLOY BACKUPS` has the rest.
- HOST=0.0.0.0 serves other machines, and PORT is 8080 by default. HOSTS lists the names that people call it by, separated by commas, such as notes.example.com or a router's nas.lan or nas.fritz.box. The server refuses any other, apart from an address or a local name such as localhost.
- STET_BEHIND_PROXY=https says that a proxy in front of it handles TLS. With no proxy, as on a local network, set it to `none`. Passwords and cookies then travel unencrypted.
- DATA is the folder that it saves in, which has to be on a disk that lasts. After the first start, set DATA_THERE=1, so that it won't start empty if that disk is missing. Back it up with `out/backup --from FOLDER --to NEW_FOLDER`, and never with cp.
- ADMIN_EMAIL and ADMIN_PASSWORD add the collector. Use an address that's yours, since its mail can reset the password. If no collector can sign in, a new address adds another. Collectors can demote or disable each other.
- SMTP is the mail relay's HOST:PORT, and SMTP_LOGIN is user:password@HOST if it needs a login. MAIL_FROM is the sender's address, and SITE_URL is where a mail's links lead.
