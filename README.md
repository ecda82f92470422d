# Keepers and Spares

A family's fossil drawer. They list each find by kind and rock bed, with its size and grades for completeness and detail. Whatever another of the same kind and bed outdoes becomes a spare, unless the collector pins it. Friends from her club browse the spares and ask for them, and she promises each to one of them and records the hand-over. NOTES.md has the rules in full.

    ADMIN_EMAIL=you@example.com ADMIN_PASSWORD=a-long-password stet run --watch

Open http://127.0.0.1:8081 and sign in with those, as the collector. Invite the family and friends under People, or let them in there once they've joined. Mail is printed instead of sent. The server also starts with no settings, but then there's nobody to let anyone in. `stet run --watch` and the tests need Node 22.15 or later, and one script needs Python 3.

## What's proved
For every mutation, in src/rules.stet:
- A specimen is only promised or handed over while another in the drawer, of its kind and bed, outdoes it. Only a spare can be asked for.
- It's promised only if it's unpinned, and only to someone who asked. It's handed over only to that person, and that's final.
- A pinned or promised specimen is never removed.
- Only the family lists specimens and writes notes. Only whoever listed one, or the collector, changes its kind, bed or measures, or removes it. Only the collector pins, promises or hands over.

For the functions that decide what's shown:
- Given its tray, a specimen is called a spare exactly when the spec says so, and the one beside it outdoes it and is outdone by nothing.
- All that a friend is offered is a spare. Their own request shows a fossil as it was offered, or as it is while it's a spare or theirs.
- Only one function can read the family's notes, and it refuses anyone outside the family.

## What's only tested
- Which spellings count as the same kind or bed, gathering the trays for the family's screens, and that no spare is left off a list. The spares are compared with a plain model, on generated drawers and on one of 3,000 finds.
- That no other reply or refusal tells a friend about a keeper, the notes or who else has asked.
- That what's allowed is then saved, and saved once, through races, lost replies, crashes and screens that are out of date.
- Accounts and roles, and everything on the page.

Run `stet prove`, and `stet test --scripts`.

## The code
- src/ is the server. Start with ranking.stet, then state.stet, rules.stet and access.stet. Most of the others export what a screen calls.
- site/src/ has a file for each screen, and parts/ has what they share. share/ has the types that both sides use.
- After changing a saved type, run `stet accept`.

Specimens are sketched, and there are no photos. A photo can record where a fossil was found, and this copy of Stet has nothing to strip that, so `uploads` and extra/zoomable aren't used. The trays and the spares are cards and not extra/data_table, since they're there to be compared by eye, and Catalog has the same specimens as a table. Each screen has an address of its own in place of widgets/tabs.

## Putting it online
Stet's pages are experimental, and `stet doc KNOWN.pages` lists their known bugs.

For a hosting service, run `stet release --verify --target x86_64-linux-gnu` and then `stet deploy docker`, which adds a Dockerfile and out/backup. Ship everything in out/, and give it these settings. `stet doc DEPLOY BACKUPS` has the rest.
- HOST=0.0.0.0 serves other machines, and PORT is 8080 by default. HOSTS lists the names that people call it by, separated by commas, such as notes.example.com or a router's nas.lan or nas.fritz.box. The server refuses any other, apart from an address or a local name such as localhost.
- STET_BEHIND_PROXY=https says that a proxy in front of it handles TLS. With no proxy, as on a local network, set it to `none`. Passwords and cookies then travel unencrypted.
- DATA is the folder that it saves in, which has to be on a disk that lasts. After the first start, set DATA_THERE=1, so that it won't start empty if that disk is missing. Back it up with `out/backup --from FOLDER --to NEW_FOLDER`, and never with cp.
- ADMIN_EMAIL and ADMIN_PASSWORD add the collector. Use an address that's yours, since its mail can reset the password. If no collector can sign in, a new address adds another. Collectors can demote or disable each other.
- SMTP is the mail relay's HOST:PORT, and SMTP_LOGIN is user:password@HOST if it needs a login. MAIL_FROM is the sender's address, and SITE_URL is where a mail's links lead.
