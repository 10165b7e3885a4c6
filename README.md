# Correct Me a Little

A family chat for someone who is learning Yoruba. His relatives answer him as they always would, and can also retype one of his messages in private. He sees only the few changes that the most of them made, and no more than he asked for. An elder settles the words that they changed differently.

There are keys for tone marks and underdots, each correction is drawn as do, re and mi, and a notebook gathers the ones that keep coming up. NOTES.md has the rules.

Splitting a word into two or three, or joining two or three, is one change. A split into four or more words, or a join of that many, may come as several changes, so he could be given just part of it.

## Starting it

    stet build
    ADMIN_EMAIL=you@example.com ADMIN_PASSWORD=… SMTP=log tmp/main

Open http://127.0.0.1:8080, sign in with that address, and say what your own part is. You're the organizer, so invite the others from People, or let them in there once they've joined. `SMTP=log` prints each mail in place of sending it. With no settings the server starts, but nobody can get in.

`stet run --watch` serves it at http://127.0.0.1:8081 while you work on it. That and `stet test` need Node 22.15 or later, the page tests need Chromium, and `stet test --scripts` needs Python 3 too.

## What's proved
These hold for every change to the saved data (src/rules.stet):
- Only the learner opens corrections on his message. The record of those that he has opened never loses one, and never grows past the number that he asked for. Nobody else can change that number.
- Only a relative or an elder retypes a message, and it has to be a learner's and not their own. They have one version of it, in their own name.
- Only an elder settles a word, and not in their own message.
- Only the family writes in the chat. A message is never edited, only its author deletes it, and its versions and corrections go with it.
- Saving a version, settling a word or opening a correction never posts a message.
- Only an organizer gives out parts.

And these hold for every call:
- The chat's messages come back the same, whatever versions and corrections there are (src/privacy.stet).
- A message's corrections are given only to its author. They're all in his record, and no more than his number. Disputes are given only to an elder who didn't write the message (src/access.stet).
- A change's count is the number of versions that have it, and the highest count is ranked first (src/tally.stet).
- Where relatives changed a word differently, a change stands only if an elder chose it over the others. A change that nobody opposed or ruled on always stands (src/review.stet).
- Opening corrections fills his number if there are enough, and passes over none with a higher count (src/lesson.stet).

## What's only tested
- Finding the words and lining two versions up, and so that a tone mark or an underdot makes a different word, and that a split or a join is one change. Tests draw messages whose words are marked, split and joined, and check the exact changes.
- That those proved steps are joined up rightly: that a message's own versions are counted, that he opens from the changes which stand, and that his number and the elder's choice are saved as they were sent.
- That no other query shows a version, an unopened correction or who made a change. Those tables are private, and tests compare the replies with and without each secret.
- Accounts, the notebook, and everything on the page.

Nobody is shown who made a change, but in a small family he may guess, and the server's files record it. An organizer could also invite themselves as an elder under a second address. No Yoruba speaker has checked the few Yoruba phrases on the page.

## The code
- share/ has the Yoruba: words, marks, and comparing two versions. The server and the page both use it.
- src/ is the server. Start with state.stet, rules.stet and access.stet. tally, review, dispute, lesson and feedback are plain functions on one message's changes, and routes.stet lists the files that the page calls.
- site/ is the page, which starts in site/src/app.stet.

The page uses Stet's look, data table, dialogs, menus, tabs and toasts. It leaves out extra/diff_view, which draws every difference between two whole texts, since the learner must only get a few. The `diff` library pairs only equal words, and he may have none, so share/compare.stet lines them up instead.

## Putting it online
Stet's pages are experimental, and `stet doc KNOWN.pages` lists their known bugs.

For a hosting service, run `stet release --verify --target x86_64-linux-gnu` and then `stet deploy docker`, which adds a Dockerfile and out/backup. Ship everything in out/, and give it these settings. `stet doc DEPLOY BACKUPS` has the rest.
- HOST=0.0.0.0 serves other machines, and PORT is 8080 by default. HOSTS lists the names that people call it by, separated by commas, such as notes.example.com or a router's nas.lan or nas.fritz.box. The server refuses any other, apart from an address or a local name such as localhost.
- STET_BEHIND_PROXY=https says that a proxy in front of it handles TLS. With no proxy, as on a local network, set it to `none`. Passwords and cookies then travel unencrypted.
- DATA is the folder that it saves in, which has to be on a disk that lasts. After the first start, set DATA_THERE=1, so that it won't start empty if that disk is missing. Back it up with `out/backup --from FOLDER --to NEW_FOLDER`, and never with cp.
- ADMIN_EMAIL and ADMIN_PASSWORD add an organizer. Use an address that's yours, since its mail can reset the password. If no organizer can sign in, a new address adds another. Organizers can demote or remove each other.
- SMTP is the mail relay's HOST:PORT, and SMTP_LOGIN is user:password@HOST if it needs a login. MAIL_FROM is the sender's address, and SITE_URL is where a mail's links lead.
