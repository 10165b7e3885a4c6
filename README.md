# Correct Me a Little

A family chat for someone who is learning Yoruba. His relatives answer him as they always would, and can also retype one of his messages in private. He sees only the few changes that the most of them made, and no more than he asked for. An elder settles the words that they changed differently.

A relative who doesn't type tone marks or underdots can tick "Leave the marks to others". Their words then take their marks from another relative's version, or wait for an elder to give them.

There are keys for tone marks and underdots, each correction is drawn as do, re and mi, "Now say it" puts his corrections into his message, and a notebook gathers the ones that keep coming up. NOTES.md has the rules.

Splitting a word into two or three, or joining two or three, is one change. A split into four or more words, or a join of that many, may come as several changes, so he could be given just part of it. The same goes for a moved word, and for a split that restores a vowel.

## Starting it

    stet build
    ADMIN_EMAIL=you@example.com ADMIN_PASSWORD=… SMTP=log tmp/main

Open http://127.0.0.1:8080, sign in with that address, and say what your own part is. You're the organizer, so invite the others from People, or let them in there once they've joined. `SMTP=log` prints each mail in place of sending it. With no settings the server starts, but nobody can get in.

`stet run --watch` serves it at http://127.0.0.1:8081 while you work on it. That and `stet test` need Node 22.15 or later, the page tests need Chromium, and `stet test --scripts` needs Python 3 too.

## What's proved
The proofs cover calls that return, and take Stet's store and its Unicode tables on trust.

**For every change to the saved data,** whichever route makes it (src/rules.stet):
- Only the learner opens corrections on his message, and the record of those that he has opened never loses one. Nobody else can change his number.
- His usual number changes only to the one that he sent. A message's record changes only if the last number that he sent was for that message, and never grows past it. Only the two mutations in src/corrections.stet can say what he sent.
- Only a relative or an elder retypes a message, and it has to be a learner's and not their own. They have one version of it, in their own name.
- Only an elder settles a word, and not in their own message. Saving or taking back a version never changes a ruling.
- Only the family writes in the chat. A message is never edited, only its author deletes it, and its versions and corrections go with it.
- Saving a version, settling a word or opening a correction never posts a message.
- Only an organizer gives out parts.

**From a version to its changes** (share/words.stet, share/compare.stet, share/unmarked.stet, src/versions.stet):
- Two words in Yoruba's letters are the same just when they have the same small letters with the same tone marks and underdots. Two words are the same if they differ only in which hyphen or apostrophe they have. A mark is never cut off the end of a word. Where a word otherwise begins and ends is only tested, and that includes not cutting it at a hyphen or an apostrophe.
- The changes that are saved with an unticked version, put into his message, give the words that the relative typed. None replaces more than three of his words, no two touch the same word, and if there are none, the words are the same.
- If a whole unticked version only marks words, splits them in two or three and joins two or three, and keeps their letters, each change has all the letters of the words that it replaces. So none is half of a split or a join. Taking the marks off to compare those letters is only tested.
- A version is saved with its box as it was sent, and that's remembered for the relative. Each change in a ticked one needs marks or leaves a word out, and no two touch the same word. Which changes it keeps, and their words, are only tested.

**From the changes to his corrections** (src/access.stet, src/marking.stet, src/tally.stet, src/review.stet, src/lesson.stet):
- No word stands unless an unticked version has it, or an elder chose it, with just those marks. A change that still needs marks never stands.
- An unmarked change becomes the match that the earliest ruling on its words chose, or else the unticked versions' only match, or else stays as it is. A relative who ticks the box counts toward just one change at any word.
- A change's count is the number of relatives whose version of that message has it, or has an unmarked change that has become it. The highest count is ranked first, and a tie goes to the earlier word. The ranking is the same whoever made which changes.
- Where relatives changed a word differently, a change stands only if an elder chose it over all the others. The chosen change does stand, if it also wins at any other word that it covers, and at any gap between those that has an added word or a ruling. If the elder kept his own word, no change to it stands, even when only one is left. A change that has its marks and that nobody opposes stands, unless a ruling in force says otherwise or the latest ruling turned it down.
- No change stands that the latest ruling on any of its words turned down, even if that ruling has lapsed, and that includes any marking of an unmarked change that it turned down. While no ruling is in force on a word and someone makes such a change to it, or one that needs marks, the word is among the message's waiting disputes.
- A ruling is in force just while the elder has seen every change to that word, or a match for one that needs marks, and someone still makes the chosen one. So one that has lapsed comes back.
- The disputes that are found in a message include every word that relatives changed differently, with all its changes. Unless it has a change that was turned down or needs marks, one that's waiting has at least two changes, and isn't about a gap where nobody adds a word. A decision that's accepted takes effect at the words that the elder was shown, and at no others, and leaves no ruling between them. The exception is a word where an unmarked change to several words has marks chosen for it at another, which she wasn't shown.
- The marks that an elder gives are only accepted if her words match a change that she was shown. They're then her decision, and no version changes.
- Asking for corrections on a message of his that can be retyped always succeeds while he's in the family, and saves the number that he sent. It fills that number if enough changes stand, each time with the best of those that he doesn't have.

**What's shown:**
- The chat's messages come back the same, whatever versions and corrections there are. A relative's pane comes back the same, whatever versions the others have (src/privacy.stet).
- A message's corrections are given only to its author. He gets just those that he has opened, up to his number, each with its true count and whether it still stands. Disputes are given only to an elder who didn't write the message (src/access.stet).
- "Now say it" is sent just when one of those corrections stands. Whatever it highlights is the words of one that stands, perhaps with a capital, so it has none that was taken back, turned down or is waiting. The new words of each are there, in the message's order. Its other words are just those that no such correction touches, exactly as he typed them. Between any two is a space, something else that the app reads as parting two words, or all that he typed between them (src/corrections.stet, share/sentence.stet).
- The elder's two lists are no longer than her page asked for (src/settling.stet). Their order and their counts are only tested.
- Each entry in his notebook is one of those corrections, and still stands (src/notebook.stet).
- A prompt has no words but its message's own. It says that corrections are ready only if he has room for one, and that he has opened some only if they're within his number (src/prompts.stet).

## What's checked as it runs
- The rules on saved data are checked again at every change. A start also checks that nothing has outlived its message.
- A ruling is saved under its own word, and someone whose invitation is withdrawn has never chosen a number. The proofs above rest on these two, and a call that finds either false is refused.

## What's only tested
- That two versions are lined up as a person would line them up, and that a version with his own words has no changes. That includes a split or a join that changes a letter, or is in a version with some other kind of change. If that change is right beside it there may be two readings, as NOTES.md shows.
- That no screen says that relatives differed when they didn't, when he's praised, which chosen changes can have their marks changed, and how a new version's box starts.
- That the notebook leaves nothing out and counts rightly, that a prompt appears when it should, and that the elder's screen lists each dispute and accepts a decision. src/model.tests compares these with a plain model.
- Which spaces and punctuation "Now say it" keeps, and when its new words get a capital. share/sentence.tests compares those with a plain model, and reads the sentence back to check that no words have run together.
- That a message from before the reading of words was revised keeps its corrections on the same words, on each screen (src/earlier_messages.tests).
- Races. The model tries all 720 orders of six calls, for two devices that ask at once and for two elders who settle at once. Under `--thorough`, each race also runs through the server with 128 different timings, and so does one between two elders who give marks.
- That no other query shows a version, an unopened correction or who made a change. Those tables are private, and tests compare the replies with and without each secret.
- That what's saved as a message is what was sent, and that the chat lists it.
- Accounts, how a change is put into words, and everything on the page.

Nobody is shown who made a change, but in a small family he may guess, and the server's files record it. An elder is trusted, since one who retypes every word differently sees the others' changes. She can also tell that a change came from a ticked version. An organizer could also invite themselves as an elder under a second address. No Yoruba speaker has checked the few Yoruba phrases on the page.

## The code
- share/ has the Yoruba: words, marks, comparing two versions, and putting corrections into a message. The server and the page both use it, and its lemmas are in share/proofs/.
- src/ is the server. Start with state.stet, rules.stet and access.stet. marking, tally, review, dispute, lesson and feedback are plain functions on one message's changes, and routes.stet lists the files that the page calls. The longer lemmas are in src/proofs/.
- site/ is the page, which starts in site/src/app.stet.

The page uses Stet's look, data table, dialogs, menus, tabs and toasts. It leaves out extra/diff_view, which draws every difference between two whole texts, since the learner must only get a few. The `diff` library pairs only equal words, and he may have none, so share/compare.stet lines them up instead.

## Putting it online
Stet's pages are experimental, and `stet doc KNOWN.pages` lists their known bugs.

For a hosting service, run `stet release --verify --target x86_64-linux-gnu` and then `stet deploy docker`, which adds a Dockerfile and out/backup. Ship everything in out/, and give it these settings. `stet doc DEPLOY BACKUPS` has the rest.
- HOST=0.0.0.0 serves other machines, and PORT is 8080 by default. HOSTS lists the names that people call it by, separated by commas, such as notes.example.com or a router's nas.lan or nas.fritz.box. The server refuses any other, apart from an address or a local name such as localhost.
- STET_BEHIND_PROXY=https says that a proxy in front of it handles TLS. With no proxy, as on a local network, set it to `none`. Passwords and cookies then travel unencrypted.
- DATA is the folder that it saves in, which has to be on a disk that lasts. After the first start, set DATA_THERE=1, so that it won't start empty if that disk is missing. Back it up with `out/backup --from FOLDER --to NEW_FOLDER`, and never with cp. Take a backup before an upgrade too. An earlier release won't start once a later one has saved something new, such as a message's reading or a version's tick box.
- ADMIN_EMAIL and ADMIN_PASSWORD add an organizer. Use an address that's yours, since its mail can reset the password. If no organizer can sign in, a new address adds another. Organizers can demote or remove each other.
- SMTP is the mail relay's HOST:PORT, and SMTP_LOGIN is user:password@HOST if it needs a login. MAIL_FROM is the sender's address, and SITE_URL is where a mail's links lead.
