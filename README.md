# Correct Me a Little

A family chat for someone who is learning Yoruba. His relatives answer him as they always would, and can also retype one of his messages in private. He sees only the few changes that the most of them made, and no more than he asked for. An elder settles the words that they changed differently.

A relative who doesn't type tone marks or underdots can tick "Leave the marks to others". Their words then take their marks from another relative's version, or wait for an elder to give them.

There are keys for tone marks and underdots, each correction is drawn as do, re and mi, "Now say it" puts his corrections into his message, and a notebook gathers the ones that keep coming up. NOTES.md has the rules.

## Starting it

    stet build
    ADMIN_EMAIL=you@example.com ADMIN_PASSWORD=… SMTP=log tmp/main

Open http://127.0.0.1:8080, sign in with that address, and say what your own part is. You're the organizer, so invite the others from People, or let them in there once they've joined. `SMTP=log` prints each mail in place of sending it. With no settings the server starts, but nobody can get in.

`stet run --watch` serves it at http://127.0.0.1:8081 while you work on it. That and `stet test` need Node 22.15 or later, the page tests need Chromium, and `stet test --scripts` needs Python 3 too.

## Limits
The app compares words, and doesn't understand Yoruba. Square brackets here show what "Now say it" highlights.

**What he's taught can be wrong.**
- One relative's change reaches him even if all the others kept his word. So a relative who types no marks and forgets the box can strip his right ones, as in "lọ → lo".
- Two ways of making one repair can both stand. If "Mo wà ilé" is retyped as "Mo wà ní ilé" and as "Mo wà nílé", he gets "Mo wà [ní] [nílé]", and no elder is asked.
- A version that has only part of his message, or has a remark in it, is taught as corrections. Sending just the mended word tells him to leave out the others.
- He may be given just half of a change. A moved word is two changes, and so is a split that restores a vowel, such as "ekaaro" as "ẹ kú àárọ̀". A split or a join of four or more words may be several, and one that's beside another change may be read in the wrong way.
- Where several unlike words take the place of one, the app guesses that the nearest in length replaces it. So "house" as "ilé tuntun" teaches him that "house" is "tuntun" ("new").
- A word that's left out is paired with an unlike one that's added, even across a full stop. So "Mo dé Mama. Ṣé gan" as "Mo dé. Ẹ ṣé gan" gives "Mama → Ẹ".
- A version that an earlier release saved keeps the changes that were found then, right or wrong, until it's sent again or another has the same words and other changes.

**Punctuation and typing aren't always kept.**
- An added word only goes after his comma, stop or line break if a relative types one before it. If they all send "Mama ẹ káàárọ̀" for his "Mama, káàárọ̀", he gets "Mama [ẹ], káàárọ̀". It also takes a relative's punctuation to tell a word that ends one sentence from a like word that begins the next.
- Leaving out his first word takes everything up to the next, even an opening quote. So "Hello, “mo dé”" without "Hello" is "mo dé”".
- New words lose their own capitals and punctuation, so an added "Èkó" reaches him as "èkó", and "10:30" as "10 30".
- A flat line, a hook or a cedilla under a letter isn't read as an underdot. On a message from an early release, another keyboard's hyphen counts as a change.
- A tone key marks the last letter that can carry a tone, so it makes "fun" into "fuń" unless the cursor is just after the "u". The tune misses an "n" or "m" that's a syllable on the middle tone.

**A screen can mislead.**
- "More relatives have since agreed on another" can show when one of his cards was only taken back.
- An elder can choose a join on one of its words' cards and something else on the other. He then doesn't get the join, and she isn't told.
- The same repair uses one of his places each time that it occurs in a message.
- "For you" only covers the latest 50 messages, so corrections on an older one can go unnoticed.

**Privacy rests partly on trust.**
- Nobody is shown who made a change, but in a small family he may guess, and the server's files record it.
- An elder who retypes every word differently sees the others' changes. An organizer can do that too, even if he's the learner, by inviting himself as an elder under a second address.
- Anyone can change their name to another person's, and the chat doesn't tell the two apart.

A message has up to 1,000 characters, and a version up to 2,000. No Yoruba speaker has checked the examples here, or the few Yoruba phrases on the page.

## What's proved
The proofs are about the server, and not about how the page draws its replies. They cover calls that return, and take Stet's store and its Unicode tables on trust.

A *version* is a relative's retyping of a message. It's *ticked* if it leaves the marks to others, and a change whose marks it leaves is *unmarked*. Two changes *match* if they differ only in their marks. A *ruling* is an elder's decision on a word, and a change *stands* if he may be given it.

**Who can change what,** whichever route they use (src/rules.stet):
- Only the learner opens corrections on his message. The record of those that he has opened never loses one while the message exists.
- Only he changes his usual number, and only to the one that he sent. Corrections are opened on a message only if his last request was for that message, and never beyond the number that he asked for.
- Only a relative or an elder retypes a message, and it has to be a learner's and not their own. Each has at most one version of it, which nobody else can write.
- Only an elder settles a word, and not in their own message. Saving or taking back a version never changes a ruling.
- Only the family writes in the chat, each from their own account. Two accounts may have the same name.
- A message is never edited, only its author deletes it, and its versions and corrections go with it.
- Saving a version, settling a word or opening a correction never posts a message.
- Only an organizer gives out parts.

**Finding a version's changes** (share/words.stet, share/compare.stet, share/unmarked.stet, src/versions.stet, src/alike.stet):
- Two words in Yoruba's letters are the same just when they have the same letters, tone marks and underdots. Capitals make no difference, and nor does which hyphen or apostrophe was typed.
- A mark is never cut off the end of a word. Where a word otherwise begins and ends is only tested, and older messages are still cut at some hyphens and apostrophes (NOTES.md).
- Making all of an unticked version's changes to his message gives the words that the relative typed. No change replaces more than three of his words, and no two touch the same word.
- If an unticked version does nothing but add or change marks, split words in two or three and join two or three, no change is half of a split or a join. The proof goes by the words' letters, and taking the marks off to compare those is only tested.
- A version is saved with its box as it was sent, and that's remembered for the relative. Each change in a ticked one is unmarked or leaves a word out, and no two touch the same word. Which changes it has, and their words, are only tested.
- Unticked versions with the same words are counted with the same changes, whatever their punctuation or the release that saved them. So are ticked ones with the same words, marks aside. A ticked one that has an unticked one's words gets that one's changes without their marks, unless another unticked one marks those words differently. Taking the marks off a change is only tested.
- A version is counted with the changes that it was saved with, unless another has its words, marks aside. If an unticked one's are found afresh, they still give its words.

It isn't proved that a new word is otherwise paired with the right word of his, or that two relatives who make the same repair in otherwise different versions get the same change. Both can fail, as the limits show. All that follows takes each version's changes as they're lined up.

**Counting and settling** (src/access.stet, src/marking.stet, src/tally.stet, src/review.stet, src/dispute.stet, src/settling.stet, src/lesson.stet):
- No word stands unless an unticked version has it, or an elder chose it, with just those marks. A change that's still unmarked never stands.
- An unmarked change takes the marks of a match that an elder chose, going by the earliest word if she chose several. Failing that, it takes those of the unticked versions' match, if there's just one. A relative who ticks the box counts toward just one change at any word.
- A change's count is the number of relatives whose version has it, or has an unmarked change that has taken its marks. The highest count is ranked first, and a tie goes to the earlier word. The ranking doesn't depend on who wrote which version.
- A change that has its marks and that nobody opposes stands, unless a ruling holds it back.
- Where relatives changed a word differently, a change stands only if an elder chose it over all the others. The one that she chose does stand, but a change to several words has to win at each of them, and at any gap between them that has an added word or a ruling. If she kept his own word, no change to it stands, even when only one is left.
- A ruling is in force just while the elder has seen every change to that word, and someone still makes the one that she chose. So one that has lapsed can come back. She has seen an unmarked change if she saw a match.
- No change stands that the latest ruling on any of its words turned down, even if that ruling has lapsed. Turning down an unmarked change turns down every marking of it.
- A word that no ruling in force covers waits for an elder if its change was turned down or is still unmarked.
- A message's disputes include every word that relatives changed differently, with all its changes. A word waits only for that, or for a change that was turned down or is unmarked.
- A decision that's accepted is saved for just the words that the elder was shown, and takes effect at each. The exception is where an unmarked change to several words then takes marks from another word's ruling, which she wasn't shown.
- The marks that an elder gives are only accepted if her words match a change that she was shown. They're then her decision, and no version changes.
- While he's in the family, he can always ask for corrections on a message of his that can be retyped. He gets as many as he asked for if enough changes stand, each the best of those that he doesn't have.

**What the server sends:**
- The chat's messages come back the same, whatever versions and corrections there are. What a relative is sent to retype a message is the same, whatever versions the others have (src/privacy.stet).
- A message's corrections are given only to its author. He gets just those that he has opened, up to his number, each with its count and whether it still stands. Disputes are given only to an elder who didn't write the message (src/access.stet).
- "Now say it" is sent just when one of his cards stands. It highlights the new words of each card that stands, in the message's order, and nothing else. So no highlight was taken back, was turned down or is waiting (src/corrections.stet).
- Each word of his that those cards don't touch is in that sentence exactly as he typed it, and no two words run together, going by how the app reads words (share/sentence.stet). What comes between its words and at its ends is otherwise only tested, and that includes having no stray or left-out word there. So is that a new word keeps its letters and marks when it gets a capital.
- The elder's two lists are no longer than her page asked for (src/settling.stet). Their order and their counts are only tested.
- Each entry in his notebook is a correction that he has opened, that's within his number and that still stands (src/notebook.stet).
- The button under a message carries no words but that message's. It says that corrections are ready only if he has room for one, and that he has opened some only if they're within his number (src/prompts.stet).

## What's checked as it runs
- The rules on saved data are checked again at every change. A start also checks that nothing has outlived its message.
- A ruling is saved under its own word, and someone whose invitation is withdrawn has never chosen a number. The proofs above rest on these two, and a call that finds either false is refused.

## What's only tested
- That two versions are lined up as a person would line them up, and that a version with his own words has no changes. That includes a split or a join that changes a letter, or is in a version with some other kind of change. If that change is right beside it there may be two readings. share/compare.tests tries short neighbors that each change by a letter, several words in the place of one, and like words beside each kind of punctuation. It also checks that punctuation alone is never a change.
- That relatives who typed the same words are never said to differ, and that the order in which they sent them doesn't matter (src/lining_up.tests).
- Which side of his punctuation added words go on, and what the card says about that.
- That no screen says that relatives differed when they didn't, when he's praised, which chosen changes can have their marks changed, and how a new version's box starts.
- That the notebook leaves nothing out and counts rightly, that the button under a message appears when it should, and that the elder's screen lists each dispute and accepts a decision. src/model.tests compares these with a plain model.
- Which spaces and punctuation "Now say it" keeps, and when its new words get a capital. share/sentence.tests compares those with a plain model, and reads the sentence back to check that no words have run together and no punctuation is stranded.
- That a message from before the reading of words was revised keeps its corrections on the same words, on each screen (src/earlier_messages.tests).
- Races. The model tries all 720 orders of six calls, for two devices that ask at once and for two elders who settle at once. Under `--thorough`, each race also runs through the server with 128 different timings, and so does one between two elders who give marks.
- That no other query shows a version, an unopened correction or who made a change. Those tables are private, and tests compare the replies with and without each secret.
- That what's saved as a message is what was sent, that the chat lists it, and that only the family can read the chat.
- Accounts, how a change is put into words, and everything on the page.

## The code
- share/ has the Yoruba: words, marks, punctuation, comparing two versions, and putting corrections into a message. The server and the page both use it, and its lemmas are in share/proofs/.
- src/ is the server. Start with state.stet, rules.stet and access.stet. alike, marking, tally, review, dispute, lesson and feedback are plain functions on one message's changes, and routes.stet lists the files that the page calls. The longer lemmas are in src/proofs/.
- site/ is the page, which starts in site/src/app.stet.

The page uses Stet's look, data table, dialogs, menus, tabs and toasts. It leaves out extra/diff_view, which draws every difference between two whole texts, since the learner must only get a few. The `diff` library pairs only equal words, and he may have none, so share/compare.stet lines them up instead.

## Putting it online
Stet's pages are experimental, and `stet doc KNOWN.pages` lists their known bugs.

For a hosting service, run `stet release --verify --target x86_64-linux-gnu` and then `stet deploy docker`, which adds a Dockerfile and out/backup. Ship everything in out/, and give it these settings. `stet doc DEPLOY BACKUPS` has the rest.
- HOST=0.0.0.0 serves other machines, and PORT is 8080 by default. HOSTS lists the names that people call it by, separated by commas, such as notes.example.com or a router's nas.lan or nas.fritz.box. The server refuses any other, apart from an address or a local name such as localhost.
- STET_BEHIND_PROXY=https says that a proxy in front of it handles TLS. With no proxy, as on a local network, set it to `none`. Passwords and cookies then travel unencrypted.
- DATA is the folder that it saves in, which has to be on a disk that lasts. After the first start, set DATA_THERE=1, so that it won't start empty if that disk is missing. Back it up with `out/backup --from FOLDER --to NEW_FOLDER`, and never with cp. Take a backup before an upgrade too. An earlier release won't start once a later one has saved something new, such as a message's reading or a version's tick box.
- ADMIN_EMAIL and ADMIN_PASSWORD add an organizer. Use an address that's yours, since its mail can reset the password. If no organizer can sign in, a new address adds another. Organizers can demote or remove each other.
- SMTP is the mail relay's HOST:PORT, and SMTP_LOGIN is user:password@HOST if it needs a login. MAIL_FROM is the sender's address, and SITE_URL is where a mail's links lead.
