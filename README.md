# Correct Me a Little

This is a family chat for someone who is learning Yoruba. His relatives answer him as they always would, and can also retype one of his messages in private. He sees only the few changes that the most of them made, and no more than he asked for. An elder settles the words that they changed differently.

A relative who doesn't type tone marks or underdots can tick "Leave the marks to others". Their words then take their marks from another relative, or wait for an elder to give them. The app also has keys for the marks, draws each correction's tones as do, re and mi, and keeps a notebook of the corrections that he has opened.

## Trying it
In this example you play both Dan, who is learning, and his relative Bisi. Build the server and start it from this folder:

    stet build
    ADMIN_EMAIL=dan@example.com ADMIN_PASSWORD=learning-yoruba SMTP=log tmp/main

It saves in the folder data/, and `SMTP=log` prints each mail in place of sending it.

1. Open http://127.0.0.1:8080, and sign in with that address and password. Give your name as Dan, choose **Learner**, and press **Continue**. You're also the organizer, who looks after the accounts.
2. Go to **People**, and invite Bisi, at bisi@example.com, as a relative. The server prints her invitation, which has a link.
3. Open that link in a private window, which will be Bisi's. Choose a password, and sign in with it as bisi@example.com.
4. As Dan, go to **Chat**, and send "Mo lo oja".
5. As Bisi, press **Say it your way** under his message. Change it to "Mo lọ sí ọjà", and press **Send my version**.
6. As Dan, press **Corrections are ready**, and then **Show me up to 2 corrections**.

Dan now has two cards, and under them his message with those corrections put in:

> lo → **lọ** (1 of 1 relative)
>
> Add **sí** after “lo” (1 of 1 relative)
>
> Now say it: Mo **lọ** **sí** oja

Bisi changed "oja" too, but he only asked for two. **One more on this message** gives him "ọjà". The chat still just says "Mo lo oja".

For a real family, put the app online as the last section says, and invite an elder too. Until there is one, a word that relatives differ on stays waiting.

## What's proved, and what's only tested
A *version* is a relative's retyping of a message, and it's *ticked* if it leaves the marks to others. A change *stands* if the learner may be given it.

These things are proved of the server, for any call that returns. The proofs take Stet's store and its Unicode tables on trust.
- **Corrections stay out of the chat.** The chat's messages are the same whatever versions and corrections there are, and correcting never posts one. What a relative is sent to retype a message doesn't depend on anyone else's version.
- **Each person keeps to their part.** Only a relative or an elder retypes a learner's message, only an elder settles a word, and only an organizer gives out parts. Nobody writes from another's account, or edits a message.
- **He gets no more than he asked for.** Only he sets his number and opens his corrections. His cards and his notebook have only those that he has opened, up to that number.
- **He gets the most agreed first.** Each relative counts once toward a change. He gets as many as he asked for if enough stand, and a change that has its marks stands if no other change or elder's decision is in its way.
- **Marks matter.** Two words in Yoruba's letters are the same just when they have the same letters, tone marks and underdots, capitals aside. No new word stands unless an unticked version or an elder gave it just those marks.
- **A version's changes are true to it.** Together, an unticked version's changes give the relative's words, and none replaces more than three of his. If it only marks, splits and joins his words, no change is half of a split or a join. This covers the changes that today's release finds, whether as a version is sent or when it's lined up afresh with others.
- **The same words count together.** Unticked versions with the same words get the same changes, whatever their punctuation, and so do ticked ones.
- **An elder decides disputes.** Where relatives changed a word differently, that's one of the message's disputes, and a change to it stands only if an elder chose it. Nothing stands that her latest decision on that word turned down.
- **"Now say it" has just his corrections.** It highlights the new words of his cards that stand, and nothing else. His other words are as he typed them, and no two run together.

The rules on saved data (src/rules.stet) are also checked at every change. Two facts that the proofs rest on are only checked on each call: a decision is saved under its own word, and someone whose invitation is withdrawn has never chosen a number.

These things are only tested:
- Tests check where a word begins and ends, how its marks are taken off, which of his words a new one is paired with, and which changes a ticked version has.
- They check which side of his punctuation an added word goes on, and the capitals, spaces and all else between the words of "Now say it".
- They check that no screen falsely says that relatives differed, that the notebook and the elder's lists leave nothing out, and that calls which arrive together don't upset each other. src/model.tests compares the server with a plain model for these.
- They check that no other reply shows a version, an unopened correction or who made a change, and that only the family can read the chat.
- They cover accounts, data from earlier releases, and everything on the page, including the example above.

## Limits
The app compares words, and doesn't understand Yoruba. Square brackets here show what "Now say it" highlights.

**What he's taught can be wrong.**
- One relative's change reaches him even if all the others kept his word. So a relative who types no marks and forgets the box can strip his right ones, as in "lọ → lo".
- Two ways of making one repair can both stand. If "Mo wà ilé" is retyped as "Mo wà ní ilé" and as "Mo wà nílé", he gets "Mo wà [ní] [nílé]", and no elder is asked.
- A version that has only part of his message, or has a remark in it, is taught as corrections. Sending just the mended word tells him to leave out the others.
- He may be given just half of a change. A moved word is two changes, and so is a split that restores a vowel, such as "ekaaro" as "ẹ kú àárọ̀". A split or a join of four or more words may be several, and one that's beside another change may be read in the wrong way.
- Where several unlike words take the place of one, the app guesses that the nearest in length replaces it. So "house" as "ilé tuntun" teaches him that "house" is "tuntun" ("new").
- A word that's left out is paired with an unlike one that's added, even across a full stop. So "Mo dé Mama. Ṣé gan" as "Mo dé. Ẹ ṣé gan" gives "Mama → Ẹ".
- A version that an earlier release saved keeps the changes that were found then, right or wrong, until it's sent again or another has the same words and other changes.

**Punctuation and typing aren't always kept.**
- An added word only goes after his comma, stop or line break if a relative types one before it. If they all send "Mama ẹ káàárọ̀" for his "Mama, káàárọ̀", he gets "Mama [ẹ], káàárọ̀". It also takes a relative's punctuation to tell a word that ends one sentence from a like word that begins the next.
- Leaving out his first word takes everything up to the next, even an opening quote. So "Hello, “mo dé”" without "Hello" is "mo dé”".
- New words lose their own capitals and punctuation, so an added "Èkó" reaches him as "èkó", and "10:30" as "10 30".
- A flat line, a hook or a cedilla under a letter isn't read as an underdot. On a message from an early release, another keyboard's hyphen counts as a change.
- A tone key marks the last letter that can carry a tone, so it makes "fun" into "fuń" unless the cursor is just after the "u". The tune misses an "n" or "m" that's a syllable on the middle tone.

**A screen can mislead.**
- "More relatives have since agreed on another" can show when one of his cards was only taken back.
- An elder can choose a join on one of its words' cards and something else on the other. He then doesn't get the join, and she isn't told.
- The same repair uses one of his places each time that it occurs in a message.
- "For you" only covers the latest 50 messages, so corrections on an older one can go unnoticed.

**Privacy rests partly on trust.**
- Nobody is shown who made a change, but in a small family he may guess, and the server's files record it.
- An elder who retypes every word differently sees the others' changes. An organizer can do that too, even if he's the learner, by inviting himself as an elder under a second address.
- Anyone can change their name to another person's, and the chat doesn't tell the two apart.

A message has up to 1,000 characters, and a version up to 2,000. No Yoruba speaker has checked the examples here, or the few Yoruba phrases on the page.

## Working on it
NOTES.md has the rules, and AGENTS.md says where to begin.
- share/ has the Yoruba: words, marks, punctuation, comparing two texts, and putting corrections into a message. The server and the page both use it.
- src/ is the server, and routes.stet lists the files that the page calls. access.stet fetches a message's rows, and review.stet works out from them which changes stand. feedback.stet makes the learner's cards from that, and dispute.stet makes the elder's.
- site/ is the page, which starts in site/src/app.stet.

`stet run --watch` serves the app at http://127.0.0.1:8081 while you work. A change has to pass `stet prove --thorough`, and then `stet test --thorough --scripts`. You'll need Node 22.15 or later, Chromium and Python 3.

The page uses Stet's look, data table, dialogs, menus, tabs and toasts. It leaves out extra/diff_view, which draws every difference between two whole texts, since the learner must only get a few. The `diff` library pairs only equal words, and he may have none, so share/compare.stet lines them up instead.

## Putting it online
Stet's pages are experimental, and `stet doc KNOWN.pages` lists their known bugs.

For a hosting service, run `stet release --verify --target x86_64-linux-gnu` and then `stet deploy docker`, which adds a Dockerfile and out/backup. Ship everything in out/, and give it these settings. `stet doc DEPLOY BACKUPS` has the rest.
- HOST=0.0.0.0 serves other machines, and PORT is 8080 by default. HOSTS lists the names that people call it by, separated by commas, such as notes.example.com or a router's nas.lan or nas.fritz.box. The server refuses any other, apart from an address or a local name such as localhost.
- STET_BEHIND_PROXY=https says that a proxy in front of it handles TLS. With no proxy, as on a local network, set it to `none`. Passwords and cookies then travel unencrypted.
- DATA is the folder that it saves in, which has to be on a disk that lasts. After the first start, set DATA_THERE=1, so that it won't start empty if that disk is missing. Back it up with `out/backup --from FOLDER --to NEW_FOLDER`, and never with cp. Take a backup before an upgrade too. An earlier release won't start once a later one has saved something new, such as a message's reading or a version's tick box.
- ADMIN_EMAIL and ADMIN_PASSWORD add an organizer. Use an address that's yours, since its mail can reset the password. If no organizer can sign in, a new address adds another. Organizers can demote or remove each other.
- SMTP is the mail relay's HOST:PORT, and SMTP_LOGIN is user:password@HOST if it needs a login. MAIL_FROM is the sender's address, and SITE_URL is where a mail's links lead.
