# Notes

## Rules that must always hold
One server holds one family. Each person in it has a part: learner, relative or elder. There may be several of each, and an elder is a relative too. An organizer looks after the accounts, and may have any part.

| Who | Sees | Does |
|-|-|-|
| A visitor, or someone who is waiting to be let in | Nothing of the family's | Joins, and changes their own name and password |
| Everyone in the family | The chat, and who is in it | Writes messages, and deletes their own |
| A learner | The corrections that he has opened, and how many relatives made each | Chooses how many he wants, and opens them |
| A relative | Their own versions | Retypes a learner's message, and changes or takes back that version |
| An elder | The choices for a word that relatives changed differently, that has a turned-down change or that needs marks, and how many made each | Settles it, gives it its marks, or reopens it |
| An organizer | Email addresses, and who is waiting | Invites people, lets them in, gives out parts and removes people |

1. Nobody does what the table doesn't give them. Each writes and retypes from their own account, a message is never edited, and an elder never settles a word in their own message.
2. Corrections never appear in the shared chat.
3. Nobody is shown another person's version, or who made a change, whether or not they tick the box. But an elder is trusted: she sees the disputes in a message that she has retyped, even if that reveals the one other version, and she can tell that a change came from a ticked version.
4. Only the learner chooses how many corrections he sees on a message, and he never sees more, even if he's given another part. That means ever, and not just at one time.
5. He's given the corrections that the most relatives made first. A correction needs no majority.
6. Each relative counts once toward any change, and one who ticks the box counts toward just one change at any word.
7. Words that differ only by a tone mark or an underdot are different words. A version that leaves the marks to others (a *ticked* one) just hasn't said which it has. So he's never given a word whose marks, or lack of them, didn't come from an unticked version or an elder.
8. Punctuation alone is never a change. Nor is which hyphen or apostrophe was typed, except in a message with the original reading.
9. A split or a join is one change, so he gets it whole or not at all, and it uses one of his places. It turns one word into two or three, or two or three into one. This is promised when the letters are the same and in the same order, marks aside, as in "rii → rí i", unless another change beside it allows two readings. These are the other cases:
   - It may double a letter or undo that, as in "ekaaro → ẹ káàárọ̀", and two words may lose a vowel where they meet, as in "si oja → sọ́jà".
   - A word that's really added or left out is a change of its own, so "ri" as "rí i" is two. A one-vowel word at either end of a split is added only if the relative has more of that vowel in a row at that end than he has, marks aside. So "ekaaroo" as "ẹ káàárọ̀ o" is one change, and "odabo" as "ó dàbọ̀ o" is two. A join goes the same way, in reverse.
   - Two neighbors that each differ from the relative's by at most one letter, marks aside, are changed one for one, and not read as losing a vowel. So "Mo kò" as "Mi ò" is "Mo → Mi" and "kò → ò". The split or the join stays if the other word is there beside it, as in "to lo" as "tí ó lọ".
10. Relatives who typed the same words count toward the same changes, and no screen says that relatives differed if they didn't. They haven't differed just because they punctuated the same words differently, one left the marks off another's words, or an elder gave those other marks.
11. When relatives changed the same word differently, he's given none of those changes until an elder settles it, even at three to one.
12. Only a word's latest ruling counts, and reopening the word forgets it. It lapses only while a relative changes that word in a way that the elder hasn't seen, or while nobody makes the change that was chosen, and it comes back when that's over. An unmarked change isn't new to an elder who was shown a matching one.
13. He's never given a change that the latest ruling on that word turned down, even while that ruling has lapsed. Keeping his own word turns down every change that the elder was shown there. Turning down an unmarked change, by keeping his word or choosing one that doesn't match, turns down every marking of it.
14. A saved version, ruling or opened correction always points at the same words. So a message keeps the reading that it was sent under, and its versions are read in that way too.
15. "Now say it" has no word but his own and those on his cards, and never a change that was taken back, was turned down or is waiting for an elder. A word that no correction touches is exactly as he typed it, and no two words run together.

## Other rules
**Words**
- Capitals, emoji and invisible signs aren't changes. A hyphen (-, U+2010 or U+2011) or an apostrophe (', ‘, ’ or ʼ) inside a word is part of it, even with an invisible sign beside it. Dashes, and quotes round a word, are punctuation. Any emoji parts two words, with or without spaces, and that includes a keycap.
- A message that was sent before words were read in that way has the *original reading*. There U+2010, U+2011, ‘ or an invisible sign after a hyphen or an apostrophe cuts a word in two, and a keycap or ℹ️ with no spaces doesn't.
- A letter is the same however a keyboard encodes it, and a short line under it (U+0329) counts as an underdot.
- Where several words take the place of one, it's paired with the one that looks most like it. If none looks much like it, it's paired with the nearest in length, marks aside, or the earlier on a tie. The rest are added. Two words *look much alike* if what they share at their starts and ends is at least half of the longer, leaving out marks and doubled letters, or if each is one letter.
- Where both texts have punctuation or a line break between two words, it decides which of two like words or phrases is meant, ahead of their marks. So "dé. O" as "dé o. Ó" adds "o" and changes "O". Where unlike words replace each other, it also favors a partner on the same side, ahead of length. A stop or a line break goes best with another of those, and a comma or other sign with another of those. An emoji isn't punctuation.
- Swapping two neighbors is one change. So is all that's added between two words.
- Leaving a word out is a change to that word. Adding one beside it isn't.
- A correction is shown in small letters, unless his own word began with a capital.

**Versions**
- A version needs at least one word. A message can be retyped if it has words and its author was a learner when he wrote it.
- A new version takes the place of that relative's last. An unticked one with no changes tells him that they'd say it as he did.
- A version's changes are found when it's sent. But while versions with the same words have different changes, theirs are found afresh, from all their punctuation together. A card that he opened from the earlier changes is then taken back, and a ruling that chose one lapses. A ruling that was shown one no longer says that relatives differed.
- A ticked version is lined up with the unticked ones that have its words, marks aside. If there are none, or they're marked in several ways, it's lined up with just the other ticked ones that have its words.
- A relative's own list shows their version lined up by itself, since anything else would tell them of another's.
- A version still counts after its writer is removed or given another part.

**Leaving the marks to others**
- The box is saved with the version. On a new version it starts as that relative last sent it, even if that version has since gone. It's unticked at first, and on versions from before there was a box.
- In a ticked version, a difference in marks alone is no change, and leaving a word out is an ordinary change. Every other change is *unmarked*: it has the words typed, with their marks set aside. The relative's own list always shows it that way.
- The marks are the low tone, the high tone and the underdot. Any other accent, a hyphen or an apostrophe is part of the spelling.
- Two changes *match* if they're to the same words or gap, and give the same words once marks are set aside.
- An unmarked change becomes the matching change that the latest ruling there chose, even if that has lapsed or nobody else makes it. Of several such rulings, the earliest in the message counts. Failing that, it becomes the matching change in the message's unticked versions, if there's exactly one. This goes by today's versions.
- Its relative then counts as making that change, for rulings too. So an elder who turns it down has turned down just that marking. But if her own ruling on that word had given it its marks, she has turned down the unmarked change.
- Otherwise it waits for an elder, even if it's alone, as a choice of its own. She chooses it by adding marks, or none, and that doesn't count her as making it. Capitals and punctuation don't count, and any other difference is refused.
- In Settled, any elder can change the marks of a chosen change that a ticked version counts toward, and Reopen forgets them. If the change was chosen on several cards, its marks are changed on the earliest, and a later one may then wait again. A word also waits again if such a change gets marks there from another word's ruling, which the elder wasn't shown.
- An opened correction that loses its marks is waiting again. If the same marks come back, it's the same correction. If an elder gives others, he's told that she settled it another way.
- A ticked version with no changes counts as an answer, and he's told that it found the words right and didn't check the marks. "O káre!" and "Well said" need no changes from anyone, and at least one unticked version.

**Corrections**
- His usual number is from 0 to 5, and starts at 2. He can ask for more on one message, which lasts until he goes back to his usual number there.
- He opens a message's corrections when he's ready, and they aren't swapped for others later. He's told whether there are more, but not how many. If one of his is overtaken, he's told so, and can ask for one more.
- Lowering his number hides the corrections that he opened last, and raising it brings the same ones back.
- Of two changes that tie, the one that's earlier in the message comes first.
- A correction that's taken back, is overruled or is waiting again after he opened it says so, and leaves his notebook. It still uses up its place.

**Where added words go**
- They go straight after the word before them, with one space, ahead of any punctuation. At the start they go just before his first word, with one space, and begin with a capital if that word does.
- But where he has punctuation or a line break between two words, the added words that follow the relative's last one there are *late*. They go just before his next word, in the same way. If they're all late, the card says "before" that word and the caret goes there, for the relative and the elder too.
- That's still one correction. Of today's versions that count toward it, the one with the most late words decides, so a card can change sides after he has opened it.

**Now say it**
- It's below his cards whenever one of them stands. It has his whole message with just those of his cards that stand put in, and the new words highlighted. The rest is just as he typed it.
- A changed word reads as its card writes it. A change to several words replaces everything from the first of them to the last.
- A word that's left out takes the spaces before it, and a line break isn't a space. If no word is left before it, it takes everything up to the next word instead. If there's no next word either, what follows it stays. Nothing is highlighted for it.
- Brackets or quotes that would hold nothing, or only commas and stops, go too, as if they were part of the word. They take the spaces before them, unless they begin something and have spaces, commas or stops after them to take.
- A word that begins a later sentence, a line, a quotation or a bracket takes the commas, stops and spaces after it, and not the spaces before. A comma that would be left against another comma or a stop goes.
- A sentence ends at ".", "!", "?" or "…". A colon or a semicolon is a stop too, but doesn't end one. A straight quote opens a quotation if it's right against the word.
- Words are added before any is left out. So "Hello, mo dé", with "Hello" left out and a word added on either side of it, keeps its comma.
- A stray keycap sign that would now make an emoji of a digit gets a space before it.
- In a message with the original reading, a hyphen or an apostrophe may be all that parts two words. If leaving out or adding a word would make that join two others, it gets a space before it. An emoji that such a message takes for a word counts as one here, as it does on the cards.

**Settling**
- An elder chooses one of the relatives' changes, or keeps his own word, and any elder can change or reopen that. A chosen change is ranked by how many relatives made it.
- If the chosen change is taken back, one that was turned down waits for an elder again, even if it's alone and however many relatives make it. She can choose it or keep his word. A lone change that the ruling never saw stands.
- He's told that a word is waiting if he has opened that change, or has nothing else to open.
- A change to several words has to win at each of them. The gap between two of those is only put to the elder if a relative adds a word there, or if the change was turned down there.
- Waiting and Settled each show ten words at first, newest message first, and ten more for each "Show earlier ones". No others are sent, but the counts cover them all.

**People**
- Someone who is removed is signed out, and their messages stay. If they're restored, they wait for a part again, and are no longer an organizer.
