# Reviews

## 2027-01-09, at 8dbaf12
Dan is the learner, with his number at 2 unless it says otherwise. Bisi, Tunde and Kemi are relatives, and Mama is the elder. Square brackets show what "Now say it" highlights.

**What I tried.** Through the built server: about 70 messages with everyday and odd versions, a visitor and a waiting stranger on 12 routes, inviting, removing and restoring, five callers at once, a repeat after a kill, and the largest message with five versions (about 20 ms a call at most). I also ran 7,700 random histories of versions, take-backs and rulings on one message, looking for a wait that no elder can end or a false "relatives differed". In Chromium: typing and the tick box through a reload, Back and a second device, the mark keys, the elder's marks and the notebook on a phone. I found no leak, lost data or panic.

### Bugs
**1. A word that's added before a replaced word is taught as that word's replacement, and is counted apart from the same addition by others.**
- Input: Dan writes "Mo lọ market". Bisi sends "Mo lọ sí ọjà", and Tunde sends "Mo lọ sí market". Dan opens two.
- Right: add "sí" from 2 of 2 relatives, since both put it after "lọ" and SPEC.md ranks changes by how many made them. Then "market → ọjà" from 1 of 2, which gives "Mo lọ [sí] [ọjà]".
- It did: add "sí" from 1 of 2, and "market → sí" from 1 of 2. "Now say it" has "Mo lọ [sí] [sí]", and his notebook says that the family's word for "market" is "sí" ("to"). Nothing goes to Mama.
- It needs no disagreement. If he writes "Mo lo market" and three relatives all send "Mo lọ sí ọjà", he gets "market → sí" from 3 of 3, and "Mo [lọ] [sí]".
- Likewise "Mo wà kitchen", sent as "Mo wà ní ilé-ìdáná" and "Mo wà ní kitchen", gives "Mo wà [ní] [ní]".

**2. A ticked version with just the same words as an unticked one is taken for different changes,** where neighboring words differ only in their marks.
- Input: Dan writes "Mo kí ọ o". Bisi sends "Mo kí ọ". Tunde ticks "Leave the marks to others" and sends "Mo ki o". Dan opens two.
- Right: one correction from 2 of 2 relatives, and "Mo kí ọ". Tunde typed Bisi's words, and NOTES.md says that relatives haven't differed just because one left the marks off another's words.
- It did: leave out "ọ" and leave out "o", each from 1 of 2. "Now say it" has "Mo kí", though both relatives kept a third word.
- If Dan writes "Mo kí ọ́ o", the same two versions go to Mama as a dispute, and both she and Dan are told that relatives differed, against rule 19.
- If he writes "Mo rí o", Bisi sends "Mo rí ọ o" and Tunde a ticked "Mo ri o o", Tunde's word doesn't take Bisi's marks. It waits for Mama, and once she accepts it Dan has "Mo rí [ọ] o [o]".

**3. He's told that more relatives have agreed on another correction when they haven't.** This one is small.
- Input: Dan writes "Mo lo oja lana". Only Bisi answers, with "Mo lọ ọjà lánàá", and he opens two. She then sends "Mo lo ọjà lánàá" in its place.
- Right: the card for "lọ" is taken back, and he can ask for one more. No change has gained a relative.
- It did: it also says "More relatives have since agreed on another.", on a pane that begins "1 relative has answered."

### For the owner to decide
Each of these follows the written rules or is a stated limit. I saw each, and each could mislead or hurt someone.
1. **Two ways of making the same repair both stand.** "Mo wà ilé", sent as "Mo wà ní ilé" and as its contraction "Mo wà nílé", gives "Mo wà [ní] [nílé]". "Mo rí o", sent as "Mo rí ọ o" and "Mo rí ọ", gives "Mo rí [ọ] [ọ]". Nobody wrote either, and Mama isn't asked. Should she be?
2. **"Now say it" has him say half of a change.** With his number at 1, "Ekaaro" as "Ẹ kú àárọ̀" gives "[Ẹ kú] Ekaaro". "Mo lo oja lana" as "Lana mo lo oja" gives "[Lana] Mo lo oja lana", and "Mofelosoja" as "Mo fẹ́ lọ sọ́jà" gives "[Mo fẹ́ lọ] Mofelosoja". These limits were accepted before there was a sentence to say aloud.
3. **A word that's added at the start of a later sentence ends the one before.** "Mo ra aṣọ. Ó dára" as "Mo ra aṣọ. Àmọ́ ó dára" gives "Mo ra aṣọ [àmọ́]. Ó dára". The same happens across a line break. Leaving a word out gives "Mo dé., mo lọ" (NOTES.md's open question) and "Mo dé () ilé".
4. **A relative's numbers and names are altered.** An added "2.5" reaches him as "2 5", "10:30" as "10 30", and "Èkó" as "èkó". "Mo ri Bisi ile" as "Mo rí ilé Bísí" gives "Mo [rí] [Ilé bísí]".
5. **A join can be chosen and never reach him.** "Mo n lo", sent as "Mo ń lọ" and "Mo ńlọ", makes two cards. Mama chooses "ńlọ" on the first and "lọ" on the second. Both are settled as she chose, but he gets "Mo n [lọ]", and she isn't told.
6. **Anyone can take another's name.** Bisi renames herself as Mama, and the chat can't tell their messages apart. Does rule 11 mean the name, or just the account?
7. **A learner who is an organizer can see more than he asked for.** With his number at 0, he invited a second address as an elder, retyped his message as "x y z", and was shown Bisi's changes. README.md says that he could.
8. **The tune misses an "n" or "m" that's a syllable on the middle tone.** "nǹkan" is drawn as do re, and "Bímbọ́" as mi mi. I believe that they're re do re and mi re mi, but a speaker should check.
9. **A message with the original reading still takes another keyboard's hyphen for a change.** There, "ilé-ìwé" retyped with U+2011 gives "ilé-ìwé → ilé ìwé". I tried this on the comparison alone.

### What's called proved
The claims on "Now say it" cover its words and highlights, but don't limit the text between them or at its ends, or what capitalizing does to a word. In a copy I put a stray word where one was left out, repeated his last word at the end, and had a capital drop its underdot. `stet prove` still passed. The program makes none of those mistakes.

## 2027-01-09, a second review, at 66aa7b2
The people and the brackets are as above. The code hasn't changed since that review, and nothing that it lists is repeated here.

**What I tried.**
- About 70 more messages, with contractions, moved words, repeated words and several sentences.
- An upgrade from the first release (5f3f34d) with saved versions, opened corrections and a page left open.
- A history of 10,000 messages and 20,000 versions. The lists came back in about 0.1 s, and the server was back 0.3 s after a kill.
- Joining while invited, replaced links and a removed person's, odd names, and ADMIN_EMAIL set to a member's address.
- In Chromium: double clicks and taps, a card that arrives or changes under the elder's hand, sending on a slow connection, signing out and in as another in one tab, and being removed or given another part with the page open.

I found no leak, lost data or panic. I couldn't try out/backup, since `stet deploy docker` needs a tool that wasn't installed.

### Bugs
**1. Two neighboring words that are each changed are taken for a split and a word to leave out, which can drop his "not".**
- Input: Dan writes "Mo kò mọ̀" ("I don't know"). Bisi sends "Mi ò mọ̀", and Tunde sends "Mi kò mọ̀". Dan opens two.
- Right: "Mo → Mi" from 2 of 2 relatives, then "kò → ò" from 1 of 2, which gives "[Mi] [ò] mọ̀". All three texts have three words, nobody split one or left one out, and SPEC.md compares word by word. Nothing needs an elder.
- It did: his one card is "Leave out kò", which goes in his notebook too. "Now say it" has "Mo mọ̀" ("I know"). Mama is asked to choose between "Mo → Mi" and "Mo → Mi ò", and both she and Dan are told that relatives differed. If she chooses "Mi", he has "[Mi] mọ̀".
- With Bisi's version alone and his number at 1, he has "[Mi ò] kò mọ̀".
- Rule 13 excuses a split beside another change, but neither version has a split.

**2. Where one sentence ends with a word like the next one's first, the change lands in the wrong sentence.**
- Input: Dan writes "Mo ti dé. O dàbọ̀". Bisi sends "Mo ti dé o. Ó dàbọ̀", and Tunde sends "Mo ti dé. Ó dàbọ̀". Dan opens two.
- Right: "O → Ó" from 2 of 2 relatives, since both made it, then add "o" after "dé" from 1 of 2. That gives "Mo ti dé [o]. [Ó] dàbọ̀".
- It did: "O → Ó" from 1 of 2, and add "ó" after "O" from 1 of 2, which nobody did. "Now say it" has "Mo ti dé. [Ó] [ó] dàbọ̀".
- It needs no disagreement. If three relatives all send Bisi's version, he gets add "ó" from 3 of 3, and "Mo ti dé. O [ó] dàbọ̀".
- Leaving a word out goes wrong too. "Mo dé ilé. Ilé mi dára" as "Mo dé. Ilé mi dára" gives "Mo dé ilé. mi dára".
- This is akin to the first review's bug 1, but here the words are alike and only the full stop tells them apart, so a cure for that one may miss it.

**3. After an upgrade, two relatives who typed the very same version are said to differ.** This only affects a version that's still as an earlier release saved it.
- Input: under 5f3f34d, Dan writes "Mo rii" and Bisi sends "Mo rí i". Start today's server on that data. Tunde sends "Mo rí i" too, and Dan opens two.
- Right: "rii → rí i" from 2 of 2 relatives. NOTES.md lets Bisi's saved changes stay as they were, but rule 19 has no exception, and her own pane now lists just "rii → rí i".
- It did: Dan gets add "i" from 1 of 2, "Mo rii [i]", and "Relatives put a word in different ways". Mama is told so too, and is offered "rí" or "rí i". She chooses "rí i", as both typed, and he has "Mo [rí i] [i]". Sending Bisi's version again puts it right, but nothing tells her to.

### For the owner to decide
1. **One relative who forgets the box can strip his correct marks.** Dan writes "Mo lọ sí ọjà". Three say that it's right, and Bisi sends an unticked "Mo lo si oja". He's taught "lọ → lo" and the rest, each from 1 of 4, and Mama isn't asked. Should those who kept his word count against a change?
2. **A version that isn't the whole message, or has a remark in it, is taught as corrections.** If he writes "Mo lọ ọjà lana" and Bisi sends just "lánàá", his two are to leave out "Mo" and "lọ". "Mo lọ ọjà" as "Mo lọ ọjà. O káre!" has him say "Mo lọ ọjà [o káre]".
3. **The tone keys mark the "n" of a nasal vowel.** Mama is given "fun" with the cursor at its end, and High tone makes "fuń", not "fún". That's accepted, and he's taught it and sings it as two syllables.
4. **Some ways of typing an underdot count as other letters.** A flat line under the letter (U+0331) gives "lọ → lo̱", and a hook or a cedilla gives "Ẹ ṣé" as "[Ę] [şé]". Only U+0329 is the "short line" of NOTES.md.
5. **The same repair uses a place each time that it occurs.** "Mo lo, mo lo, mo lo oja" as "Mo lọ, mo lọ, mo lọ ọjà" spends both of his places on "lo → lọ", and has him say "Mo [lọ], mo [lọ], mo lo oja".
6. **Corrections on an older message can go unnoticed.** Once 50 messages have followed it, "For you" no longer says that they're ready. "Show earlier messages" also jumps to the top of the 50 that it adds, so he loses his place.
