# Reviews

## 2027-01-09, at 8dbaf12
Dan is the learner, with his number at 2 unless it says otherwise. Bisi, Tunde and Kemi are relatives, and Mama is the elder. Square brackets show what "Now say it" highlights.

**What I tried.** Through the built server: about 70 messages with everyday and odd versions, a visitor and a waiting stranger on 12 routes, inviting, removing and restoring, five callers at once, a repeat after a kill, and the largest message with five versions (about 20 ms a call at most). I also ran 7,700 random histories of versions, take-backs and rulings on one message, looking for a wait that no elder can end or a false "relatives differed". In Chromium: typing and the tick box through a reload, Back and a second device, the mark keys, the elder's marks and the notebook on a phone. I found no leak, lost data or panic.

### Bugs
**1. A word that's added before a replaced word is taught as that word's replacement, and is counted apart from the same addition by others.**
- Input: Dan writes "Mo lọ market". Bisi sends "Mo lọ sí ọjà", and Tunde sends "Mo lọ sí market". Dan opens two.
- Right: add "sí" from 2 of 2 relatives, since both put it after "lọ" and SPEC.md ranks changes by how many made them. Then "market → ọjà" from 1 of 2, which gives "Mo lọ [sí] [ọjà]".
- It did: add "sí" from 1 of 2, and "market → sí" from 1 of 2. "Now say it" has "Mo lọ [sí] [sí]", and his notebook says that the family's word for "market" is "sí" ("to"). Nothing goes to Mama.
- It needs no disagreement. If he writes "Mo lo market" and three relatives all send "Mo lọ sí ọjà", he gets "market → sí" from 3 of 3, and "Mo [lọ] [sí]".
- Likewise "Mo wà kitchen", sent as "Mo wà ní ilé-ìdáná" and "Mo wà ní kitchen", gives "Mo wà [ní] [ní]".

**2. A ticked version with just the same words as an unticked one is taken for different changes,** where neighboring words differ only in their marks.
- Input: Dan writes "Mo kí ọ o". Bisi sends "Mo kí ọ". Tunde ticks "Leave the marks to others" and sends "Mo ki o". Dan opens two.
- Right: one correction from 2 of 2 relatives, and "Mo kí ọ". Tunde typed Bisi's words, and NOTES.md says that relatives haven't differed just because one left the marks off another's words.
- It did: leave out "ọ" and leave out "o", each from 1 of 2. "Now say it" has "Mo kí", though both relatives kept a third word.
- If Dan writes "Mo kí ọ́ o", the same two versions go to Mama as a dispute, and both she and Dan are told that relatives differed, against rule 19.
- If he writes "Mo rí o", Bisi sends "Mo rí ọ o" and Tunde a ticked "Mo ri o o", Tunde's word doesn't take Bisi's marks. It waits for Mama, and once she accepts it Dan has "Mo rí [ọ] o [o]".

**3. He's told that more relatives have agreed on another correction when they haven't.** This one is small.
- Input: Dan writes "Mo lo oja lana". Only Bisi answers, with "Mo lọ ọjà lánàá", and he opens two. She then sends "Mo lo ọjà lánàá" in its place.
- Right: the card for "lọ" is taken back, and he can ask for one more. No change has gained a relative.
- It did: it also says "More relatives have since agreed on another.", on a pane that begins "1 relative has answered."

### For the owner to decide
Each of these follows the written rules or is a stated limit. I saw each, and each could mislead or hurt someone.
1. **Two ways of making the same repair both stand.** "Mo wà ilé", sent as "Mo wà ní ilé" and as its contraction "Mo wà nílé", gives "Mo wà [ní] [nílé]". "Mo rí o", sent as "Mo rí ọ o" and "Mo rí ọ", gives "Mo rí [ọ] [ọ]". Nobody wrote either, and Mama isn't asked. Should she be?
2. **"Now say it" has him say half of a change.** With his number at 1, "Ekaaro" as "Ẹ kú àárọ̀" gives "[Ẹ kú] Ekaaro". "Mo lo oja lana" as "Lana mo lo oja" gives "[Lana] Mo lo oja lana", and "Mofelosoja" as "Mo fẹ́ lọ sọ́jà" gives "[Mo fẹ́ lọ] Mofelosoja". These limits were accepted before there was a sentence to say aloud.
3. **A word that's added at the start of a later sentence ends the one before.** "Mo ra aṣọ. Ó dára" as "Mo ra aṣọ. Àmọ́ ó dára" gives "Mo ra aṣọ [àmọ́]. Ó dára". The same happens across a line break. Leaving a word out gives "Mo dé., mo lọ" (NOTES.md's open question) and "Mo dé () ilé".
4. **A relative's numbers and names are altered.** An added "2.5" reaches him as "2 5", "10:30" as "10 30", and "Èkó" as "èkó". "Mo ri Bisi ile" as "Mo rí ilé Bísí" gives "Mo [rí] [Ilé bísí]".
5. **A join can be chosen and never reach him.** "Mo n lo", sent as "Mo ń lọ" and "Mo ńlọ", makes two cards. Mama chooses "ńlọ" on the first and "lọ" on the second. Both are settled as she chose, but he gets "Mo n [lọ]", and she isn't told.
6. **Anyone can take another's name.** Bisi renames herself as Mama, and the chat can't tell their messages apart. Does rule 11 mean the name, or just the account?
7. **A learner who is an organizer can see more than he asked for.** With his number at 0, he invited a second address as an elder, retyped his message as "x y z", and was shown Bisi's changes. README.md says that he could.
8. **The tune misses an "n" or "m" that's a syllable on the middle tone.** "nǹkan" is drawn as do re, and "Bímbọ́" as mi mi. I believe that they're re do re and mi re mi, but a speaker should check.
9. **A message with the original reading still takes another keyboard's hyphen for a change.** There, "ilé-ìwé" retyped with U+2011 gives "ilé-ìwé → ilé ìwé". I tried this on the comparison alone.

### What's called proved
The claims on "Now say it" cover its words and highlights, but don't limit the text between them or at its ends, or what capitalizing does to a word. In a copy I put a stray word where one was left out, repeated his last word at the end, and had a capital drop its underdot. `stet prove` still passed. The program makes none of those mistakes.
