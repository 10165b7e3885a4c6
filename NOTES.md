# Notes

## Open questions
- **Does "never sees more per message" mean at one time, or ever?** We took it to mean ever. If his screen simply followed the ranking, he'd see new corrections each time that it changed. So he opens a message's corrections when he's ready, and those that he has opened use up his number for good. The price is that one which he opens early may later be overtaken. He's told so, and can ask for one more.
- **Does "most of them agree" need a majority?** We took it to mean the changes that the most relatives made. One relative is enough if nobody changed that word differently, and he sees how many agreed.
- **Does a clear majority still need the elder?** We took it that it does. Even at three to one, the word is held back until an elder settles it.

## Rules that must always hold
One server holds one family. Each person in it has a part: learner, relative or elder. An elder is a relative too. An organizer looks after the accounts, and may have any part.

| Who | Sees | Does |
|-|-|-|
| A visitor, or someone who is waiting to be let in | Nothing of the family's | Joins, and changes their own name and password |
| Everyone in the family | The chat, and who is in it | Writes messages, and deletes their own |
| A learner | The corrections that he has opened, and how many relatives made each | Chooses how many he wants, and opens them |
| A relative | Their own versions | Retypes a learner's message, and changes or takes back that version |
| An elder | The choices for a word that relatives changed differently, and how many made each | Settles it, or reopens it |
| An organizer | Email addresses, and who is waiting | Invites people, lets them in, gives out parts and removes people |

1. Corrections never appear in the shared chat.
2. The learner never sees more corrections on a message than he asked for, even over time, and even if he's given another part.
3. Only he chooses how many he sees.
4. He's given the corrections that the most relatives made first.
5. Words that differ only by a tone mark or an underdot are different words.
6. Each relative counts once toward any change.
7. When relatives changed the same word differently, he's given none of those changes until an elder settles it.
8. Only an elder settles a word, and never in their own message.
9. Nobody is shown another person's version, or who made a change.
10. Only a relative retypes a message, in their own name, and it has to be a learner's.
11. Nobody writes in another's name. A message is never edited, and only its author deletes it.
12. Only an organizer lets someone in or changes their part.
