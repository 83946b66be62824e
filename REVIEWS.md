# Reviews

## 2027-01-09, at 66b9a49

One bug was found.

### What was tried

- About 180 answers written by hand, for references and citations: other styles' habits, distractions, odd dashes and digits.
- 3,200 invented sources, with their facts dropped, moved, misspelled, cut short or reworded, every name in other forms, and every distraction in its rival's place.
- 4,000 filings, and 300 runs of random mistakes and choices of kind. Each retest tested the head of the queue, and right answers always emptied it.
- In Chromium, at desk and phone width: double clicks, two tabs, a reload, the choice by keyboard, full storage, Amharic and answers of 600 characters.

A seed below is that of a saved round with no skills, as `round_of(kind, seed)` in site/src/visits.tests gives it. Each case was seen on the page.

### Bug: one wrong fact that's partly like the right one costs two mistakes

Each answer is the right reference but for one fact.

| Source | It prints | The answer has | The two notes |
|-|-|-|-|
| Thesis, seed 10 | Hawassa University | Addis Ababa University | Miscopied "Ababa University". Leave out "Addis". |
| Article, seed 0 | Highland Agriculture Review | Highland Agriculture Journal | Miscopied "Highland Agriculture". Leave out "Journal". |
| Chapter, seed 3 | Remembering the Great Famine | Remembering the Great Drought | Miscopied "Remembering the Great". Leave out "Drought". |
| The first book | Many Tongues, One Market | Many Tongues, Market One | Miscopied "Many Tongues, Market". Leave out "One". |

The first in full is `Helen Benjamin (2004). Adoption of Row Planting in Chencha. MSc thesis, Addis Ababa University.`

**The right answer** is one mistake of fact, with one note that quotes all of the wrong fact. README.md says that words from nowhere in place of one fact cost "one mistake of fact, and nothing else", and the owner's ticket at c61db58 calls two marks for one wrong fact a fault. "Jimma University" on the same thesis does cost one.

**What it did:** the page says "2 to correct", both under facts. The second note says that the word isn't "part of a reference in the house style", even when it's a word of the title, as "One" is. The answer also loses its credit for every distraction that it passed over, so those retests don't advance: on the thesis, "Jimma University" counts four as right and "Addis Ababa University" none.

It was seen in titles, subtitles, journals, publishers and universities, most often when the first or last word is the wrong one.

### For the owner to decide

These follow a rule or a limit that's written down, but could hurt a student.

1. **A filing can reward the very mistake that it drills.** The list keeps each other word of the name out of the right gap only when that word stands alone, but a student files by the whole name. In a thesis's filing with seed 822, Helen Kamau has her family name last, and the list has Helen Abate and then Samuel Abate. Filing her as "Helen Kamau" picks the right gap, and Names is marked right. That was so for 14 of 4,000 lists. In 64 more, the mistake is charged to order and not to names. With seed 30, filing the Ethiopian Tigist Tesfaye as "Tesfaye, T.", after Tesfaye, P., brings back "Filing alphabetically", and not her kind of name.
2. **Initials are taken for a missing degree** (under Limits). On an MA thesis by Meron Alemu Desta, "Desta, M. A." with no degree is told "You put the degree out of order", and "Finding the degree" counts as right. So it does with "BA thesis".
3. **A title that isn't on the list hides a mistake under names** (under Limits). "Hajji Alemu" for Meron Alemu counts as right for her kind of name, though it has only the father's name. "Ato Alemu" brings that skill back.
4. ***Skip this one* drops a half-written answer without asking,** and there's no way back to it. *Practise* and the buttons on *House style* do ask.
5. **One pair of asterisks round a title and its subtitle costs two mistakes** of punctuation, as in `*Ink on Goatskin: The Working Lives of Scribes*` (book, seed 3), and neither note's advice mentions them. *House style* says that italics aren't marked, and the box has no other way to type them.

"c. 1999" after an author called Claire also costs a false mistake under names, but the owner has already settled that it stays.
