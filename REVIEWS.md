# Reviews

## 2027-01-09, at 66b9a49

One bug was found.

### What was tried

- About 180 answers written by hand, for references and citations: other styles' habits, distractions, odd dashes and digits.
- 3,200 invented sources, with their facts dropped, moved, misspelled, cut short or reworded, every name in other forms, and every distraction in its rival's place.
- 4,000 filings, and 300 runs of random mistakes and choices of kind. Each retest tested the head of the queue, and right answers always emptied it.
- In Chromium, at desk and phone width: double clicks, two tabs, a reload, the choice by keyboard, full storage, Amharic and answers of 600 characters.

A seed below is that of a saved round with no skills, as `round_of(kind, seed)` in site/src/visits.tests gives it. Each case was seen on the page.

### Bug: one wrong fact that's partly like the right one costs two mistakes

Each answer is the right reference but for one fact.

| Source | It prints | The answer has | The two notes |
|-|-|-|-|
| Thesis, seed 10 | Hawassa University | Addis Ababa University | Miscopied "Ababa University". Leave out "Addis". |
| Article, seed 0 | Highland Agriculture Review | Highland Agriculture Journal | Miscopied "Highland Agriculture". Leave out "Journal". |
| Chapter, seed 3 | Remembering the Great Famine | Remembering the Great Drought | Miscopied "Remembering the Great". Leave out "Drought". |
| The first book | Many Tongues, One Market | Many Tongues, Market One | Miscopied "Many Tongues, Market". Leave out "One". |

The first in full is `Helen Benjamin (2004). Adoption of Row Planting in Chencha. MSc thesis, Addis Ababa University.`

**The right answer** is one mistake of fact, with one note that quotes all of the wrong fact. README.md says that words from nowhere in place of one fact cost "one mistake of fact, and nothing else", and the owner's ticket at c61db58 calls two marks for one wrong fact a fault. "Jimma University" on the same thesis does cost one.

**What it did:** the page says "2 to correct", both under facts. The second note says that the word isn't "part of a reference in the house style", even when it's a word of the title, as "One" is. The answer also loses its credit for every distraction that it passed over, so those retests don't advance: on the thesis, "Jimma University" counts four as right and "Addis Ababa University" none.

It was seen in titles, subtitles, journals, publishers and universities, most often when the first or last word is the wrong one.

### For the owner to decide

These follow a rule or a limit that's written down, but could hurt a student.

1. **A filing can reward the very mistake that it drills.** The list keeps each other word of the name out of the right gap only when that word stands alone, but a student files by the whole name. In a thesis's filing with seed 822, Helen Kamau has her family name last, and the list has Helen Abate and then Samuel Abate. Filing her as "Helen Kamau" picks the right gap, and Names is marked right. That was so for 14 of 4,000 lists. In 64 more, the mistake is charged to order and not to names. With seed 30, filing the Ethiopian Tigist Tesfaye as "Tesfaye, T.", after Tesfaye, P., brings back "Filing alphabetically", and not her kind of name.
2. **Initials are taken for a missing degree** (under Limits). On an MA thesis by Meron Alemu Desta, "Desta, M. A." with no degree is told "You put the degree out of order", and "Finding the degree" counts as right. So it does with "BA thesis".
3. **A title that isn't on the list hides a mistake under names** (under Limits). "Hajji Alemu" for Meron Alemu counts as right for her kind of name, though it has only the father's name. "Ato Alemu" brings that skill back.
4. ***Skip this one* drops a half-written answer without asking,** and there's no way back to it. *Practise* and the buttons on *House style* do ask.
5. **One pair of asterisks round a title and its subtitle costs two mistakes** of punctuation, as in `*Ink on Goatskin: The Working Lives of Scribes*` (book, seed 3), and neither note's advice mentions them. *House style* says that italics aren't marked, and the box has no other way to type them.

"c. 1999" after an author called Claire also costs a false mistake under names, but the owner has already settled that it stays.

## 2027-01-09, a second review, at 7e04eab

Four bugs were found. The code hasn't changed since the review above, so its bug and its questions are still open.

### What was tried

- 18,000 answers with two mistakes at once, and 32,000 with several mistakes and a fact that's moved, each compared with the sum of its parts.
- 13,000 slips of one punctuation mark, 44,800 answers with every name in one of 14 forms, and about 100 by hand, mostly abbreviations, degrees and Ethiopian dates.
- 240 seeds at each of 5ea8af1, e272967 and 17e6d79. They all gave the same references as today.
- In Chromium: dark mode, forced colours, Enter while an input method is composing, editing in mid-answer, Back after another tab has moved on, storage that's refused, *Practise* in a sorted table, and double clicks on *Start over*, *Practise* and *Mark it* at nine window sizes. Nothing went wrong there.

Seeds are as above, and each case below was seen on the page.

### Bug 1: keeping the grandfather's initial after a comma clears the skill of leaving him out

The book with seed 7 is by Zewditu Tesfaye Alemu, an Ethiopian name.

    Zewditu Tesfaye, A. (2021). Borrowed Rain. Uppsala: Red Terrace Press.

**The right answer** is one mistake under names, which brings back "Ethiopian names with a grandfather's name". The name has been put in a family name's form, and README.md says that the right person's name costs a mistake under names just when it isn't in the house form. "Zewditu Tesfaye A." and "Zewditu Tesfaye, Alemu" are both marked that way.

**What it did:** Names is "Right", and Facts has a mistake, "Leave out the extra words: A.". Nothing comes back, and the name's skill counts as right. After missing that skill, answering its two retests with "Abebe Haile, A." and "Girma Haile, N." made *Progress* say "Cleared". The owner's ticket at c61db58 calls it a fault when a skill is cleared by making its mistake.

A citation goes the same way, as in `(Zewditu Tesfaye, A., 2021, p. 156)`. And "Alemu, Z., T." costs a mistake of fact, the extra "T.", on top of its mistake under names.

### Bug 2: after "Masters", the wrong degree counts as found, and the right one costs a mistake of fact

The thesis with seed 10 is for a "Master of Science (MSc)". Each answer is the right reference but for its degree.

    Helen Benjamin (2004). Adoption of Row Planting in Chencha. Masters of Arts thesis, Hawassa University.

| The answer has | The right answer | What it did |
|-|-|-|
| Masters of Arts thesis | One mistake of fact, which brings back "Finding the degree", as "Master of Arts thesis" does | "Finding the degree" counts as right. "of Arts" is extra words, and "Punctuating the degree" is charged and comes back. |
| Master's (MA) thesis | The same | The same, with "MA" as the extra word |
| Masters of Science thesis | One mistake. "Master of Science thesis" and "Masters thesis" each cost just one of punctuation. | Two: "Leave out the extra words: of Science", and the punctuation. It also loses its credit for four distractions. |

So the right degree and the wrong one get the same marks and the same retest, and no note says that the degree is wrong. README.md says that another degree's name is a mistake of fact, and SPEC.md that the field that was missed is retested.

### Bug 3: "EC" with no space before it isn't retested as the Ethiopian calendar

The thesis with seed 6 prints "Sene 1997 E.C." and "June 2005".

    Huang, J. (1997EC). Groundwater Recharge in Kaffa: Lessons from a Decade of Records. PhD thesis, Arba Minch University.

**The right answer** brings back "Passing over the Ethiopian calendar year", as "(1997 EC)" and "(1997)" do, since that's the distinction that was missed. With "(2005EC)", README.md says that the year also stays right, as it does with "(2005 EC)".

**What it did:** "(1997EC)", "(1997E.C.)" and "(2005EC)" are each told "The source doesn't give that for the year. Copy it in full from the page." No note mentions the calendar, and only "Finding the year" comes back, which any kind of source can clear.

### Bug 4: an advisor's initial is taken for the "E." of "E.C."

On the same thesis, whose advisor is Kovács Eszter, begin the answer with `Kovács, E. (1997).` and leave the rest right.

**The right answer** is two mistakes of fact, the advisor and the Ethiopian year. Each costs one when it's alone, and every mark is in its place.

**What it did:** "3 to correct". The year is quoted as "E. (1997", a third note says to check the year's punctuation, and "Punctuating the year" comes back. It's rare, since it takes both distractions and such an initial.

### For the owner to decide

1. **"pg." is a mistake of fact, while "page" is one of punctuation.** `(Zewditu Tesfaye, 2021, pg. 156)`, citing the book with seed 7, has every fact right. It's told to leave out "pg", is shown Punctuation as "Right", brings nothing back, and loses its credit for three distractions. So a student who always writes "pg." is never retested on it. "pg." in a reference and "MSc theses" go the same way. README.md has both rules, that words such as "pp." are punctuation and that words from nowhere are a mistake of fact.
2. **A closing bracket that's early costs two mistakes,** the year's and the page's, as in `(Zewditu Tesfaye, 2021), p. 156`. The last ticket made a late opening bracket cost one, because it's "one bracket in the wrong place", and so is this.
3. **The right pages, joined by "to", are called pages that the source doesn't give,** as in "pp. 89 to 112" on the article with seed 0. "Finding the pages" comes back, and not their punctuation.
4. **"(1997 ዓ.ም.)" costs two mistakes of fact** on the thesis with seed 6, where "(1997 E.C.)" costs one. "ዓ.ም." is the same era in Amharic.
