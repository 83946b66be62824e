# Citations From Title Pages

This is a referencing drill for students who write for an Ethiopian thesis repository, whose staff keep correcting the same mistakes. The page invents a book, a chapter, an article or a thesis, with distractions such as reprint dates, series editors and years in the Ethiopian calendar. You type its reference in the house style, and the page marks your **facts**, **names**, **order** and **punctuation**, each apart from the others. Other tasks have you cite a source in the text, or file it in a list of references. Whatever you miss comes back on later sources until you get it right twice in a row.

## Running the drill

You need Stet, and Node 22.15 or later. Run this from the project's top, and open http://127.0.0.1:8080.

    stet run --watch

The page has no server of its own, and your progress stays in the browser. Stet's pages are experimental, and this one has only been tried in Chromium.

`stet test` runs the tests, `stet prove` proves the claims, and `stet release` writes the site to site/dist.

## A first book

Every new student starts with the same book. Its two pages say this, among other things:

    Language and Society Library
    Series editor: Samuel Thomas              This edition published 2012
    Many Tongues, One Market                  Reprinted 2014
    Dr Meron Desta and Birtukan Gemechu       Printed in Chennai
    Wanza Books
    Uppsala

The cataloguer's slip under them says that both authors have Ethiopian names. Type this answer, and press Enter.

    Meron Desta and Birtukan Gemechu (2014). Many Tongues, One Market. Uppsala: Wanza Books.

The page says "1 to correct", and gives these marks.

| Facts | Names | Order | Punctuation |
|-|-|-|-|
| 1 mistake | Right | Right | Right |

Its note is "You took the reprint date for the year", and shows 2012 in place of 2014. The skill "Passing over the reprint date" is now coming back, so *Next source* brings another source that has been reprinted. After two right answers in a row, the skill is cleared.

On a marked source, you can point at a fact, or tab to it, to see why it's there. *Correct it* lets you mend your answer while its notes update. *Kind of source* keeps the drill to one kind, such as theses. The *House style* tab has the rules, and *Progress* lists what has caught you out.

## What's proved, in brief

These are proved for every source and every answer:

- Every fact that an answer needs is printed on its source.
- A right fact is never called missing, wherever it is. If moving one fact would put all those that were found in order, that's one mistake of order.
- The form that a name must take depends on its stated kind, and never on its spelling.
- A missed skill waits until it has been got right twice in a row, and *Next source* tests the one at the head of the queue.
- A filing has exactly one right gap.

Most of the marker's judgement of a wrong answer is only tested. That includes where it finds a fact, which words it takes for a name, a miscopy or a distraction, and whether a punctuation mark is wrong. Splitting an answer into words is only tested too, and so is all that the page draws and saves. [The detail](#whats-proved-and-whats-tested) follows the rules and the limits.

## The three tasks

### Writing a reference

The house style gives a book, a chapter, an article and a thesis like this.

    Almaz Getachew and Mwangi, A. (1999). City of Lions: Life on Seven Hills. 2nd edn. Accra: Baobab Press.
    Almaz Getachew (1999). “Shoeshine Economics”. In Chen, W. (ed.), City of Lions, pp. 15–32. Accra: Baobab Press.
    Almaz Getachew (1999). “Shoeshine Economics”. Urban Africa, 10(6), pp. 15–32.
    Almaz Getachew (1999). City of Lions. MA thesis, Wollo University.

An Ethiopian name is the person's own name and then the father's, in full, with the grandfather's left out. Any other is the family name, a comma and an initial. The same spellings turn up under different kinds, so only the slip says which rule applies. Where a thesis gives its year in both calendars, the Gregorian year is cited. An answer can be up to 600 characters long.

### Citing in the text

The desk also shows a sentence to quote, on an inside page that prints its number. You type the author, any second author, the year and that page.

    (Almaz Getachew and Mwangi, 1999, p. 17)

- An Ethiopian name is written as in a reference. Any other is the family name alone.
- A chapter's or an article's page lies inside its range, and no page equals another number on the desk.
- A citation has three distractions of its own: a PDF reader's counter, which is always shown, the page range ("pp." and all), and the editor of a chapter's book. Either number of the counter or of the range counts as that distraction.
- It shares a reference's skills of finding the authors and the year, and of passing over their distractions. Those include the honorific, the month and a neighbouring chapter's author. Anything else from a reference's pages counts as words from nowhere.
- Finding the page is a skill of its own. Names, order and punctuation have separate skills, whose labels end ", in the text".

### Filing

The desk also shows five other references, in order. You pick the gap where the source's own belongs, which is only shown after marking.

- References are ordered by the first author's name as a reference gives it, word by word, ignoring capitals, accents and punctuation, and then by year, earliest first. None ties.
- Some lists have another work by the same author. Every year that the source prints then gives the same gap, so filing marks neither facts nor punctuation.
- A wrong gap is one mistake, the first of these that applies. Where another word of the author's name would go alone, it's under names, with a skill for each sort of name, ending ", in filing". Next to the author's other work, it's "Filing by year". Anywhere else, it's "Filing alphabetically". Those two are under order.
- Only the right gap counts any skill as right. The note shows that gap and says why, so a filing has no *Correct it*.

## How an answer is marked

These rules hold for a reference and a citation alike. A *miscopy* is a close copy of the right fact, and *words from nowhere* are those that aren't on the source.

### Wrong facts and extra words

- One wrong fact costs one mistake of fact, however like the right one it is. Words that are added to a whole, right fact are extra words, which cost one mistake on each side that has any. They have no skill to retest, and aren't in the bars on *Progress*.
- Where just one fact is lacking at some place in the order, all the words from nowhere in that place are that wrong fact. That includes one that's only like a name or a distraction, as "Adam" in "Adam Smith" is like "Adama", unless it's all that's there and could stand for the fact. Where more are lacking, each takes one phrase, which has to be a number just if the fact is, and the rest are extra.
- Words beside a miscopy are part of it, as in "Wanza Boks Ltd", unless they're the style's own, another fact or a distraction, or stand for a fact that's lacking. Those beyond the house's marks go with the next field, so "Kenya" is extra in "Nairobi, Kenya: Wanza Boks". Names keep their own rules.
- Where a fact is given twice, the copy that leaves the most facts in order is the fact, and the other is a mistake of fact. A tie goes to the first that's as the house cites it, or else the first. But the first copy stands for the fact before it, if that's lacking and no other phrase does, as in "3(3)" for "12(3)".

### Distractions

- A distraction is taken for a fact that it rivals, if that's left out, however far away it is, though one in the fact's own place is preferred. It takes the rest of its own phrase with it, as in "Unity Offset Ltd". If the right fact is there too, the distraction is a mistake of fact by itself.
- It's recognised even if it's miscopied, or written as "Doctor" for "Dr". A label such as "First published", by itself, is extra words.
- It doesn't count as passed over if a wrong fact has two of its words together, as in "Diploma thesis, Department of History", or if the answer has extra words from nowhere.

### Names

- One rightly spelled word is enough to find a person, even the grandfather's name, and even in the middle of a title. Alone, it's the right person with a mistake under names, unless it's a family name in a citation.
- An Ethiopian name with one word right and in its own position, and a word from nowhere for the other with only a space between, is miscopied. So "Tigist Kebede" for "Tigist Bekele" is one mistake of fact, and a bystander is recognised in the same way. An initial, a number or a title such as "Dr" isn't such a word, and nor is one that's added, as in "Tigist Maria Bekele".
- The initial of any of an Ethiopian's names, after the name, is part of it with or without a comma, so "Tigist Bekele, W." is one mistake under names. It's the next person's if it runs on into their name and could be theirs, as in "Tigist Bekele, N. Kamau". Nor is it the name's if it starts a degree or a date, as in "B.Sc.", "n.d." or "c. 1999". Any other letter is an extra word.

### Degrees, editions and pages

- The right fact in another spelling is one mistake of punctuation. That goes for "Second" in place of "2nd", for two pages joined by "to", and for a degree's full name, alone or on either side of its letters. Another degree's name is a mistake of fact.
- "Masters" or "Master's", alone, is a spelling of any thesis's master's degree. With a degree's name or letters beside it, it's marked as that degree's full name is. So on an MA thesis, "Masters of Arts" is one mistake of punctuation, and "Master's (MSc)" is one of fact. Beside the right doctorate, as in "Master's (PhD)", it's an extra word.

### The two calendars

- The era can be written "E.C.", "EC" or "ዓ.ም.", with or without its stops or a space after the year, and is marked alike. Any other letters that touch a year, as in "2015b", make it a wrong year.
- The Ethiopian year is one mistake, with or without its month and its era, as in "Sene 2007 E.C.".
- A thesis's right year stays right with a month or the era beside it, which is one mistake of fact. "June" is the month's distraction. Where both calendars are printed, so is "Sene", and the era is the Ethiopian calendar's. "Sene" and the era together are one mistake, the calendar's, and the month then counts as neither passed over nor missed.

### Order

- As few facts are blamed as will explain the order. Where there's a choice, two that changed places are blamed, and not the one between them. Of two neighbours that changed places, one is blamed, and the other counts as neither right nor missed for order.
- A miscopy or a distraction can be out of order too. Words from nowhere are only taken for a fact in its own place, so two facts that change places around them count as neighbours.

### Punctuation

- Capitals, accents, italics, repeated spaces, curly or straight double quotes, and the length of a dash aren't marked. The style's own words, such as "and", "In", "pp.", "page", "pg.", "pgs." and "edn", count as punctuation.
- Wrong marks between two fields are charged to one of them. They aren't marked beside extra words, or beside a fact that's missing, out of order or not on the source.
- A spare pair of quotation marks, brackets or asterisks round one field is one mistake, and is that field's. A pair round both a title and its subtitle costs two.
- A wrong fact's own brackets or quotation marks cost nothing more, as in "Wanza Boks (Ltd)", and nor does a full stop or a question mark after a miscopy's wrong last word.
- A family name's comma and its initial's full stop are one skill, "Punctuating a family name", apart from the marks between fields. "& Kamau N" is one mistake that brings back both skills, and either counts as right when only the other slipped. A slip in a name that's out of order, misspelled or in another form costs nothing more, but that answer doesn't count towards clearing the skill.

### A citation's brackets

- Leaving off both brackets, or putting other marks in their place, is one mistake, the author's, and the page's punctuation then doesn't count as right. If the author is missing, out of order or not on the source, the brackets aren't marked.
- A bracket that opens at the year, as in "Tigist Bekele (2015, p. 63)", is one mistake, the author's, with or without a comma before it. The year's punctuation then counts as neither right nor missed. If the bracket isn't closed after the page, or has other marks with it, the year has a mistake too. If the first of two authors is missing, out of order or not on the source, the mistake is the year's alone.
- Otherwise a bracket is marked wherever the marks are wrong. So one that's left off is the mistake of the field beside it, and one that's moved, as in "(Tigist Bekele, 2015), p. 63", costs two. A full stop after the citation isn't marked.

## What comes next

### The task

- The head of the queue decides. A citing or filing skill brings that task, and any other brings a reference, even one that a citation marks too. *Practise* chooses likewise. A citation also retests any waiting skills that it shares with a reference.
- With nothing waiting, the tasks take turns: reference, citation, filing. *House style* has buttons that start a citation or a filing, and the turns go on from that. Each task counts once on *Progress*, under "Tasks done".
- *Skip this one* moves on without asking. The skipped source isn't counted, and its retests wait for the next.
- *Practise* and the buttons on *House style* ask first if an answer is half written, or a gap is picked but not handed in. *Start over* always asks, and is only offered once a task has been done.

### The kind of source

*Kind of source* offers *All kinds*, *Books*, *Chapters*, *Articles* or *Theses*, before and after marking. The choice takes effect from the next source, and is saved with your progress. A new student, an older save and *Start over* all give *All kinds*.

- With *All kinds*, the four take turns, going on from the kind that's on the desk. While skills are waiting, it's the kind that can test the first of them and the most of the rest.
- With a kind chosen, the drill brings that kind for every task, including those from *Practise* and *House style*. The five other references in a filing's list are of any kind.
- A retest outranks the choice. If the chosen kind can't test the skill at the head of the queue, or the one that you asked to practise, that one source is what *All kinds* would bring, and a line under the skills says why. A thesis has no reprint date, for instance. A skill that's further back waits for its turn at the head.

## Limits

**Names and initials**
- Initials "M. A." may be taken for a degree that the answer lacks, and "B. A." for the candidate's earlier degree.
- Titles such as "Dr" and "Ato" are known from a list, in site/src/marking/written_names.stet. Any other before a father's name alone, as in "Captain Bekele", is taken for a wrong first name.
- An initial "E." before the Ethiopian year, as in "Kovács, E. (1997)", may be taken for that of "E.C.", which adds a mistake of punctuation.
- In a citation, a wrong year that starts with one of the name's initials, as "c. 1999" does after Claire Moreau, may be taken for part of the name. A "P." after a family name is taken for a stray "p.".

**Other facts**
- The letters of other degrees, such as "MBA", are known from a list too, in site/src/marking/degrees.stet. Beside any others, as in "Masters (DBA)", "Masters" is taken to be alone.
- "60to84" and "page 60 to page 84" are wrong pages.
- A style's word at the end of a wrong fact, as in "Seed Season and", can cost a mistake of punctuation too.
- A note may leave off the end of a wrong fact, quoting "Master's (MSc", or "n." for "n.p.".

**Citing and filing**
- In "Kamau and Tigist Bekele (2015, p. 63)", only the authors' order is marked, and not the late bracket.
- A filing's other references are books, articles and theses, with one author each.
- Only lone words of the author's name are kept out of a filing's right gap. A whole name in the wrong form can still land there, as "Helen Kamau" can for "Kamau, H.", though that's rare.

## What's proved and what's tested

These hold for all the rules below:

- What the page draws and saves is only tested, and so is handing each answer's marks on to the record.
- The proofs about marking start from the answer's words. Splitting text into words, and setting aside capitals and accents, is only tested.
- What's proved of marking a reference is proved of a citation too, apart from a family name's comma and initial.
- A proof is about a call that finishes. Inventing a source and marking a reference or a citation are proved to finish, short of running out of memory or stack. That a filing's list can always be invented is only tested.
- No rule relies on a check at run time.

### Sources

**Every required fact appears on the displayed source.** There's no answer key: the reference is read off the source's printed lines.
- *Proved:* a source can be invented for any kind, skills and seed, and the stock never runs out. It prints all the facts that its kind needs, every part of the reference is one of its printed facts, and every name that it prints is among those for the slip.
- *Tested:* that those facts and the names' kinds are on the screen, that no fact on a source is part of another, and that a saved seed keeps giving the same source.

**A right citation begins with the word that its reference is filed under, and every fact in it is on the desk.**
- *Proved:* a citation has the same authors and year as the source's reference, and a page, and each is one of the source's printed facts. Both the citation and the reference begin with the word that the author is filed under.
- *Tested:* that those facts are on the screen, that the page is inside its range, and that it's no other number on the desk.

**A filing has exactly one right gap, and no other word of the author's name would go there.**
- *Proved,* of any list that's invented: it has five references in order, none ties with another or with the source's, and just one gap keeps it in order. No other word of the name, taken alone, would go in that gap. Only that gap is marked right, and any other is one mistake, the first of the three that applies.
- *Tested:* that the keys by which names and words are compared agree with the references as they're printed, that every year on the source gives the same gap, and the notes. Also that the stock has somebody to stand between the author and each other word of their name, for every author that can be invented.

### Marking

**The house reference is flawless, and an answer that lacks a fact is marked for it.**
- *Proved:* an answer is flawless if each fact first appears in its own place, as the house cites it, with just the house's marks and words between. Any answer costs a mistake of fact for each fact whose words it doesn't have together, in any accepted spelling, and for each person of whose name it has no word.
- *Tested:* that an invented source's reference, once it's written out, is such an answer. Also that one wrong character spoils it, that extra words or a distraction beside the right facts cost a mistake, which spellings are accepted, and whether a mistake of fact is called missing, a miscopy, a distraction or something that isn't on the source.

**One wrong fact in an otherwise right reference costs one mistake of fact.** That goes for words from nowhere in place of any fact, which cost nothing else, and for any fact but a name, however like the right one it is.
- *Proved:* only the mistake itself, as above, and not that there's no other.
- *Tested:* with made-up words, numbers and punctuation in place of each fact of any source. Also with a fact's words added, dropped, swapped, replaced and misspelled, and with the stock's other entries and the neighbouring facts in its place. Its note then quotes all of it, and the other distractions count as passed over. A distraction, or another of the reference's facts, in among its words can be a mistake of its own.

**A right fact in the wrong place is one ordering mistake, and is never also called missing.**
- *Proved:* if a fact's words are together anywhere in the answer, it's never marked missing or wrong. That includes another accepted spelling, such as "M.A." or "Masters" with no degree beside it, and a person's two names in full, either way round, as in "Nora Kamau" for "Kamau, N.". A fact that's out of order isn't also marked missing, or blamed for punctuation.
- *Proved, of a name in any other form:* one rightly spelled word is enough for it not to be called missing. The person is then only marked wrong if the answer also misspells the name, or has another word for one of an Ethiopian's names.
- *Proved, of the facts that were found:* if they're in order there's no ordering mistake, and if moving one would put them in order there's exactly one. That one is the fact that moved, if it passed two others or more, and otherwise it's one of the two neighbours, and neither of those counts as right. However many have moved, the rest are in order, and blaming fewer wouldn't do.
- *Tested:* where in the answer a fact is found, and which copy is taken if it's there twice. Which words are taken for a name, since the rest are extra words. What counts as a misspelling, a miscopy or a distraction, and where it ends. Whether a degree is beside "Masters". Which of two neighbours is blamed, and that the other gets no credit when a third fact has moved too.

**When two facts change places around a third, and nothing else has moved, those two are blamed and retested, and no other.**
- *Proved:* if that's the order of the facts that were found, those two are marked out of order and no other is, whichever facts are wrong or left out.
- *Tested:* that the same two are blamed when another fact has moved as well, and that the notes, the labels, *Progress* and the retests follow the blame.

**Wrong punctuation between two facts that are side by side and in place is charged to one of them. A citation's late opening bracket is charged to the author.**
- *Proved:* only that, once marks have been judged wrong or a bracket late, a fact is picked to take the blame.
- *Tested:* judging the marks and the bracket, that the blame then costs a mistake, and that the year gets no credit after a late bracket.

**Names follow the house rule for their stated kind, without guessing from spelling. Keeping the grandfather's name or initial after the author's never counts as leaving him out.**
- *Proved:* the form in which a name is cited is the one given above, and depends on its stated kind alone. The words that are taken for the right person's name, rightly spelled, cost a mistake under names just when they aren't in that form, as when there are more than two. A family name's comma and full stop are left to punctuation.
- *Tested:* which words are taken for the name, that another kind's form costs nothing else, and which advice is given. Also that the grandfather's name or initial is taken for part of it, with or without a mark before it, and that the skill goes on waiting when its retests make that mistake. The exceptions are an initial that could be the next person's, and two that are taken for a degree.

### Retests and progress

**The sources that follow retest what was missed.**
- *Proved:* every missed skill joins the queue, and none leaves it without being got right. The very next source tests the first one that was missed, and each later source tests the head of the queue, in the task that the skill belongs to. A source from *Practise* tests that skill instead, and a task that you start from *House style* needn't retest anything. An answer is counted once, so correcting it or skipping a source doesn't change the record.
- *Proved, over any run of answers:* a skill waits from when it's missed until it has been got right twice in a row. A miss starts the count again, and an answer that doesn't use the skill leaves the count alone. A field's or a name's skill is got right just when the answer was marked for it and made no such mistake. No distraction counts as passed over in an answer that has extra words from nowhere.
- *Tested:* tracing a mistake to its skill, when else a distraction counts as passed over, that right answers empty the queue, that the tasks take turns when nothing is waiting, and the figures on *Progress*.

**A family name's punctuation is retested on a family name, and never clears without one.**
- *Proved:* when this skill heads the queue or is practised, the source's reference has a family name. The skill is only got right by an answer that has one of the reference's family names in the house form, and no slip that was found in another.
- *Tested:* which slips are the name's and which the field's, finding a slip that costs no mark, and that two right answers clear it.
- While the skill is further back, the next reference also has a family name, unless a kind of Ethiopian name is waiting or you asked to practise something else. Only part of that is proved: a source has one if it's invented with this skill in mind.

**No task counts towards a skill that it gave no chance to miss.**
- *Proved:* a task only counts skills that it marks. A filing counts just those that one of its wrong gaps would have missed. A reference or a citation only counts a skill if its source prints the field, the sort of name or the distraction that the skill is about.
- *Tested:* that for each skill that a right reference or citation counts, some other answer would have missed it.

**The drill brings the chosen kind unless a retest needs another. Choosing never changes the source on the desk, a half-written answer, or anything on *Progress*.**
- *Proved:* the next source is of the chosen kind if no skill is due, and otherwise just when that kind is listed as able to test the skill. Bringing a source leaves the choice as it was, and what's proved above of retests holds whichever kind is chosen. With *All kinds* and nothing waiting, the kind is the one after the desk's. Choosing leaves the source, its answer or picked gap, and the whole record as they were.
- *Tested:* that a kind is only passed over when its source wouldn't have tested the skill, which kind comes instead, and the line that says why. Also that the screens show the same after a choice, and that it outlasts a reload, is shared between tabs, and is *All kinds* for an older save and after *Start over*.

**Neither progress nor a half-written answer is dropped by *Start over*, *Practise* or *House style* without asking.**
- *Proved:* starting over needs a yes in a dialog, and so do the other two if an answer is half written. That rests on Stet's experimental model of a page.
- *Tested:* what counts as half written, that progress outlasts a reload and is shared between tabs, and that a save that can't be read starts the drill afresh.

## The code

| In site/src | |
|-|-|
| house/ | The house style, the rule for names and the order of a list |
| sources/ | Inventing a source, and reading its reference or its citation off it |
| filing/ | Inventing a list, and marking a gap in it |
| marking/ | Aligning an answer with the fields, which starts in align.stet, and marking it, which starts in marking.stet |
| drill/ | The record, the queue of retests, and choosing the next source |
| session.stet, app.stet, views/ | The saved state and the screens |
| samples.tests, verdicts.tests, visits.tests | The sources and the helpers that the tests share |

It uses Stet's look, icons, tabs, dialog, tooltips and data_table. It leaves out diff_view, which compares two texts in order, while this has to match facts wherever they are and name them. It leaves out toasts too, since feedback has to stay on the screen. It leaves out sortable, which moves a row that's already in a list, while a filing's own reference is hidden and the five others mustn't move, so the gaps are radio buttons. It leaves out menus and combobox, since the kinds of source are five plain words, for which the browser's own select does.
