# Citations From Title Pages

A referencing drill for students who write for an Ethiopian thesis repository. The page invents a book, a chapter, an article or a thesis, with distractions such as reprint dates, series editors and years in the Ethiopian calendar. You type its reference, and it's marked four ways, each apart from the others: **facts**, **names**, **order** and **punctuation**. Other tasks have you cite a source in the text, or file it in a list of references. Whatever you miss comes back on later sources until you get it right twice in a row.

Read the two pages and the cataloguer's slip, type the reference, and press Enter. Point at a fact on the marked source, or tab to it, to see why it's there. *Correct it* lets you mend an answer while its notes update. *Kind of source* keeps the drill to one kind, such as theses. The *House style* tab has the rules, and *Progress* lists what has caught you out. There's no server, and your progress stays in the browser.

    stet run --watch    # serves it at http://127.0.0.1:8080 (needs Node 22.15 or later)
    stet test           # runs the tests
    stet prove          # proves the claims
    stet release        # writes the site to site/dist

It's written in Stet, whose pages are experimental. This one has only been tried in Chromium.

## The house style

A book, a chapter, an article and a thesis are cited like this. The style is defined in site/src/house/.

    Almaz Getachew and Mwangi, A. (1999). City of Lions: Life on Seven Hills. 2nd edn. Accra: Baobab Press.
    Almaz Getachew (1999). “Shoeshine Economics”. In Chen, W. (ed.), City of Lions, pp. 15–32. Accra: Baobab Press.
    Almaz Getachew (1999). “Shoeshine Economics”. Urban Africa, 10(6), pp. 15–32.
    Almaz Getachew (1999). City of Lions. MA thesis, Wollo University.

A grandfather's name is left out. Where a thesis gives its year in both calendars, the Gregorian year is cited.

## Citing in the text

The desk also shows a sentence to quote, on an inside page that prints its number. You type the author, any second author, the year and that page.

    (Almaz Getachew and Mwangi, 1999, p. 17)

- An Ethiopian name is written as in a reference. Any other is the family name alone.
- A chapter's or an article's page lies inside its range, and no page equals another number on the desk.
- Three distractions are a citation's own, each with a skill: a PDF reader's counter, the page range ("pp." and all), and the editor of a chapter's book.
- Marks, notes and *Correct it* follow a reference's rules. Leaving off both brackets is one mistake of punctuation, the author's. A full stop after the citation isn't marked.
- Finding the author, the second author and the year, and passing over their distractions, are the same skills as in a reference. Anything else from a reference's pages is extra words, with no skill. Finding the page is a skill too. Names, order and punctuation have separate skills, whose labels end ", in the text".

## Filing

The desk also shows five other references, in order. You pick the gap where the source's own belongs, which is only shown after marking.

- References are ordered by the first author's name as a reference gives it, word by word, ignoring capitals, accents and punctuation, and then by year, earliest first. None ties.
- Some lists have another work by the same author. Every year that the source prints then gives the same gap, so filing marks neither facts nor punctuation.
- A wrong gap is one mistake, the first of these that applies. Where another word of the author's name would go alone, it's under names, with a skill for each sort of name, ending ", in filing". Next to the author's other work, it's "Filing by year". Anywhere else, it's "Filing alphabetically". Those two are under order.
- The note shows the right gap and says why. Only the right gap counts any skill as right.
- A gap that's picked but not handed in is a half-written answer.

## Which task comes next

The head of the queue decides. A citing or filing skill brings that task, and any other brings a reference, even one that a citation marks too. *Practise* chooses likewise. With nothing waiting, the tasks take turns: reference, citation, filing. Each counts once on *Progress*, under "Tasks done". *House style* has a button that starts a citation and one that starts a filing.

## Which kind of source comes next

*Kind of source*, on the *Drill* tab, offers *All kinds*, *Books*, *Chapters*, *Articles* or *Theses*, before and after marking.

- With *All kinds*, the four take turns, going on from the kind that's on the desk. While skills are waiting, it's the kind that can test the first of them and the most of the rest.
- With a kind chosen, the drill brings that kind for every task, including those from *Practise* and *House style*. The five other references in a filing's list are still of any kind.
- **A retest outranks the choice.** If the chosen kind can't test the skill at the head of the queue, or the one that you asked to practise, that source is the one that *All kinds* would bring, and a line under the skills says why. A thesis has no reprint date, for instance. The choice stays as it is. A skill that's further back doesn't overrule it, and waits for its turn at the head.
- The choice takes effect from the next source, so it never asks first.
- It's saved with your progress. A new student, an older save and *Start over* all give *All kinds*. *Start over* is still only offered once a task has been done, since a choice mustn't change *Progress*.

## The rules that it keeps

Each rule below says which part of it is proved and which is only tested. These hold for them all:

- What the page draws and saves is only tested, and so is handing each answer's marks on to the record.
- The proofs about marking start from the answer's words. Splitting text into words, and setting aside capitals and accents, is only tested.
- What's proved of marking a reference is proved of a citation too, apart from a family name's comma and initial.
- A proof is about a call that finishes. Inventing a source and marking a reference or a citation are proved to finish, short of running out of memory or stack. That a filing's list can always be invented is only tested.
- No rule relies on a check at run time.

**Every required fact appears on the displayed source.** There's no answer key: the reference is read off the source's printed lines.
- *Proved:* a source can be invented for any kind, skills and seed, and the stock never runs out. It prints all the facts that its kind needs, every part of the reference is one of its printed facts, and every name that it prints is among those for the slip.
- *Tested:* that those facts and the names' kinds are on the screen, that no fact on a source is part of another, and that a saved seed keeps giving the same source.

**The house reference is flawless, and an answer that lacks a fact is marked for it.**
- *Proved:* an answer is flawless if each fact first appears in its own place, as the house cites it, with just the house's marks and words between. Any answer costs a mistake of fact for each fact whose words it doesn't have together, in any accepted spelling, and for each person of whose name it has no word.
- *Tested:* that an invented source's reference, once it's written out, is such an answer. Also that one wrong character spoils it, that extra words or a distraction beside the right facts cost a mistake, which spellings are accepted, and whether a mistake of fact is called missing, a miscopy, a distraction or something that isn't on the source.

**Putting words from nowhere in place of one fact of a right reference costs one mistake of fact, and nothing else.**
- *Tested,* with made-up words, numbers and punctuation in place of each fact of any source. Only the mistake itself is proved, as above, and not that there's no other.

**One wrong fact other than a name, in an otherwise right reference, costs one mistake of fact, however like the right one it is.**
- *Tested,* with words of each fact added, dropped, swapped, replaced and misspelled, and with the stock's other entries and the neighbouring facts in its place. Also that its note quotes all of it, and that the other distractions still count as passed over.
- Words that are added to a fact that's whole and right are extra words, which cost one mistake on each side that has any. A distraction, or another of the reference's facts, in among the wrong fact's words can be a mistake of its own.

**A right fact in the wrong place is one ordering mistake, and is never also called missing.**
- *Proved:* if a fact's words are together anywhere in the answer, it's never marked missing or wrong. That includes another accepted spelling, such as "M.A." or "Masters" with no degree beside it, and a person's two names in full, either way round, as in "Nora Kamau" for "Kamau, N.". A fact that's out of order isn't also marked missing, or blamed for punctuation.
- *Proved, of a name in any other form:* one rightly spelled word is enough for it not to be called missing. The person is then only marked wrong if the answer also misspells the name, or has another word for one of an Ethiopian's names.
- *Proved, of the facts that were found:* if they're in order there's no ordering mistake, and if moving one would put them in order there's exactly one. That one is the fact that moved, if it passed two others or more, and otherwise it's one of the two neighbours, and neither of those counts as right. However many have moved, the rest are in order, and blaming fewer wouldn't do.
- *Tested:* where in the answer a fact is found, and which copy is taken if it's there twice. Which words are taken for a name, since the rest are extra words. What counts as a misspelling, a miscopy or a distraction, and where it ends. Whether a degree is beside "Masters". Which of two neighbours is blamed, and that the other gets no credit when a third fact has moved too.

**Wrong punctuation between two facts that are side by side and in place is charged to one of them. A citation's late opening bracket is charged to the author.**
- *Proved:* only that, once marks have been judged wrong or a bracket late, a fact is picked to take the blame.
- *Tested:* judging the marks and the bracket, that the blame then costs a mistake, and that the year gets no credit after a late bracket.

**When two facts change places around a third, and nothing else has moved, those two are blamed and retested, and no other.**
- *Proved:* if that's the order of the facts that were found, those two are marked out of order and no other is, whichever facts are wrong or left out.
- *Tested:* that the same two are blamed when another fact has moved as well, and that the notes, the labels, *Progress* and the retests follow the blame.

**Names follow the house rule for their stated kind, without guessing from spelling.** The same spellings turn up under different kinds.
- *Proved:* the form in which a name is cited depends on its stated kind alone. An Ethiopian name is the person's own name and then the father's, in full. Any other is the family name, a comma and an initial, or in the text the family name alone. The right person's name, rightly spelled, costs a mistake under names just when it isn't in that form. A family name's comma and full stop are left to punctuation.
- *Tested:* which words are taken for the name, that another kind's form costs nothing else, and which advice is given.

**The grandfather's name or initial, kept straight after the author's name, never counts as leaving him out.**
- *Proved:* only that words which are taken for the name, rightly spelled, cost a mistake under names if there are more than the two.
- *Tested:* that his name or initial is taken for part of it, in a reference or a citation, with or without a comma or another mark before it. Also that the skill goes on waiting when its retests make that mistake.
- An initial that could be the next person's is theirs, and two initials may be taken for a degree (see Limits).

**The sources that follow retest what was missed.**
- *Proved:* every missed skill joins the queue, and none leaves it without being got right. The very next source tests the first one that was missed, and each later source tests the head of the queue, in the task that the skill belongs to. A source that you ask for with *Practise* tests that skill instead, and a task that you start from *House style* needn't retest anything. An answer is counted once, so correcting it or skipping a source doesn't change the record.
- *Proved, over any run of answers:* a skill waits from when it's missed until it has been got right twice in a row. A miss starts the count again, and an answer that doesn't use the skill leaves the count alone. A field's or a name's skill is got right just when the answer was marked for it and made no such mistake. No distraction counts as passed over in an answer that has extra words from nowhere.
- *Tested:* tracing a mistake to its skill, when else a distraction counts as passed over, that right answers empty the queue, that the tasks take turns when nothing is waiting, and the figures on *Progress*.

**Making a choice of kind never changes the source on the desk, a half-written answer, or anything on *Progress*.**
- *Proved:* choosing leaves the source, its answer or picked gap, and the whole record as they were.
- *Tested:* that the screens then show the same, and that the choice outlasts a reload, is shared between tabs, and is *All kinds* for an older save and after *Start over*.

**The drill brings the chosen kind unless a retest needs another. With *All kinds*, it brings the sources that it did before there was a choice.**
- *Proved:* the next source is of the chosen kind if no skill is due, and otherwise just when that kind is listed as able to test the skill. Bringing a source leaves the choice as it was. What's proved above of retests holds whichever kind is chosen. With *All kinds* and nothing waiting, the kind is the one after the desk's.
- *Tested:* that a kind is only passed over when its source wouldn't have tested the skill, which kind comes instead, and the line that says why. Also that, with *All kinds*, a run of answers and retests brings the same sources as in the release before the choice.

**A family name's punctuation is retested on a family name, and never clears without one.**
- *Proved:* when this skill heads the queue or is practised, the source's reference has a family name. The skill is only got right by an answer that has one of the reference's family names in the house form, and no slip that was found in another.
- *Tested:* which slips are the name's and which the field's, finding a slip that costs no mark, and that two right answers clear it.
- While the skill is further back, the next reference also has a family name, unless a kind of Ethiopian name is waiting or you asked to practise something else. Only part of that is proved: a source has one if it's invented with this skill in mind.

**A filing has exactly one right gap, and no other word of the author's name would go there.**
- *Proved,* of any list that's invented: it has five references in order, none ties with another or with the source's, and just one gap keeps it in order. No other word of the name, taken alone, would go in that gap. Only that gap is marked right, and any other is one mistake, the first of the three that applies.
- *Tested:* that the keys by which names and words are compared agree with the references as they're printed, that every year on the source gives the same gap, and the notes. Also that the stock has somebody to stand between the author and each other word of their name, for every author that can be invented.
- Only lone words of the name are kept out of the right gap. A whole name in the wrong form can still land there, as "Helen Kamau" can for "Kamau, H.", though that's rare.

**A right citation begins with the word that its reference is filed under, and every fact in it is on the desk.**
- *Proved:* a citation has the same authors and year as the source's reference, and a page, and each is one of the source's printed facts. Both the citation and the reference begin with the word that the author is filed under.
- *Tested:* that those facts are on the screen, that the page is inside its range, and that it's no other number on the desk.

**No task counts towards a skill that it gave no chance to miss.**
- *Proved:* a task only counts skills that it marks. A filing counts just those that one of its wrong gaps would have missed. A reference or a citation only counts a skill if its source prints the field, the sort of name or the distraction that the skill is about.
- *Tested:* that for each skill that a right reference or citation counts, some other answer would have missed it.

**Starting over asks first. So do *Practise* and the buttons on *House style*, if an answer is half written.** *Skip this one* doesn't ask.
- *Proved:* none of the three then happens without a yes in a dialog. That rests on Stet's experimental model of a page.
- *Tested:* what counts as half written, that progress outlasts a reload and is shared between tabs, and that a save that can't be read starts the drill afresh.

## Smaller rules

- Capitals, accents, italics, repeated spaces, curly or straight double quotes, and the length of a dash aren't marked.
- Words such as "and", "In", "pp.", "page", "pg.", "pgs." and "edn" count as punctuation. "Second" for "2nd" is the right fact with the wrong punctuation. So is a degree's full name, alone or on either side of its letters, as in "Master of Arts (MA)". Another degree's name is a mistake of fact.
- "Masters" or "Master's" with a degree's name or letters beside it is marked as that degree's full name is. So on an MA thesis, "Masters of Arts" is one mistake of punctuation, and "Masters of Science" or "Master's (MSc)" is one of fact. Alone, it's any master's degree with the wrong punctuation. Beside the right doctorate, as in "Master's (PhD)", it's an extra word.
- Two page numbers joined by "to" are that range, and the right range written so is one mistake of punctuation.
- One rightly spelled word of a name is enough to find a person, even the grandfather's name, and even in the middle of a title. Alone, it's the right person with a mistake under names.
- In an Ethiopian name, two words with only a space between, one right and in its own position and the other from nowhere, are one miscopied name, and are marked as a misspelling is. So "Tigist Kebede" for "Tigist Bekele" is one mistake of fact, and a bystander is recognised in the same way. An initial, a number or a title such as "Dr" or "Ato" isn't such a word, and nor is one that's added, as in "Tigist Maria Bekele".
- The initial of any of an Ethiopian's names, after the name, is part of it with or without a comma, so "Tigist Bekele, W." is one mistake under names. It's the next person's if it runs on into their name and could be theirs, as in "Tigist Bekele, N. Kamau". Nor is it the name's if it starts a degree or a date, as in "B.Sc.", "n.d." or "c. 1999". Any other letter is an extra word.
- Words beside a miscopy are part of it, as in "Wanza Boks Ltd", unless they're the style's own, another fact or a distraction, or stand for a fact that's lacking. Those beyond the house's marks go with the next field, so "Kenya" is extra in "Nairobi, Kenya: Wanza Boks". A distraction that's taken for a fact has just the rest of its own phrase, as in "Unity Offset Ltd". Names keep their own rules.
- A wrong fact's own brackets or quotation marks aren't a mistake of punctuation, as in "Wanza Boks (Ltd)", and nor is a full stop or a question mark after a miscopy's wrong last word.
- Where a fact is given twice, the copy that leaves the most facts in order is the fact, and the other is a mistake of fact. If that doesn't settle it, it's the first that's as the house cites it, or else the first. But where the fact before it is lacking, and no other phrase stands for that, the first copy does, as in "3(3)" for "12(3)".
- A family name's comma and its initial's full stop are one skill, "Punctuating a family name", for authors and editors alike. Marks between fields, such as "&" for "and", belong to the field. "& Kamau N" is one mistake that brings back both skills, and either skill counts as right when only the other slipped.
- A slip in a family name that's out of order, misspelled or in another form costs no mistake of punctuation and brings nothing back, but that answer doesn't count towards clearing the skill.
- A spare pair of quotation marks, brackets or asterisks round a field is one mistake of punctuation, and is that field's. One pair round both a title and its subtitle costs two.
- Punctuation isn't marked beside a fact that's missing, out of order or not on the source, or beside extra words.
- As few facts are blamed as will explain the order. Where there's a choice, two that changed places are blamed, and not the one between them. If two neighbours change places, one of them is blamed, and the other counts as neither right nor missed for order, in the retests and on *Progress*.
- A distraction is taken for a fact that's left out, if it rivals that fact, however far from that fact's place it is, though one that stands in the fact's own place is preferred. So it can be out of order as well, as can a miscopy. A fact that isn't on the source is only recognised in its own place, so two facts that change places around it count as neighbours.
- Where just one fact is lacking at some place in the order, all the words from nowhere in that place are that one wrong fact, whatever their punctuation, and whether or not they're numbers. That includes one that's only like a name or a distraction, as "Adam" in "Adam Smith" is like "Adama", unless it's all that's there and could stand for that fact. Where more are lacking, each takes one phrase, which has to be a number just if the fact is, and the rest are extra words. A distraction doesn't count as passed over if a wrong fact has two of its words together, as in "Diploma thesis, Department of History".
- A distraction that's cited beside the right fact is a mistake of fact. It's recognised even if it's miscopied, or written as "Doctor" for "Dr". Other extra words from nowhere, and labels such as "First published", are a mistake of fact too, but have no skill to retest, and aren't in the bars on *Progress*.
- The month beside a thesis's Gregorian year is a distraction, and the year is still right when they're cited together. A month that's copied with a wrong date, as in "Sene 2007 E.C.", is part of that one mistake.
- On a thesis that prints both calendars, "E.C." or "EC" after the right year is the Ethiopian calendar distraction, and "Sene" beside it is the month. Each is one mistake of fact, and the year stays right. Both together are one mistake, the calendar's, and the month then counts as neither passed over nor missed.
- The Ethiopian year is one mistake with "E.C." or "EC" beside it, as it is alone.
- "EC", "E.C." or the Amharic "ዓ.ም." after any year, with or without a space or its stops, is marked as "E.C." after a space is. Any other letters that touch a year, as in "2015b", make it a wrong year.
- *Progress* shows each skill's name whole.
- In a citation, either number of the counter or of the range is that distraction, as in "p. 240" or "p. 60". The counter is always shown.
- A citation's distractions from an author or the year include the honorific, the month and a neighbouring chapter's author, but not that chapter's title or pages. Words that would be extra are one wrong fact if they stand in a lacking fact's place, as in a reference.
- One bracket that's left off is the mistake of the author or of the page, whichever it's beside. Other marks in place of both brackets are one mistake, as leaving them off is. The page's punctuation then doesn't count as right, and if the author is missing, out of order or not on the source, the brackets aren't marked.
- An opening bracket that's before the year and not the author, as in "Tigist Bekele (2015, p. 63)", is one mistake of punctuation, the author's, with or without a comma before it. The year's punctuation then counts as neither right nor missed. If the bracket isn't closed after the page, or has any other marks with it, the year has a mistake too. If the first of two authors is missing, out of order or not on the source, the mistake is the year's alone.
- Any other misplaced bracket is marked at each place where the marks are wrong, so "Tigist Bekele, 2015 (p. 63)" and "(Tigist Bekele, 2015), p. 63" each cost two mistakes of punctuation.
- A citation also retests any waiting skills that it shares with a reference. A filing has no *Correct it*, since its right gap has been shown.
- Skipping with nothing waiting moves on to the next task. A task that's started from *House style* counts as any other does, and the turns go on from it.
- An answer can be up to 600 characters long. A skipped source isn't counted, and its retests wait for the next.

## Limits

- Initials "M. A." may be taken for a degree that the answer lacks. So may "B. A." for the candidate's earlier degree, since another spelling of something on the source isn't from nowhere.
- Titles such as "Dr" and "Ato" are known from a list, in site/src/marking/written_names.stet. Any other, before a father's name alone, is taken for a wrong first name.
- The letters of other degrees, such as "MBA", are known from a list too, in site/src/marking/degrees.stet. Beside any others, "Masters" is taken to be alone.
- An initial "E." before the Ethiopian year, as in "Kovács, E. (1997)", may be taken for that of "E.C.", which adds a mistake of punctuation.
- In a citation, a wrong year that starts with one of the name's initials, as "c. 1999" does after Claire Moreau, may be taken for part of the name. A "P." after a family name is taken for a stray "p.".
- "60to84" and "page 60 to page 84" are wrong pages.
- A style's word at the end of a wrong fact, as in "Seed Season and", can cost a mistake of punctuation too.
- A note may leave off the end of a wrong fact, quoting "Master's (MSc", or "n." for "n.p.".
- In "Kamau and Tigist Bekele (2015, p. 63)", only the authors' order is marked, and not the late bracket.
- A list's other references are books, articles and theses, with one author each.

## The code

| In site/src | |
|-|-|
| house/ | The house style, the rule for names and the order of a list |
| sources/ | Inventing a source, and reading its reference or its citation off it |
| filing/ | Inventing a list, and marking a gap in it |
| marking/ | Aligning an answer with the fields, and marking it |
| drill/ | The record, the queue of retests, and choosing the next source |
| session.stet, app.stet, views/ | The saved state and the screens |

It uses Stet's look, icons, tabs, dialog, tooltips and data_table. It leaves out diff_view, which compares two texts in order, while this has to match facts wherever they are and name them. It leaves out toasts too, since feedback has to stay on the screen. It leaves out sortable, which moves a row that's already in a list, while a filing's own reference is hidden and the five others mustn't move, so the gaps are radio buttons. It leaves out menus and combobox, since the kinds of source are five plain words, for which the browser's own select does.
