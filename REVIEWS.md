# Reviews

**Still open:** bugs 3 and 4 of the first review, bugs 2, 5 and 6 of the second, and what each left for the owner to decide. The other bugs have been fixed. A tab whose save has failed still can't save once another tab has, but it now says so.

## 8 January 2027, at b60ff8b

I found four bugs, all in how pasted text is quoted and cited. I found no wrong count of days, no lost save and no panic.

### What I tried

All of it was on the built page, in Chromium.

- **Dates:** 25 random contracts with chains, rounds, records, holidays and moves, against a model written apart from the page. All 823 deadlines in their calendar files agreed, with the 140 "moved from" days and the number shown as overdue.
- **Text:** about 60 layouts and wordings, and 511 drafts from random words. Contracts of 40,000 to 49,000 words open in 1 to 3 seconds. They take 15 seconds with no line breaks, and 32 with no capitals.
- **Saved work:** double clicks, a count of 1095, 31 February, a circle, Undo, one duty edited in two tabs, and full storage. Also storage and a backup that were cut short, and a contract deleted and brought back from its backup.
- **Not tried:** a real calendar, another browser, and two tabs saving in the same few milliseconds.

### Bugs, worst first

For each, paste the text with these line breaks, press **Mark** under the limit, fill in any blank and save.

**1. A quote gives one party's duty to the other.**

    4.1 On termination the Supplier shall:
    (a) return the keys; and
    (b) delete the data,
    and the Customer shall:
    (c) pay all fees within 30 days after termination.

- **Right:** the quote for (c) has "the Customer shall:". README.md says that an entry quotes the opening words that it comes under. The page does this if there are blank lines between the lines.
- **Seen:** "On termination the Supplier shall: … (c) pay all fees within 30 days after termination." That's on the screen, in the printout and in the calendar file. The draft's party is blank, and its form shows only item (c), so nothing there corrects it.
- The same happens if (b) ends in a full stop and the next line is "The Customer shall:". It also happens if that line has no colon and the letters start again at (a).

**2. An item like "2)" is cited under another clause's number.**

    4.1 The Customer shall:
    1) pay the deposit within 5 days after signing;
    2) give notice at least 60 days before the Renewal Date.

- **Right:** a citation that reads as item 2 of clause 4.1, such as "clause 4.1(2)".
- **Seen:** the payment is "clause 4.11)" and the notice is "clause 4.12)", which read as clauses 4.11 and 4.12. The printout has "(clause 4.12))". The margin shows the right numbers, so checking it doesn't help.
- A contract whose paragraphs are just "1) …" and "2) …" has them cited as "paragraph 11)" and "paragraph 22)".

**3. A clause that's next in sequence is swallowed by the one above, and cited as that.**

    1.1 The Supplier shall clean the offices.
    Payment Schedule
    2.1 The Customer shall pay within 30 days after the invoice.

- **Right:** clause 2.1, quoting only itself, as happens if the heading is "Payment Terms". SPEC.md has every entry quote its clause.
- **Seen:** there's no clause 2.1. The duty is cited as clause 1.1, and quotes all three lines.
- The payment is also cited as clause 1.1 if it has no number of its own, and comes under the line "Section 2" or "2 Charges, invoices and late payment interest".

**4. A numbered item after a comma is cited as the item above.**

    4.1 The Supplier shall:
    (1) deliver the goods,
    (2) install them within 2 days after delivery, and
    (3) test them within 5 days after delivery.

- **Right:** the 2 days are in clause 4.1(2). README.md says that items go up to "(99)", and the same list works with (a), (b) and (c).
- **Seen:** there's no item (2). The duty is cited as clause 4.1(1), and its action is drafted as "Deliver the goods, (2) install them".

### For the owner to decide

README.md allows each of these. I tried them, and each could hurt. A "/" is a line break.

1. **A notice period can vanish.** In "2.1 The Customer must give the Supplier / 3 Months’ written notice / before the Renewal Date.", the 3 is the number that's due, so it begins a clause 3. No limit is pointed out.
2. **A notice can be drafted the wrong way round.** "At least 60 days of written notice before the Renewal Date" drafts 60 days *after*, because of the "of". There's no warning.
3. **An earliest day can be drafted as a deadline,** with its number and no warning: "at most 90 days before", and "shall not give notice until at least 14 days after". In "not less than 60 nor more than 90 days before", only the 90 is pointed out, though the 60 is the deadline.
4. **Some working days are drafted as calendar days, or missed.** "10 banking days" has a blank number, but its unit is calendar days. "10 days (excluding weekends)" drafts 10 calendar days. "Ten trading days", "10 work days" and "10 work- / ing days" aren't pointed out.
5. **Other numbers become clauses.**
   - The line "5 January 2027" under a title has the unnumbered paragraphs below it cited as clause 5.
   - "7.1 … clauses 9.1 and / 9.2. The Customer shall …" begins a clause 9.2.
   - In "4. Duties / The Supplier shall: / 1. Deliver within 5 days …", the duty is cited as clause 1, and its quote doesn't say who must act.
6. **Dates can be dropped with no question.** Changing **Repeats** from "As it happens" to "No" drops the dates entered for later rounds, and says nothing. **Remove duty** drops its done dates. Only Undo brings them back, and going to the list of contracts ends that.
7. **A restored backup can give one duty another's calendar id.** Save a backup, mark a duty and export the calendar. Delete the contract, open the backup, and mark a different duty in the same clause. It has the first duty's id, so a calendar may replace the one with the other.
8. **A chosen move isn't always made.** A notice due 1 day before Sun 7 Mar 2027, set to move to the next working day, stays on Sat 6 Mar and says why. The ticket has no such exception. It looks the safer answer, but is still yours to confirm.

## 8 January 2027, a second review, at f4543ff

I looked where the review above didn't, and found six more bugs. The code hasn't changed since then, so its four are still open.

### What I tried

All of it was on the built page, in Chromium. These worked, apart from what's listed below.

- **Input:** double clicks on the buttons in the lists, dates and bad numbers typed key by key, the party's suggestions, and the pens by touch on a phone's screen.
- **Text:** about 100 more wordings and layouts, with what a PDF leaves in them. Emoji, control characters and markup, through a reload, a backup and the calendar file.
- **Saved work:** storage that's blocked, storage that's full with a second tab open, two tabs saving at once, and a browser killed a second after a save. A backup that was reformatted, or had a byte order mark.
- **Showing it:** the printout's page count and ink in dark mode, and today's date in three time zones.
- **Size:** a change takes 0.2 seconds with 30 duties of 120 rounds each, and 2 seconds with 60. It takes 7 seconds with a chain of 20 that each allow 999 working days.
- **Not tried:** a real calendar, or another browser.

### Bugs, worst first

**1. Only the end of a number is read, so a notice is listed 50 days late.** Paste this, where "ﬁ" is the single character U+FB01, as text from a PDF can have it. Press **Mark**, save, and date the Renewal Date 16 June 2027.

    1. The Customer shall give notice at least ﬁfty-six days before the Renewal Date.

- **Right:** 56 days, due Wed 21 Apr 2027, or else a blank number, as README.md gives for others that the page isn't sure of.
- **Seen:** the draft has 6 days and no warning. The entry is due Thu 10 Jun 2027, above a quote that reads "fifty-six days".
- A word that's broken at the end of a line does the same: "twen-" and then "ty-eight days" drafts 8. So does "twenty-one" with a soft hyphen after "twen", which drafts 1.
- "ﬁve working days", "ﬁfteen days" and "forty-ﬁve days" aren't pointed out at all.

**2. Typing in one duty hides another duty's time limit.**

    5.1 The Supplier shall invoice within 30 days after delivery. The Customer shall pay within 30 days after the invoice.

Press the highlighter beside the clause and use no pen. Type Customer, Pay, 30 calendar days after, and a new event "Invoice". Save.

- **Right:** the Supplier's limit is still underlined and offered, since it has been neither marked nor dismissed.
- **Seen:** its underline and its **Mark** button have gone. The "1 time limit to review" is the Customer's, which was just entered. Dismiss that, and nothing is left to review, though the Supplier's duty is in no list.

**3. Once one warning is dismissed, later work is lost with no warning.** Paste a short contract, and then long ones until the page says "Your changes couldn't be saved on this device." That took 19 of 40,000 words. Press **Dismiss**, open the short contract, mark two duties and reload.

- **Right:** the two duties are saved, or the page says that they weren't. There's room for them, as a second tab can save the same two.
- **Seen:** both are listed as usual, with no warning. After the reload the contract has "0 duties".
- The tab goes on losing changes, and saying nothing, after another tab has deleted a contract to make room.
- A browser that blocks site data is silent too after one **Dismiss**, and there it takes only one short contract.

**4. A double click dismisses two time limits.** In a window 1400 pixels wide, double-click the × beside "12 months from".

    7.1 The Agreement runs for 12 months from the Start Date, and the Customer must give notice at least 60 days before it ends.

- **Right:** only "12 months from" is dismissed. A double click on **Not needed**, or on a holiday's ×, acts on just one.
- **Seen:** the notice period, "60 days before", is dismissed too, and nothing is left to review. README.md says that only Undo brings it back.
- It happens when the two buttons are about as wide as each other, as they were in three of the four clauses that I tried.

**5. A reference to an item, at the start of a line, cuts the duty out of its own quote.** Press **Mark**, fill in the party and save.

    4.1 The Supplier shall:
    (a) inspect the goods described in paragraph
    (c) below within 2 days after delivery;
    (b) keep a log; and
    (c) store spare parts.

- **Right:** clause 4.1(a), quoting "inspect the goods". SPEC.md has every entry quote its clause.
- **Seen:** it's cited as clause 4.1(c), which is the spare parts. The whole quote is "The Supplier shall: … (c) below within 2 days after delivery;".

**6. More layouts have a duty cited under another clause's number.** These are like bug 3 of the review above. In each, mark the duty that follows the number or the heading. A "/" is a line break.

| Text | Right | Seen |
|-|-|-|
| "4.1 The Supplier shall clean the offices. / 4.2(a) The Customer shall pay within 30 days after the invoice." | clause 4.2(a) | clause 4.1, even with a blank line between |
| "4.1 The Supplier shall clean. / 4.1A The Customer shall pay within 30 days after invoice." | clause 4.1A | clause 4.1 |
| "1. The Supplier shall clean the offices. / / 2 The Customer shall pay within 30 days after the invoice." | clause 2 | clause 1 |
| "4.1 The Supplier shall: / (I) clean within 2 days after x; / (II) sign within 5 days after delivery." | clause 4.1(II) | clause 4.1(I) |
| "9. This Agreement is governed by English law. / / Schedule 1: Services / / The Supplier shall test the alarms within 5 days after the Start Date." | paragraph 3, as it is under plain "Schedule 1" | clause 9 |

### For the owner to decide

README.md allows each of these. I tried them, and each could hurt.

1. **A draft can name the wrong party, with no warning.** "Notice to the Supplier must arrive at least 60 days before the Renewal Date" drafts a duty of the Supplier's. "The Supplier and the Customer shall each sign" drafts only the Customer's. "Fern & Flour Bakery shall pay" drafts "Flour Bakery".
2. **Part of a period can be drafted as all of it.** "At least one year, six months before" offers a finished draft of 6 months before, and the year as a separate limit. "12 months plus 30 days after" does the same with the 30 days. The pen takes 10 from "5 to 10 days" if it starts at the 10.
3. **A time to give notice in can be drafted backward.** "Shall give the Supplier within 7 days written notice of any defect" drafts 7 days *before* the defect.
4. **A quote can leave out its time limit.** In "4.1 The Customer shall: / (a) pay the fee; and / (b) sign the form, / in each case within 5 days after delivery.", the limit is offered only for (b). A duty marked in (a) is quoted without it.
5. **A schedule's paragraph is cited like a main clause.** Paragraph "1." of Schedule 1 and clause 1 of the agreement are both "clause 1".
6. **The warning about a day off isn't exported.** A deadline that's left on a day off has none in the printout or the calendar file.
7. **Two tabs can lose a change.** I added a holiday in each of two tabs, 20 times, from 0 to 95 milliseconds apart. One was lost, at 0.
