# Reviews

## 8 January 2027, at b60ff8b

I found four bugs, all in how pasted text is quoted and cited. I found no wrong count of days, no lost save and no panic.

### What I tried

All of it was on the built page, in Chromium.

- **Dates:** 25 random contracts with chains, rounds, records, holidays and moves, against a model written apart from the page. All 823 deadlines in their calendar files agreed, with the 140 "moved from" days and the number shown as overdue.
- **Text:** about 60 layouts and wordings, and 511 drafts from random words. Contracts of 40,000 to 49,000 words open in 1 to 3 seconds. They take 15 seconds with no line breaks, and 32 with no capitals.
- **Saved work:** double clicks, a count of 1095, 31 February, a circle, Undo, one duty edited in two tabs, and full storage. Also storage and a backup that were cut short, and a contract deleted and brought back from its backup.
- **Not tried:** a real calendar, another browser, and two tabs saving in the same few milliseconds.

### Bugs, worst first

For each, paste the text with these line breaks, press **Mark** under the limit, fill in any blank and save.

**1. A quote gives one party's duty to the other.**

    4.1 On termination the Supplier shall:
    (a) return the keys; and
    (b) delete the data,
    and the Customer shall:
    (c) pay all fees within 30 days after termination.

- **Right:** the quote for (c) has "the Customer shall:". README.md says that an entry quotes the opening words that it comes under. The page does this if there are blank lines between the lines.
- **Seen:** "On termination the Supplier shall: … (c) pay all fees within 30 days after termination." That's on the screen, in the printout and in the calendar file. The draft's party is blank, and its form shows only item (c), so nothing there corrects it.
- The same happens if (b) ends in a full stop and the next line is "The Customer shall:". It also happens if that line has no colon and the letters start again at (a).

**2. An item like "2)" is cited under another clause's number.**

    4.1 The Customer shall:
    1) pay the deposit within 5 days after signing;
    2) give notice at least 60 days before the Renewal Date.

- **Right:** a citation that reads as item 2 of clause 4.1, such as "clause 4.1(2)".
- **Seen:** the payment is "clause 4.11)" and the notice is "clause 4.12)", which read as clauses 4.11 and 4.12. The printout has "(clause 4.12))". The margin shows the right numbers, so checking it doesn't help.
- A contract whose paragraphs are just "1) …" and "2) …" has them cited as "paragraph 11)" and "paragraph 22)".

**3. A clause that's next in sequence is swallowed by the one above, and cited as that.**

    1.1 The Supplier shall clean the offices.
    Payment Schedule
    2.1 The Customer shall pay within 30 days after the invoice.

- **Right:** clause 2.1, quoting only itself, as happens if the heading is "Payment Terms". SPEC.md has every entry quote its clause.
- **Seen:** there's no clause 2.1. The duty is cited as clause 1.1, and quotes all three lines.
- The payment is also cited as clause 1.1 if it has no number of its own, and comes under the line "Section 2" or "2 Charges, invoices and late payment interest".

**4. A numbered item after a comma is cited as the item above.**

    4.1 The Supplier shall:
    (1) deliver the goods,
    (2) install them within 2 days after delivery, and
    (3) test them within 5 days after delivery.

- **Right:** the 2 days are in clause 4.1(2). README.md says that items go up to "(99)", and the same list works with (a), (b) and (c).
- **Seen:** there's no item (2). The duty is cited as clause 4.1(1), and its action is drafted as "Deliver the goods, (2) install them".

### For the owner to decide

README.md allows each of these. I tried them, and each could hurt. A "/" is a line break.

1. **A notice period can vanish.** In "2.1 The Customer must give the Supplier / 3 Months’ written notice / before the Renewal Date.", the 3 is the number that's due, so it begins a clause 3. No limit is pointed out.
2. **A notice can be drafted the wrong way round.** "At least 60 days of written notice before the Renewal Date" drafts 60 days *after*, because of the "of". There's no warning.
3. **An earliest day can be drafted as a deadline,** with its number and no warning: "at most 90 days before", and "shall not give notice until at least 14 days after". In "not less than 60 nor more than 90 days before", only the 90 is pointed out, though the 60 is the deadline.
4. **Some working days are drafted as calendar days, or missed.** "10 banking days" has a blank number, but its unit is calendar days. "10 days (excluding weekends)" drafts 10 calendar days. "Ten trading days", "10 work days" and "10 work- / ing days" aren't pointed out.
5. **Other numbers become clauses.**
   - The line "5 January 2027" under a title has the unnumbered paragraphs below it cited as clause 5.
   - "7.1 … clauses 9.1 and / 9.2. The Customer shall …" begins a clause 9.2.
   - In "4. Duties / The Supplier shall: / 1. Deliver within 5 days …", the duty is cited as clause 1, and its quote doesn't say who must act.
6. **Dates can be dropped with no question.** Changing **Repeats** from "As it happens" to "No" drops the dates entered for later rounds, and says nothing. **Remove duty** drops its done dates. Only Undo brings them back, and going to the list of contracts ends that.
7. **A restored backup can give one duty another's calendar id.** Save a backup, mark a duty and export the calendar. Delete the contract, open the backup, and mark a different duty in the same clause. It has the first duty's id, so a calendar may replace the one with the other.
8. **A chosen move isn't always made.** A notice due 1 day before Sun 7 Mar 2027, set to move to the next working day, stays on Sat 6 Mar and says why. The ticket has no such exception. It looks the safer answer, but is still yours to confirm.
