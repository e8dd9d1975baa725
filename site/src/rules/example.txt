Service Agreement

This Agreement is between Brightline Digital Ltd (the “Supplier”) and Fern & Flour Bakery (the
“Client”), for building and hosting an online shop.

1. Getting started
1.1 The Client shall supply its menu and photographs within five working days of the Start Date.
1.2 The Supplier shall deliver the shop for testing within 20 working days after receiving those
materials.

2. Testing
2.1 The Client shall report any faults within ten (10) working days after delivery. Otherwise the
shop is treated as accepted.
2.2 The Supplier shall hold a review meeting at least 3 working days before the fault report is due.
2.3 The Supplier shall correct the faults within 7 working days of receiving the report.

3. Payment
3.1 The Client shall pay the fee of £4,800 within 30 days after Launch.

4. Renewal and ending
4.1 Hosting renews automatically. To prevent that, the Client must give written notice no later than
sixty (60) days before the Renewal Date.
4.2 The Supplier must announce any rise in its prices at least three months before the Renewal Date.
4.3 The Supplier shall return all customer data within 14 days after termination.
