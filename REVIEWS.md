# Reviews

## 2027-01-09, at decfa0f
One bug was found. It's rare, and is in the standby list. None was found in the helpers' doses.

### What was tried
- The 23 given cases, and README.md's figures. All match.
- 10,000 random plans that mix every setting, with odd hours, no chairs, no stock and vials that barely keep. A separate checker read their diaries for the dose books, use-by times, the soonest dose and the chairs, and compared them with the report's first table, and with the same days without helpers. Nothing was wrong, and nothing panicked.
- 120,000 more days, searched for someone in line who lost out to the standby list. That led to the bug, and to the first question below.
- Plans that are cut short, doubled, in UTF-16, piped in or reached through a link, with repeated, misspelled or null fields, and with names in other scripts. The least and greatest seeds. Each was read rightly, or refused with 2.
- Sixteen of the plan's numbers at 1,000,000, one at a time, which took under 5 s a day. The town hall at 20 times its size takes 5 s for the whole report, and at 200 times, about 0.8 s for each day of its seven rules.

### Bug: the standby list takes a dose that a booked person in line needs
It was seen where tables don't share, and one table's vial is about to expire. Run `rehearse plan.json --diary own` on this plan, in which nothing is left to chance:

```json
{"hours": {"setup": "09:00", "opens": "09:00", "last_entry": "10:30", "closes": "11:00"},
 "staff": {"check_in": 2, "preparers": 1, "vaccinators": 2}, "chairs": 10,
 "minutes": {"check_in": 1, "vaccination": 1, "observation": 15, "patience": 60},
 "products": [{"name": "Flu", "vials": 2,
   "vial": {"doses": 2, "thaw_minutes": 0, "keeps_thawed_minutes": 600, "prepare_minutes": 5, "keeps_open_minutes": 30},
   "bookings": [{"from": "10:00", "until": "10:01", "people": 2}],
   "standby": {"people": 2, "accept_percent": 100, "travel_minutes": 1}}],
 "rules": [{"name": "own", "thaw_ahead_minutes": 29, "open_ahead_minutes": 29, "share_vials": "never", "call_standby_from": "09:58"}]}
```

**The right answer:** both booked people are vaccinated, at 10:01 and 10:02, as they are without `call_standby_from`. NOTES.md says that the list is served "only from open doses that the rest of the line can spare", and README.md lists "the list takes no dose that the line needs" as tested. At 10:00 both are in line, and vial 1 is in its last minute, so they need both doses of vial 2.

**What it did:** it gave one of those to standby #4, and turned a booked person away.

    10:00  booked #1 arrives for Flu
    10:00  booked #2 arrives for Flu
    10:00  standby #3 is vaccinated from Flu vial 1 after 1 min: table 1, chair 1
    10:00  standby #4 is vaccinated from Flu vial 2 after 1 min: table 2, chair 2
    10:01  Flu vial 1 is discarded with 1 dose: expired
    10:01  booked #1 is vaccinated from Flu vial 2 after 1 min: table 2, chair 3
    10:01  booked #2 is turned away: no dose is left

### For the owner to decide
These follow the written rules, but could hurt a user. Figures are for an average day, of 200 from seed 1.
1. **Should the list leave a chair and a table for someone who is checking in?** "Served last" counts only those who have checked in. In the plan above with two chairs, the list takes both, and both booked people are turned away as the doses kept for them expire. Without calls, both are vaccinated.
2. **Should helpers need one of the plan's chairs?** This is NOTES.md's open question. With ten helpers, the small clinic's first rule wastes 13.0%, and 8.3% if it has 20 chairs. In a jammed hall the setting does almost nothing, and the report doesn't say why. With four chairs and ten helpers for each product, the town hall's "an hour ahead" gives helpers 0.4 doses, and leaves 16.7 open.
3. **Should the list be called for a minimum that's above the chairs?** Calls stop when those waiting would fill the chairs, so they can't make up such a number alone. Give the small clinic a list of 30, and "3, with calls" turns away 0.6 people from the list with a minimum of 6, and 3.7 with a minimum of 10.
4. **Should `last_vials` leave tables idle while booked people wait?** They're never counted as too few, but the setting can still cost them their dose. With a minimum of 1, the town hall's "own vials" loses 0.1 booked people from 15:00, and 0.8 from 09:00, who give up. Without it, that's 0.0.
5. **Is a sealed vial stock if it expires just as the hall reopens?** No dose could be given from it, but it isn't counted as waste. If Adult keeps 1,470 minutes thawed, "all at dawn" thaws vials that run out at 09:00 the next day, and shows 0.0 unopened. With a minute less, it shows 0.8.

Two more gaps were tried, which the owner has settled. Doses aren't held for bookings, so with 20 Adult vials "an hour ahead" turns away 31.2 booked people. The estimate of room is generous, and with four chairs that rule wastes 33.5%.

## 2027-01-09, a second look, at 9ec48a3
One more bug was found. It's in the standby calls, and wastes doses. The code is as it was at decfa0f, so the bug above still stands.

### What was tried
This review looked where the one above didn't.
- 48,000 days of 8,000 random plans, replayed by a separate checker for every thaw, opening, request to wait, standby call and reason for leaving. All matched. It was written from NOTES.md after reading the code, and counts spare doses as the code does, so the bug was found by hand.
- Every table of those plans' reports, and the three winners, worked out again from the diaries. All matched.
- The invented visitors: the rates and spreads of walk-ins, no-shows, lateness, check-in, acceptance and travel. They're as described, and 2,000 pairs of seed and day gave 2,000 different days.
- Random halls with punctual bookings and plenty of staff, searched for anyone who waits, or who loses a dose once the list is called. That led to questions 1 and 2.
- Wrong and repeated options, a byte-order mark, CRLF, odd ways to write a number, a time or `share_vials`, and rule names that look like options. Each was read rightly, or refused with 2.
- Several large things at once, as seconds for 200 days, scaled from shorter runs: 210 rules (6), 30 products (3), a million each of staff, chairs and vials (4), and the stadium in test/stadium.sh (9, or 75 when it's jammed). The slowest was the stadium with calls all day, and its bookings listed by the five minutes (46) or by the minute (208).

### Bug: nobody is called for doses that nobody else needs
It was seen with two vials open, when the older one will serve the people who are expected, but expires before anyone from the list could come. Run `rehearse plan.json --diary calls` on this plan. Every seed gives the same figures.

```json
{"hours": {"setup": "09:00", "opens": "09:00", "last_entry": "11:00", "closes": "11:10"},
 "staff": {"check_in": 5, "preparers": 1, "vaccinators": 5}, "chairs": 30,
 "minutes": {"check_in": 1, "vaccination": 1, "observation": 15, "patience": 60},
 "products": [{"name": "Flu", "vials": 2,
   "vial": {"doses": 10, "thaw_minutes": 0, "keeps_thawed_minutes": 600, "prepare_minutes": 5, "keeps_open_minutes": 120},
   "bookings": [{"from": "09:05", "until": "09:06", "people": 1}, {"from": "10:50", "until": "10:51", "people": 10}],
   "standby": {"people": 20, "accept_percent": 100, "travel_minutes": 20}}],
 "rules": [{"name": "calls", "thaw_ahead_minutes": 15, "open_ahead_minutes": 15, "call_standby_from": "10:40"}]}
```

**The right answer:** nine people are called at 10:40. The hall is empty, 19 doses are open, and only ten people are expected, at 10:50. They'll have vial 1's nine doses, which keep until 11:00 and go first, and one from vial 2. That leaves nine in vial 2, which keep until 12:35, and an average journey and check-in would end at 11:01, before closing. README.md says that staff call "for open doses that nobody else is expected to need", and lists as tested that "a dose with no other taker is offered as soon as there's room".

**What it did:** it called nobody, and reported 45.0% waste.

    10:35  Flu vial 2 is opened for all tables
    ...
    10:52  booked #10 is vaccinated from Flu vial 1 after 2 min: table 4, chair 9
    10:52  booked #11 is vaccinated from Flu vial 2 after 2 min: table 5, chair 10
    11:10  Flu vial 2 is discarded with 9 doses: left open at closing

With calls from 10:38, it does call nine, and waste is 0.0%. It also calls nine from 10:40 if vials keep open for 122 minutes, though that changes nothing about who needs vial 2. It seems rare: a replay found no such dose in 200 days each of "standby at 16:20" and "3, with calls", in the two example plans.

### For the owner to decide
These follow the written rules, but could hurt a user. Figures are for an average day, of 200 from seed 1.
1. **Should the list be given doses that staff will then replace from the freezer?** Where tables don't share, the list empties a table's vial, a new one is opened for that table, and that one is offered too. In the town hall, "own vials" vaccinates 11.8 from the list whether calls begin at 16:20 or at 15:00, but discards 62.2 and 68.2. It can also use up the stock. In the plan below, the list gets 34 of the 40 doses by 09:33, and all six afternoon bookings are turned away. Without calls, nobody is. The same can happen with shared vials, if a rule opens further ahead than a vial keeps.

   ```json
   {"hours": {"setup": "09:00", "opens": "09:00", "last_entry": "15:00", "closes": "16:00"},
    "staff": {"check_in": 2, "preparers": 1, "vaccinators": 2}, "chairs": 20,
    "minutes": {"check_in": 1, "vaccination": 1, "observation": 15, "patience": 60},
    "products": [{"name": "Flu", "vials": 4,
      "vial": {"doses": 10, "thaw_minutes": 0, "keeps_thawed_minutes": 43200, "prepare_minutes": 5, "keeps_open_minutes": 120},
      "bookings": [{"from": "09:00", "until": "10:00", "people": 6}, {"from": "13:00", "until": "14:00", "people": 6}],
      "standby": {"people": 40, "accept_percent": 100, "travel_minutes": 1}}],
    "rules": [{"name": "own", "thaw_ahead_minutes": 20, "open_ahead_minutes": 20, "share_vials": "never", "call_standby_from": "09:00"}]}
   ```

2. **Should thawing allow for how briefly a vial keeps once it's open?** A sealed vial counts for all its doses, so if it keeps open for less time than the next takes to thaw, that one can be late. Take the town hall with only Child, thawing in 60 minutes and keeping open for 30, with 100 vials and just 12 punctual bookings from 10:00 to 16:00, all kept. A rule that thaws 120 minutes ahead and opens 10 ahead has a mean wait of 14.2 min, and 0.8 give up. Thawing 180 ahead is worse, with 1.3.
3. **Should someone in line come before the forecast, for a preparer?** A preparer takes the product that is the most vials short, even if nobody is waiting for it. Give the town hall one preparer, setup at 08:30, and a rule that thaws 600 minutes ahead and opens 180 ahead. On day 2, a Child walk-in comes at 09:58, and five more Adult vials are opened before the first Child one, at 10:30. On average 1.5 walk-ins give up, and none do when it opens 15 ahead.
4. **Should calls allow for the line at the check-in desks?** They go by the chairs alone. With one desk, the town hall's "standby at 16:20" vaccinates 6.0 from the list, and turns away 4.7. If check-in also takes 4 minutes, that's 0.2 and 8.5.
