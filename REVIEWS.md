# Reviews

## 2027-01-09, at decfa0f
One bug was found. It's rare, and is in the standby list. None was found in the helpers' doses.

### What was tried
- The 23 given cases, and README.md's figures. All match.
- 10,000 random plans that mix every setting, with odd hours, no chairs, no stock and vials that barely keep. A separate checker read their diaries for the dose books, use-by times, the soonest dose and the chairs, and compared them with the report's first table, and with the same days without helpers. Nothing was wrong, and nothing panicked.
- 120,000 more days, searched for someone in line who lost out to the standby list. That led to the bug, and to the first question below.
- Plans that are cut short, doubled, in UTF-16, piped in or reached through a link, with repeated, misspelled or null fields, and with names in other scripts. The least and greatest seeds. Each was read rightly, or refused with 2.
- Sixteen of the plan's numbers at 1,000,000, one at a time, which took under 5 s a day. The town hall at 20 times its size takes 5 s for the whole report, and at 200 times, about 0.8 s for each day of its seven rules.

### Bug: the standby list takes a dose that a booked person in line needs
It was seen where tables don't share, and one table's vial is about to expire. Run `rehearse plan.json --diary own` on this plan, in which nothing is left to chance:

```json
{"hours": {"setup": "09:00", "opens": "09:00", "last_entry": "10:30", "closes": "11:00"},
 "staff": {"check_in": 2, "preparers": 1, "vaccinators": 2}, "chairs": 10,
 "minutes": {"check_in": 1, "vaccination": 1, "observation": 15, "patience": 60},
 "products": [{"name": "Flu", "vials": 2,
   "vial": {"doses": 2, "thaw_minutes": 0, "keeps_thawed_minutes": 600, "prepare_minutes": 5, "keeps_open_minutes": 30},
   "bookings": [{"from": "10:00", "until": "10:01", "people": 2}],
   "standby": {"people": 2, "accept_percent": 100, "travel_minutes": 1}}],
 "rules": [{"name": "own", "thaw_ahead_minutes": 29, "open_ahead_minutes": 29, "share_vials": "never", "call_standby_from": "09:58"}]}
```

**The right answer:** both booked people are vaccinated, at 10:01 and 10:02, as they are without `call_standby_from`. NOTES.md says that the list is served "only from open doses that the rest of the line can spare", and README.md lists "the list takes no dose that the line needs" as tested. At 10:00 both are in line, and vial 1 is in its last minute, so they need both doses of vial 2.

**What it did:** it gave one of those to standby #4, and turned a booked person away.

    10:00  booked #1 arrives for Flu
    10:00  booked #2 arrives for Flu
    10:00  standby #3 is vaccinated from Flu vial 1 after 1 min: table 1, chair 1
    10:00  standby #4 is vaccinated from Flu vial 2 after 1 min: table 2, chair 2
    10:01  Flu vial 1 is discarded with 1 dose: expired
    10:01  booked #1 is vaccinated from Flu vial 2 after 1 min: table 2, chair 3
    10:01  booked #2 is turned away: no dose is left

### For the owner to decide
These follow the written rules, but could hurt a user. Figures are for an average day, of 200 from seed 1.
1. **Should the list leave a chair and a table for someone who is checking in?** "Served last" counts only those who have checked in. In the plan above with two chairs, the list takes both, and both booked people are turned away as the doses kept for them expire. Without calls, both are vaccinated.
2. **Should helpers need one of the plan's chairs?** This is NOTES.md's open question. With ten helpers, the small clinic's first rule wastes 13.0%, and 8.3% if it has 20 chairs. In a jammed hall the setting does almost nothing, and the report doesn't say why. With four chairs and ten helpers for each product, the town hall's "an hour ahead" gives helpers 0.4 doses, and leaves 16.7 open.
3. **Should the list be called for a minimum that's above the chairs?** Calls stop when those waiting would fill the chairs, so they can't make up such a number alone. Give the small clinic a list of 30, and "3, with calls" turns away 0.6 people from the list with a minimum of 6, and 3.7 with a minimum of 10.
4. **Should `last_vials` leave tables idle while booked people wait?** They're never counted as too few, but the setting can still cost them their dose. With a minimum of 1, the town hall's "own vials" loses 0.1 booked people from 15:00, and 0.8 from 09:00, who give up. Without it, that's 0.0.
5. **Is a sealed vial stock if it expires just as the hall reopens?** No dose could be given from it, but it isn't counted as waste. If Adult keeps 1,470 minutes thawed, "all at dawn" thaws vials that run out at 09:00 the next day, and shows 0.0 unopened. With a minute less, it shows 0.8.

Two more gaps were tried, which the owner has settled. Doses aren't held for bookings, so with 20 Adult vials "an hour ahead" turns away 31.2 booked people. The estimate of room is generous, and with four chairs that rule wastes 33.5%.
