# Reviews

## 2027-01-07, at 64d3d51
A second review, which looked where the one below didn't. **It found two bugs.** Both need a
conversion to dates that's open during an upgrade, and neither gives a wrong value. To see them, build
1befdd6, do the first steps there, stop it with SIGTERM, and start today's build on the same data.

### Bugs
1. **An upgrade drops a group's answer if its text names a weekday.**
   - *Input.* At 1befdd6, a field of 50,000 `next Friday` and one `??` is converted to dates. Once it
     has finished working, the group `next friday` is answered `{"set":{"date":"2027-01-15"}}`, which
     gets 200. The server is stopped straight away, and upgraded.
   - *Right answer.* All 50,000 are answered as 2027-01-15. NOTES.md says that a conversion that's
     open during an upgrade keeps its answers, and that a group's answer covers values typed later.
     That's what happens with `TBD` in place of `next Friday`, or if 1befdd6 is started again.
   - *What it did.* 200 are answered, and 49,800 are questions in a new group, `next WEEKDAY`. The
     answer can't be given again: the new group gets 409 `mixed_group`, and the old one 409
     `settles_nothing`. So the steward has to send it for each record.
   - *Without the timing.* At 1befdd6, a field holds `next Friday`, `Monday` and `TBD`. The first group
     is set to a date, and the second is blanked. After the upgrade, an editor adds `next Friday` and
     `Monday`. Both should be answered, and both are questions, though the old groups list the answers.
2. **`is_working` is false while an upgraded conversion is still being worked through.**
   - *Input.* At 1befdd6, a field of 100,000 `3/4/2021 0:00` is converted to dates, and finishes
     working. Straight after the upgrade, its group is answered `month_first`, which gets 200.
   - *Right answer.* `is_working` is true until the answer has reached every record. README.md says that
     a large field or group is worked through in the background "while its conversion `is_working`".
   - *What it did.* After 5 s it showed `"is_working":false` with 58,369 open, and after 10 s the same
     with 9,841. At 12 s the field switched, with no other request to change it. So a client that waits
     for the work to end is told of questions that don't exist.

### For the owner to decide
1. **Should an upgrade read an open conversion's automatic amounts again?** README.md names this gap,
   and it lets the bugs that were fixed since reach a switch. At ad90a94, with the currencies `$` and
   `S/`, a conversion of `$1500,000`, `001,250`, `S/.500` and `TBD` is left open. On today's build,
   blanking `tbd` switches the field with 1500.00, 1.25 and 0.50, and nobody is asked or warned. A new
   conversion asks about all three, and NOTES.md's rule 8 says that `001,250` always needs a person.
   From c837ad7, the same goes for `$1500,000`.
2. **Should a comma before four digits need a person?** With two places, a field of `$1,250.00`,
   `$10,0000` and `$12,5000` switches at once, with 1250.00, 10.00 and 12.50. That follows NOTES.md. But
   the last two are likelier to be 100,000 and 125,000 with a misplaced comma, much as `1500,000` was.

### What was tried
- 90,000 dates written from known ones, in the three orders, with weekdays, times and remarks. Each came
  back as its date, with its original. So did every five-digit day number from 1904, and the last day
  of every month from 1890 to 2109.
- A date, an amount and a choice field of one table, converted at the same time through 12,000 random
  edits, deletions, answers, answers taken back, cancels, kills and restarts. All 557 switches and their
  undos matched a plain model.
- About 100 more odd texts, with invisible characters and Unicode's cases, half a surrogate pair,
  repeated JSON keys, and bad cursors and filters.
- 100 choice fields of 200 options each, and 2,000 groups with proposals in 200,000 records. No list
  or edit that was timed took much over 0.1 s.
- Running out of memory in mid-conversion. It waits and logs why, new records get 507, and canceling
  makes room again. No record was lost.
- Data reached through a link, which works, and a flipped byte, with which the server won't start.
  When the data folder was swapped for a copy while in use, one more write got 201 and went to the old
  folder, and the next two got 503. That's the store's way, so it isn't counted.

## 2027-01-07, at f3c7cb8
**No bug was found.** Everything here was run against the built server.

### For the owner to decide
Each of these follows NOTES.md, but could leave a team with a wrong value. The worst come first.

1. **Should leave to round carry over to fewer places?** A field holds `19.99`, `12.50`, `0.0375` and
   `TBD`, with two places. A steward answers `N.N` with `decimal_point` and `"round":true`, which only
   touches `0.0375`. A change to 0 places then gets 200, and the two prices that were exact become 20
   and 13, with no new question. They're marked `is_rounded` and `answered_by` that steward, who only
   agreed to round to cents. Blanking `tbd` switches the field with them.
2. **Should a date in a far century need a person?** Any year from 1000 is taken for granted. So
   `20111131`, a mistyped 2011-11-30, becomes 1131-11-20, and `Dec 25 1800`, meaning 6 pm, becomes
   1800-12-25. A field of those two and `2021-03-04` switches at once, with nobody asked. Likewise
   `20111031`, `20111130` and `20121215` are proposed `day_first`, which puts them in the years 1031,
   1130 and 1215. Neither README.md nor NOTES.md says that eight digits are read as a date.
3. **Should one group keep both decimal marks once the places have changed?** This is NOTES.md's
   second open question. With two places, `N.N` is answered `decimal_point` for `1.250`, and then
   `decimal_comma` for `1.255`. After a change to 3 places, an editor adds `2.500` and `2.505`. They
   become 2.500 and 2505.000, a thousand times apart, and neither is a question.
4. **Should new places switch a field with amounts that an answer had passed by?** With two places,
   `decimal_comma` for `44,730` and `44,735` leaves the second open, which is a hint that the mark is
   wrong. A change to 3 places makes it 44.735, and switches the field in the same request.
5. **Should `March '21` be able to mean March 2021?** Its only reading takes 21 for the day. So
   `month_first` with `"year":2021` and `"day":"first"` gives 2021-03-21, and no group's answer gives
   2021-03-01. `Mar-21`, as spreadsheets write a month, has just that reading too.

### What was tried
- About 150 odd dates, amounts and choices, malformed JSON, very long ids, and README.md's example.
- 1,200 random runs of 40 steps, mixing answers, new records, taking answers back and changes of
  places, with the amounts checked by decimal arithmetic. No amount lost its mark or lost a digit
  unmarked, and `too_precise` came just when an answer needed more places.
- Three editors at work on 30,000 records, among answers, changes of places and `kill -9`. The
  switched values, the originals and the undone texts matched every edit that was acknowledged.
- A stranger, an editor and a steward on the conversion, table and member routes. Repeats under one
  `Idempotency-Key`, across a restart, by another member and by a disabled one.
- Fields of 300,000 records or 200,000 groups, records of 100 full fields, and 10,000-byte texts that
  are costly to read. Background work took 8 to 40 s, and no request that was timed took a second.
- Open conversions saved by 1befdd6, from before the last two tickets, then given new places.
- A second server on the same data, which is refused. A data file that's cut short is taken for an
  unfinished write: the store logs that, sets the rest aside, and starts with what came before it.
