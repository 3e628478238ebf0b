# Reviews

## 2027-01-07, at f3c7cb8
**No bug was found.** Everything here was run against the built server.

### For the owner to decide
Each of these follows NOTES.md, but could leave a team with a wrong value. The worst come first.

1. **Should leave to round carry over to fewer places?** A field holds `19.99`, `12.50`, `0.0375` and
   `TBD`, with two places. A steward answers `N.N` with `decimal_point` and `"round":true`, which only
   touches `0.0375`. A change to 0 places then gets 200, and the two prices that were exact become 20
   and 13, with no new question. They're marked `is_rounded` and `answered_by` that steward, who only
   agreed to round to cents. Blanking `tbd` switches the field with them.
2. **Should a date in a far century need a person?** Any year from 1000 is taken for granted. So
   `20111131`, a mistyped 2011-11-30, becomes 1131-11-20, and `Dec 25 1800`, meaning 6 pm, becomes
   1800-12-25. A field of those two and `2021-03-04` switches at once, with nobody asked. Likewise
   `20111031`, `20111130` and `20121215` are proposed `day_first`, which puts them in the years 1031,
   1130 and 1215. Neither README.md nor NOTES.md says that eight digits are read as a date.
3. **Should one group keep both decimal marks once the places have changed?** This is NOTES.md's
   second open question. With two places, `N.N` is answered `decimal_point` for `1.250`, and then
   `decimal_comma` for `1.255`. After a change to 3 places, an editor adds `2.500` and `2.505`. They
   become 2.500 and 2505.000, a thousand times apart, and neither is a question.
4. **Should new places switch a field with amounts that an answer had passed by?** With two places,
   `decimal_comma` for `44,730` and `44,735` leaves the second open, which is a hint that the mark is
   wrong. A change to 3 places makes it 44.735, and switches the field in the same request.
5. **Should `March '21` be able to mean March 2021?** Its only reading takes 21 for the day. So
   `month_first` with `"year":2021` and `"day":"first"` gives 2021-03-21, and no group's answer gives
   2021-03-01. `Mar-21`, as spreadsheets write a month, has just that reading too.

### What was tried
- About 150 odd dates, amounts and choices, malformed JSON, very long ids, and README.md's example.
- 1,200 random runs of 40 steps, mixing answers, new records, taking answers back and changes of
  places, with the amounts checked by decimal arithmetic. No amount lost its mark or lost a digit
  unmarked, and `too_precise` came just when an answer needed more places.
- Three editors at work on 30,000 records, among answers, changes of places and `kill -9`. The
  switched values, the originals and the undone texts matched every edit that was acknowledged.
- A stranger, an editor and a steward on the conversion, table and member routes. Repeats under one
  `Idempotency-Key`, across a restart, by another member and by a disabled one.
- Fields of 300,000 records or 200,000 groups, records of 100 full fields, and 10,000-byte texts that
  are costly to read. Background work took 8 to 40 s, and no request that was timed took a second.
- Open conversions saved by 1befdd6, from before the last two tickets, then given new places.
- A second server on the same data, which is refused. A data file that's cut short is taken for an
  unfinished write: the store logs that, sets the rest aside, and starts with what came before it.
