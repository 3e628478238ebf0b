# Notes

## What must always hold
1. A value with two valid readings is never converted without a person's choice.
2. The switch includes every edit made while the conversion was open.
3. Each original text can be recovered character for character.
4. Amounts never lose digits silently.
5. A field doesn't switch while a question remains.
6. Only an administrator starts or stops a conversion, and only a steward or an administrator
   answers its questions.
7. An open conversion is switched or canceled, and only a switched one is undone. It keeps its
   field, its target (apart from an amount's places) and the date of its switch.
8. A number that is nothing but digits, one point or comma, and three more digits never gets a value
   without a person's choice, unless it's zero or has a lone zero before the mark.
9. There is always an administrator who isn't disabled.
10. Once a member has been disabled, they can neither read nor change anything.
11. A date with a weekday, a time or no day, a spreadsheet's day number, an amount with `~` or a
    multiplier, and a text with a remark never get a value without a person's choice.
12. A date that's read from a text with a weekday falls on that weekday.
13. Blanking a group whose texts differ never empties a text that has a reading.
14. Every amount that a field switches with has its conversion's latest number of places.
15. Only an administrator changes the places, and only while the conversion is open.
16. A number that is nothing but digits, one comma, and four or more digits never gets a value without
    a person's choice, unless it's zero or has a lone zero before the comma.
17. A date outside 1900 to 2099 never gets a value without a person's choice.
18. No amount is rounded to fewer places than its steward agreed to. README.md gives the one limit
    on this, which is for a record's own answer that an earlier version saved.
19. A field only switches with readings that the running version would give.

## Other rules
Reading
- A date is read month first, day first, or year, month and day. Year, day and month isn't a
  reading, so 2021-03-04 needs nobody. Month names are English, and a full year is 1000 to 9999.
- A reading whose year is before 1900 or after 2099 needs confirming, which a group's answer can give.
- A two-digit year is doubtful, since 21 may be 1921 or 2021.
- An English weekday may come first, whole or as three letters, followed by spaces, commas or points.
  A full date on another weekday isn't a reading, and an answer that leads to one doesn't fit.
  Anywhere in a date's shape, a weekday is `WEEKDAY`.
- `Mon 3/4/21` keeps its readings, though no century puts it on a Monday. So it isn't blanked with its
  group, needs an answer of its own, and counts toward a proposal.
- A time may follow a date, after a space, a comma and a space, or `T`. It has hours (0 to 23, in one
  or two digits) and minutes, and may have seconds and their fraction. One of `am`, `pm`, `Z` or an
  offset from -23:59 to +23:59, with all four digits, may follow. The date stays as it's written.
- A month and a four-digit year are month first or year first, and the answer says whether the
  month's first or last day is meant. A text with its own day ignores that.
- Five digits, from 10000 to 99999, count the days after 1899-12-30 or after 1904-01-01.
- An amount may begin with `~`, which changes nothing. A `k` or `m` straight after its last digit
  multiplies it by a thousand or a million, unless a letter comes straight after that, or it's the
  field's own currency. So `12k USD` is 12000, and `12 k` and `12km` have no reading.
- A date or an amount may end with a space and one remark in round brackets, which changes nothing and
  stays in the shape. It may be empty, and can't hold a numeral of any script or a bracket of any kind.
- Those forms can be combined, and ignore case. A text with anything else besides one date or amount,
  such as `%`, has no reading, and is a question.
- An amount may use a point or a comma as its decimal mark, and have thousands in groups of three.
  If its only mark comes before three digits, any number of digits may come before that. So 1,250,
  001,250, 1500,000 and 1234.500 are questions, and `1,25`, `0,500`, `,500` and `1 500,000` aren't.
  1500,000.50 and 1500,000,000 have no reading.
- 10,0000 has just the reading `decimal_comma`, which needs confirming unless it needs rounding. A sign
  or a currency makes no difference. `0,0375`, `,0375`, `1 234,5678` and `12.5000` need nobody.
- Brackets (read as negative), and the sign of a currency that isn't the field's own, need confirming.
  Nothing is exchanged between currencies.
- The administrator's currency is trusted. If they give K, for the kwacha, then 5k is 5.00.
- A point or a comma that touches a currency is a decimal mark only after $, € or £. So $.50 is fifty
  cents, and Rs.500 and S/.500 have no reading. Nor has a text whose currency has a dash or a numeral.
- Rounding takes halves away from zero, and is never proposed. Nor is a missing year or day.
- A text that differs from an option only in case or spacing is that option. Case goes by Unicode's
  rules, so MW becomes mW, and Maße becomes Masse. A near miss is only proposed.
- A text that's empty or only spaces becomes an empty field without a question.
- A group of dates is proposed the reading that fits most of its texts. If month first and day first
  tie for the lead, it's the one that fits more records in the whole field, and then month first.
  `March 4` and `March 2021` count for month first. `days_1900` wins a tie with `days_1904`.
- If a text has readings both inside and outside 1900 to 2099, those outside count for nothing in a
  proposal, even as a reading that an open question has. A group's `readings` still count them.
- Where either decimal mark could be proposed, it's the one that fits more records in the whole field,
  and then the point. A record counts for each reading that its text has, however it was answered.
- A group with no reading is proposed `blank` if it's a placeholder such as TBD, and otherwise has no
  proposal. Nor has a group whose questions have all been answered.

Answering
- A group's answer has to settle at least one open question. What it doesn't fit stays open for
  another answer, and each text follows the first that fits. It never changes a text with one reading.
- A group's answer covers values typed later, until the switch. Once `N/N/N` is settled as month
  first, a later 5/6/21 is read that way without a new question.
- A disabled member's answers stand, for later values too, until someone takes them back.
- A group takes `set` only if its shape allows just one text, apart from case and spacing. In any
  other group, `blank` fits only texts that have no reading, such as Q3 or 0/0/0000.
- A record's own answer comes before its group's or its sole reading. It lasts until its text changes
  or another replaces it.
- Answers can't be changed after the switch. Edit the record, or undo the conversion.

Changing an amount's places
- Every text is read again for the new places, and keeps its answer and who gave it. A rounded amount
  is worked out from its text, and has `is_rounded` only if it's still rounded. Until the conversion
  has finished working, a record's draft may still show the old places.
- A text that now has one exact reading is automatic, unless it has an answer of its own.
- `"round":true` holds for the places that the conversion had when the answer was given, and for more.
  While it has fewer, the answer counts as the same answer without `round`.
- A text that no longer has room is rounded if its answer, or its group's for the same decimal mark,
  allows that. Otherwise it's a question that needs `round`.
- Fewer places are refused if they'd drop a digit other than 0 from an amount that a steward set, or
  from a record's own `read` answer that doesn't allow rounding to that many. That includes a group
  with no records.
- A group's answer keeps the texts that it would have settled when it was given, and a text never
  passes to an answer for the other decimal mark, even if it's typed later. This comes before "the
  first that fits".
- More places may let a group's answer fit a text that it had passed by, and so switch the field.
- While the texts are being read again, a group that has answers refuses another `read` with 409 `busy`.

Switching
- The switch waits for no go-ahead: the change that removes the last question also switches the field.
- People see and edit text until the switch. After it, an amount with too many places is refused.
- Sending back the value that a record shows changes nothing, even if its decimal places have taken
  it past the limit on size.
- The original is the text that a record held at the switch. An edit before then replaces the text,
  as any edit does.
- A conversion's originals are kept for good, even if their records are edited or deleted.
- Undoing a switch restores the originals, except where a value was entered or emptied since. Such a
  value becomes text in its standard form.
- Canceling discards the answers. Apart from its places, a target is only changed by starting again.

Upgrading
- Starting any other build on the data is an upgrade. Each open conversion then reads all its texts as a
  new one would. Until that's done, it `is_working` and doesn't switch, people keep editing and
  answering, and a record's draft may still show the old readings.
- It keeps its answers and who gave them, and each text follows the first that fits its new readings.
  A text that none fits is a question. If no question remains, the field switches.
- If an earlier version rounded a record's own answer further than was agreed, the record is a question.
  Only a group's answer for the same decimal mark fits it, and its own does again with enough places.
- A group such as `next friday`, which was answered before weekdays became `WEEKDAY`, keeps its shape
  and its texts, including those typed later, and even if the answer is taken back. `next Tuesday` and
  `next Fri` aren't among them. One that wasn't answered joins `next WEEKDAY`, and refuses an answer
  with 409 `busy` while its texts are moving.
- A conversion that has already switched keeps its values and originals.
- If the server can't save that it has been upgraded, it doesn't start.

Limits and accounts
- A value has up to 10,000 bytes, a table 100 fields, an amount 30 decimal places, and a choice 200
  options of 100 bytes. A request has up to 2 MB, and 1,000 records, values or answers.
- One server holds one team's data, all of which every member may read.
- An administrator chooses a member's first password. Nobody changes a role, resets a password or
  enables a disabled member.
- New data has no members, and so can't be used, until a start with `ADMIN_NAME` adds the first.
