# Notes

## What must always hold
1. None of these gets a value without a person's choice:
   - A text with two valid readings.
   - A number that is nothing but digits and one mark, if that's a point before three digits or a comma
     before three or more. The exceptions are zero, and a lone zero or nothing before the mark.
   - A date outside 1900 to 2099, a date with a weekday, a time or no day, or a spreadsheet's day number.
   - An amount with `~` or a multiplier.
   - A text with a remark.
2. A field doesn't switch while a question remains. The switch includes every edit made while the
   conversion was open, only has readings that the running version would give, and gives every amount
   the conversion's latest number of places.
3. Each original text can be recovered character for character.
4. Amounts never lose digits silently, and none is rounded to fewer places than its steward agreed to.
   README.md gives the one limit on that, which is for a record's own answer from an earlier version.
5. A date that's read from a text with a weekday falls on that weekday.
6. Blanking a group whose texts differ never empties a text that has a reading.
7. An open conversion is switched or canceled, and only a switched one is undone. It keeps its field,
   its target and the date of its switch, except that an amount's places may change while it's open.
8. Only an administrator starts or stops a conversion or changes its places, and only a steward or an
   administrator answers its questions.
9. There is always an administrator who isn't disabled.
10. Once a member has been disabled, they can neither read nor change anything.

## Other rules
Reading
- A date is read month first, day first, or year, month and day. Year, day and month isn't a
  reading, so 2021-03-04 needs nobody. Month names are English, and a full year is 1000 to 9999.
- A two-digit year is doubtful, since 21 may be 1921 or 2021.
- An English weekday may come first, whole or as three letters, followed by spaces, commas or points.
  A full date on another weekday isn't a reading, and an answer that leads to one doesn't fit.
  Anywhere in a date's shape, a weekday is `WEEKDAY`.
- `Mon 3/4/21` keeps its readings, though no century puts it on a Monday. So it isn't blanked with its
  group, needs an answer of its own, and counts toward a proposal.
- A time may follow a date, after a space, a comma and a space, or `T`. It has hours (0 to 23, in one
  or two digits) and minutes, and may have seconds and their fraction. One of `am`, `pm`, `Z` or an
  offset from -23:59 to +23:59, with all four digits, may follow. The date stays as it's written.
- A month and a four-digit year are month first or year first, and the answer says whether the
  month's first or last day is meant. A text with its own day ignores that.
- Five digits, from 10000 to 99999, count the days after 1899-12-30 or after 1904-01-01.
- An amount may begin with `~`, which changes nothing. A `k` or `m` straight after its last digit
  multiplies it by a thousand or a million, unless a letter comes straight after that, or it's the
  field's own currency. So `12k USD` is 12000, and `12 k` and `12km` have no reading.
- A date or an amount may end with a space and one remark in round brackets, which changes nothing and
  stays in the shape. It may be empty, and can't hold a numeral of any script or a bracket of any kind.
- Those forms can be combined, and ignore case. A text with anything else besides one date or amount,
  such as `%`, has no reading, and is a question.
- An amount may use a point or a comma as its decimal mark, and have thousands in groups of three.
  If its only mark comes before three digits, any number of digits may come before that. So 1,250,
  001,250, 1500,000 and 1234.500 are questions, and `1,25`, `0,500`, `,500` and `1 500,000` aren't.
  1500,000.50 and 1500,000,000 have no reading.
- 10,0000 has just the reading `decimal_comma`, which needs confirming unless it needs rounding. A sign
  or a currency makes no difference. `0,0375`, `,0375`, `1 234,5678` and `12.5000` need nobody.
- Brackets (read as negative), and the sign of a currency that isn't the field's own, need confirming.
  Nothing is exchanged between currencies.
- The administrator's currency is trusted. If they give K, for the kwacha, then 5k is 5.00.
- A point or a comma that touches a currency is a decimal mark only after $, € or £. So $.50 is fifty
  cents, and Rs.500 and S/.500 have no reading. Nor has a text whose currency has a dash or a numeral.
- Rounding is never proposed. Nor is a missing year or day.
- A text that differs from an option only in case or spacing is that option. Case goes by Unicode's
  rules, so MW becomes mW, and Maße becomes Masse. A near miss is only proposed.
- A text that's empty or only spaces becomes an empty field without a question.
- A group of dates is proposed the reading that fits most of its texts. If month first and day first
  tie for the lead, it's the one that fits more records in the whole field, and then month first.
  `March 4` and `March 2021` count for month first. `days_1900` wins a tie with `days_1904`.
- If a text has readings both inside and outside 1900 to 2099, those outside count for nothing in a
  proposal, even as a reading that an open question has.
- Where either decimal mark could be proposed, it's the one that fits more records in the whole field,
  and then the point. A record counts for each reading that its text has, however it was answered.
- A group with no reading is proposed `blank` if it's a placeholder such as TBD, and otherwise has no
  proposal. Nor has a group whose questions have all been answered.

Answering
- A group's answer has to settle at least one open question. What it doesn't fit stays open for
  another answer, and each text follows the first that fits. It never changes a text with one reading.
- A group's answer covers values typed later, until the switch. Once `N/N/N` is settled as month
  first, a later 5/6/21 is read that way without a new question.
- A disabled member's answers stand, for later values too, until someone takes them back.
- A record's own answer comes before its group's or its sole reading. It lasts until its text changes
  or another replaces it.
- Answers can't be changed after the switch. Edit the record, or undo the conversion.

Changing an amount's places
- An amount has `is_rounded` only if it's still rounded. A text that now has one exact reading is
  automatic, unless it has an answer of its own.
- With fewer places than it was given for, an answer counts as the same answer without `round`.
- A text that no longer has room is rounded if its answer, or its group's for the same decimal mark,
  allows that.
- An amount that was set for a group refuses fewer places even if the group has no records.
- A group's answer keeps the texts that it would have settled when it was given, and a text never
  passes to an answer for the other decimal mark, even if it's typed later. This comes before "the
  first that fits". More places may let the answer fit a text that it had passed by.
- While the texts are being read again, a group that has answers refuses another `read` with 409 `busy`.

Switching
- People see and edit text until the switch. After it, an amount with too many places is refused.
- Sending back the value that a record shows changes nothing, even if its decimal places have taken
  it past the limit on size.
- The original is the text that a record held at the switch. An edit before then replaces the text,
  as any edit does.
- A conversion's originals are kept for good, even if their records are edited or deleted.
- Undoing a switch restores the originals, except where a value was entered or emptied since. Such a
  value becomes text in its standard form.
- Canceling discards the answers.

Upgrading
- If an earlier version rounded a record's own answer further than was agreed, the record is a question.
  Only a group's answer for the same decimal mark fits it, and its own does again with enough places.
- A group such as `next friday`, which was answered before weekdays became `WEEKDAY`, keeps its shape
  and its texts, including those typed later, and even if the answer is taken back. `next Tuesday` and
  `next Fri` aren't among them. One that wasn't answered joins `next WEEKDAY`, and refuses an answer
  with 409 `busy` while its texts are moving.
- If the server can't save that it has been upgraded, it doesn't start.

Limits and accounts
- A value has up to 10,000 bytes, a table 100 fields, an amount 30 decimal places, and a choice 200
  options of 100 bytes. A request has up to 2 MB, and 1,000 records, values or answers.
- An administrator chooses a member's first password. Nobody changes a role, resets a password or
  enables a disabled member.
