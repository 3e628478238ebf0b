# Notes

## Open questions
- **Does a steward's answer for a group cover values typed later?** Here it does, until the switch.
  Once `N/N/N` is settled as month first, a later 5/6/21 is read that way without a new question.
  Otherwise a busy field might never run out of questions.
- **Does the switch wait for a go-ahead?** Here it doesn't: the change that removes the last
  question also switches the field.
- **Is a two-digit year doubtful?** Here it is, since 21 may be 1921 or 2021.
- **Which text is the original?** Here it's the one that a record held at the switch. An edit before
  then replaces the text, as any edit does.

## What must always hold
1. A value with two valid readings is never converted without a person's choice.
2. The switch includes every edit made while the conversion was open.
3. Each original text can be recovered character for character.
4. Amounts never lose digits silently.
5. A field doesn't switch while a question remains.
6. Only an administrator starts or stops a conversion, and only a steward or an administrator
   answers its questions.
