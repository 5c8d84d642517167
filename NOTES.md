# Notes

## Open questions
- **How is the caller's office known?** The spec has a phone send only digits and a screen size. So
  the office comes from the phone's network address, by a table that the administrator keeps.
- **Who may ask?** Only phones on those networks. There is no sign-in and no encryption.
- **Who counts as looking alike?** Any two matches, even on different pages. Otherwise the last line
  of a page could show a plain "John Smith" while another waits on the next.
- **How strongly is the office favored?** It decides the order, and never who matches.

## Rules that must always hold
1. Typing another digit never adds a person to my matches.
2. Paging through an unchanged directory shows me every match exactly once.
3. No two labels on a page are identical, and a label can't be taken for a match on any other page.
4. Unlisted staff never appear, and never affect the count or anything else that a phone is sent.
5. I can find a colleague by given name, nickname or surname, in either order, and those in my own
   office come first.
6. A page fits my screen, and a name is shortened only as far as it has to be.
7. The extension beside a label is that person's, and no name can add a line to a reply.
8. A flood from some addresses doesn't cost my phone its turn, and doesn't hold up an edit.

## Other rules
- Digits match from the start of a name, and the first name has to be complete before the second
  begins. So SMITHJ finds John Smith, and JSMITH doesn't.
- A name of several words is found by any one word, or from any word to the end.
- Case, accents, spaces and punctuation don't count when names are spelled, sorted or compared. That
  goes for departments and sites too.
- A name that ends with a period, as "J." does, looks like any name that it could be short for.
- A name or a department can read like several parts of a label, as "Sales/Marketing" does. A label
  that could then be taken for another match's is passed over for the next best, and after eight such
  labels the person is numbered.
- Only Latin letters and the digits 2 to 9 are on the keypad. A name in another script is shown as
  it's written, and needs a Latin nickname to be spelled.
- The caller's office, and then the rest, are each in order of surname, given name and row in the file.
- A label shows the given name and then the surname, even if a nickname was typed. A wide character
  takes two columns.
- People may share an extension, which is 1 to 32 of the characters `0-9 * # +`.
- A listed row is bad if it repeats another, has a cell of over 200 bytes or has a control
  character. Unlisted rows only have to be valid CSV.
- `listed` applies to its own row. Someone with two rows has to be unlisted in both.
