# Notes

## Rules that must always hold
1. Pressing another key, `*` and `#` included, never adds a person to my matches.
2. Paging through an unchanged directory shows me every match exactly once.
3. No two matches get the same label, and a label can't be taken for a match on any page, except that
   a name that begins like `2) ` may be taken for a numbered label.
4. Unlisted staff never appear. Every reply, edition included, is what it would be if none of an
   unlisted person's rows were in the file.
5. I can find a colleague by given name, nickname or surname, in either order, and those in my own
   office come first. Without a `#`, `SEEK` finds everyone whom `FIND` finds with the same keys.
6. A page fits my screen, and a name is shortened only as far as it has to be.
7. The extension beside a label is that person's, and no name can add a line to a reply.
8. A nickname in a label is that person's own, and my keys find them by it. The name that someone is
   shown by never affects who matches, or their order.
9. A flood from some addresses doesn't cost my phone its turn, and doesn't hold up an edit. One from
   thousands of addresses may make my request run out of time.
10. With 100,000 people, in a staff file that a real company could have, a `SEEK` takes at most a few
    times as long as a `FIND` with no keys on the same screen, however many `*` and `#` it holds.
11. Files that a reload accepts give the same replies after a restart.
12. Columns that the server ignores never get a file refused by their names, if those are valid CSV.
    They needn't even be UTF-8.
13. A damaged row never puts anyone on the phones, and is always counted in the log.

## Other rules

### Spelling
- Case, accents, spaces and punctuation don't count when names, departments and sites are spelled,
  sorted or compared.
- Only Latin letters and the digits 2 to 9 are on the keypad. A name in another script is shown as
  it's written, and needs a Latin nickname to be spelled.
- A space, a dash, a period or a slash ends a word, and other punctuation doesn't. So `#MAR` misses
  Sales&Marketing.
- A name of several words is found by any one word, or from any word to the end. Each of those is a
  whole spelling, so `SEEK` puts Mary Ann Baker in its first group for ANN. Departments and sites are
  spelled in the same way, and one filter can't run on from a department into a site.
- Someone who has only one name is the same person whichever column it's in. But for matching it's a
  given name or a surname as its column says, so only a surname can be combined with a nickname.

### Labels
- A wide character takes two columns.
- All of a nickname is shown, tidied and shortened as a given name is, and labels compare matches by
  the names that they're shown by. So if 26 finds Robert Jones as Bob, and Ruth Ann Jones, a narrow
  phone shows `B. Jones` and `R. Jones`, though he's an R. Jones too.
- Letters of different scripts don't look alike, so an Anna Kim with a Cyrillic А and one without get no
  department.
- A name that ends with a period, as "J." does, looks like any name that it could be short for.
- Names that differ in which column has a whole word, as Jo "Ann Lewis" and "Jo Ann" Lee do, look alike
  as far as their letters agree, even with an initial. Other names that run together alike only do in a
  label with the whole given name. So beside Erica Lexington, Eric Alexander may be `E. Alex.`, but not
  `Eric Alex.`.
- A name or a department can read like several parts of a label, as "Sales/Marketing" does. A label
  that could then be taken for another match's is passed over for the next best, and after eight such
  labels the person is numbered.

### The staff file
- A listed row is bad if it repeats another, has a cell of over 200 bytes or a control character, or
  comes after 100,000 that are listed. An unlisted person's rows only have to be valid CSV and to say
  `yes` or `no`, and they don't count toward that limit.
- A damaged row counts as nobody's own, so it may unlist several people who share an extension. One
  piece of its line can stand for both of someone's names, and the names may be in any order. A row with
  no extension or no name is logged for that, whatever a damaged row holds.
- A quote at the start of a cell is closed if the next one that isn't doubled ends a cell, on any
  line. If a row of several lines has a stray quote too, each line is read and logged by itself, unless
  one cell seems to hold other rows.
- To tell whether a cell seems to hold other rows, the first row's commas are those between its columns.
  The first row is tested too. If it's damaged in that way, it's logged and unlists as any other does,
  and its columns are still used.

### Slow files
Three contrived files of 100,000 people are slow, and the owner accepts that. The first two are beyond
rule 10.
- If everyone's two names begin with 194 letters on one key, a `*` after every key takes 0.3 to 0.5 s.
  That's about 3 times a `FIND` with no keys and 4 rows, and 7 to 9 times one with 1 row.
- If everyone has a department of their own, and it and their site have about 100 one-letter words each,
  200 filters that they all pass take 0.1 s. That's about 11 times, or 17 with 1 row.
- Choosing a nickname tries each one against each spelling of the surname. If everyone has a 100-word
  surname, and only the last of 57 nicknames finds them, a lookup takes 1.5 to 4.5 s.
