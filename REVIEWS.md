# Reviews

## 2027-01-08, of d012eee
Two bugs, neither in the nicknames. Files below have the usual seven columns unless a first row is shown.

### Bugs
**1. Two ignored columns with the same name get the whole staff file refused, so an unlisting is lost.**
Start with `101,John,Smith,,Sales,London,yes`, and rename this over it:

    extension,given,surname,nicknames,department,site,listed,phone,phone
    101,John,Smith,,Sales,London,no,555,556

- Right: `FIND 1 24 32 0` has no entries. README.md says "Other columns are ignored", and the first row
  names each of the seven once.
- Seen: `101 John Smith` stays on the phones. The log blames a column that's fine: "the first row
  doesn't name the column extension, or names it twice". At startup, such a file gives exit code 2.
- A first row that ends in `, , ` is refused too, though one that ends in `,,` is accepted. So is an
  offices file that begins `network,site,note,note`, with a message that's at least true.

**2. Someone is numbered, or loses their surname, although a fuller label could mean nobody else.**
This is minor, and needs a rare pair of names and a narrow phone.

    101,Eric,Alexander,,IT,London,yes
    102,Erica,Lexington,,IT,London,yes

- Right: `FIND 1 8 32 0 3742` gives `101 E. Alex.`, which fits and can't be Erica Lexington. A name is
  shortened only as far as it has to be (NOTES.md, rule 6), and a number is the last resort.
- Seen: `101 1) E. A.` and `102 E. Lexi.`. If she's Erika, he gets `E. Alex.`.
- Likewise, Maria Nelson of IT gets `M. N./IT` and not `M. Nels.`, beside Marian Elsom of Sales.
- A test in src/model.tests expects a number in a similar case (see 8215dd9).

### For the owner to decide
Each was tried. README.md or NOTES.md names or allows it, but it could hurt someone.
1. **Two stray quotes can drop people and an unlisting, with nothing in the log.** With a `notes` column,
   one row ends in `"temp` and a later one in `monitor 24"`. Every row after the first, up to and
   including the second, is lost. John Smith's `no` row was among them, so his `yes` row was shown.
2. **A `no` row that's slightly off leaves the same person's `yes` row on the phones.** That's logged if
   it lacks a cell, has a no-break space after `no`, or has José in Latin-1. It isn't logged if its
   extension has a no-break space after it, or if it splits the name as Mary / Ann Lee and the other row
   has Mary Ann / Lee.
3. **One person with two `yes` rows that differ at all is listed and counted twice,** with nothing logged.
   `101,John,Smith,…` and `101,JOHN,SMITH,…` give `101 1) John Smith` and `101 2) JOHN SMITH`, though
   README.md calls those rows one person.
4. **A refused file keeps whatever the edit took out,** and only the log says so. A row of blank cells
   (`,`), which the staff file skips, is enough to get the offices file refused. A network that the same
   edit removed was still answered.
5. **A placeholder in the nicknames cell is now shown as a name.** With `N/A` there, key 6 finds Al Kim
   as `N/A Kim`. A cell of `Bob, Bobby` gives `Bob, Bobby Jones`.
6. **Some labels can still be confused.** Ann Kim with a Latin A and with a Cyrillic one look identical,
   and get no department. NOTES.md's open question is as it says: `R. Jones` is Ruth Ann, while Robert
   Jones is `B. Jones`.
7. **With 100,000 people, one request each from 5,000 addresses cost another phone its reply.** Its next
   try, 15 s later, was answered. NOTES.md's contrived file of nicknames took 3 s a lookup.

### Also tried, with no fault found
- 66,680 random lookups, paged through and compared with a separate model: matches, order, nicknames,
  width, and labels that are ambiguous or numbered needlessly. The one difference led to bug 2.
- 540 `no` rows with a stray quote, comma or byte in another cell. Each unlisted just its person.
- Files with a BOM, CRLF, cells of several lines, the same content twice, or an end cut off. Names in many
  alphabets, and the edges of a request's fields and size.
- Edits by rename, in place, through links, by swapping a folder, just after startup and after 40 s of
  failed reloads. Each took effect within about 3 s. Eight callers during reloads got only whole pages.
- The rate limit, and IPv4 phones on an IPv6 socket.
- 100,000 people, also as namesakes and with open quotes: under 2 s to load, and under 0.7 s a page. On an
  ordinary file, the slowest `SEEK` took about three times a `FIND` with no keys.

## 2027-01-08, of 4fbbe38
A second review of the same code, which looked where the first didn't. Two more bugs, both in reading
the staff file. The first review's are still open.

### Bugs
**1. One stray quote in a `no` row leaves its person on the phones, if another cell rightly has quotes.**

    101,John,"Smith, Jr.",,Sales,London,yes
    101,John,"Smith, Jr.","Jack,Sales,London,no

- Right: `FIND 1 24 32 0` has no entries. NOTES.md says that a `no` row with a stray quote in another
  cell "is logged as bad, and still unlists its person". It does if he's plain `Smith`.
- Seen: `101 John Smith, Jr.`, after a reload and after a restart. The log has "line 3: a quote isn't
  closed", just as when the unlisting works.
- These `no` rows fail too, each after a plain `yes` row for John Smith. The first has a `notes` column
  after `listed`, and the second has an `address` of two lines before it.

      101,John,Smith,"Jack,"Sales, EMEA",London,no,"left, May"

      101,John,Smith,Jack",Sales,London,"1 High St
      London",no

**2. A line break at the end of a column's name empties the directory, and the log blames good rows.**
This is valid CSV, as a spreadsheet writes it if a heading ends in a line break. Start with just
`site` in the first row, and rename this over it:

    extension,given,surname,nicknames,department,"site
    ",listed
    101,John,Smith,,Sales,London,yes

- Right: `FIND 1 24 32 0` still gives `101 John Smith`. Either the column is `site` and his row is good,
  or the first row is bad, and README.md says that the last directory then stays in use.
- Seen: `PAGE 1 0 0 …`, with nobody on any phone. The log says "line 3: listed is neither yes nor no"
  of his row, which says `yes`, and then "reload: done". A restart serves the empty directory too, and
  doesn't exit with 2. The offices file is refused for the same slip.

### For the owner to decide
Each was tried, and is allowed or left open by README.md and NOTES.md.
1. **A reload in which every row is bad takes everyone off the phones.** An export that ends each row
   but the first with a comma is enough. It's logged, but an empty file would have kept the last directory.
2. **A `no` row leaves the person's `yes` row shown** if it has a stray comma on each side of `listed`
   (`…,Sales, EMEA,London,no,left, May`), which is logged. Nothing is logged if its extension is blank,
   or is `101` where the other row has `0101`, as when a spreadsheet drops the zero.
3. **A `no` row can unlist someone else who shares the extension.** `100,Lê,Hạ,…,no` hides
   `100,Lê,Hà,…,yes`, with nothing logged. In Vietnamese those are different names.
4. **Some punctuation doesn't start a word.** `#MAR` misses `Sales&Marketing` and `"Sales,Marketing"`,
   `#SUP` misses `IT_Support`, and BOB misses `Robert(Bob)`. No page says what separates words.
5. **An office whose site is nobody's favors nobody, with nothing logged,** as when the offices file
   says `London HQ` and the staff file says `London`.
6. **An invisible direction mark (U+200E) after a name gets the row left out.** Text that's pasted from
   mail can have one. The log speaks of a control character, which the administrator can't see.
7. **An edit in place that keeps the file's size and time is missed until SIGHUP,** even an unlisting.
   README.md does say to rename a new file over the old one.

### Also tried, with no fault found
- `no` rows that write the name another way: 35 pairs of apostrophes, case, accents and composed forms,
  in seven scripts. Accented Latin letters are on the keypad, and only rare ones such as Ȝ and Ƣ aren't.
- 12,000 lookups in 400 random files of marks, emoji, wide letters and cells of several lines. All were
  answered, no page repeated a label, and each bad row was logged with the right line.
- Padded headings, an ignored `Listed` beside `listed`, CR line endings (refused), and odd networks.
- SIGHUP for both files and 300 in a row, SIGTERM during a load, a link to another folder, a pipe in the
  staff file's place, a second server on the same port, and replies from a wildcard address.
- One address sending 300,000 requests a second, and 300,000 addresses sending one each, with a small
  directory. Another phone lost no reply.
- 100,000 people with Vietnamese or Korean names, where up to 40% share a surname. A `SEEK` took at most
  1.8 times a `FIND` with no keys. Over 25 reloads memory leveled off at 255 MB, with a peak of 336 MB.
