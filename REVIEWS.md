# Reviews

## 2027-01-08, of d012eee
Two bugs, neither in the nicknames. Files below have the usual seven columns unless a first row is shown.

### Bugs
**1. Two ignored columns with the same name get the whole staff file refused, so an unlisting is lost.**
Start with `101,John,Smith,,Sales,London,yes`, and rename this over it:

    extension,given,surname,nicknames,department,site,listed,phone,phone
    101,John,Smith,,Sales,London,no,555,556

- Right: `FIND 1 24 32 0` has no entries. README.md says "Other columns are ignored", and the first row
  names each of the seven once.
- Seen: `101 John Smith` stays on the phones. The log blames a column that's fine: "the first row
  doesn't name the column extension, or names it twice". At startup, such a file gives exit code 2.
- A first row that ends in `, , ` is refused too, though one that ends in `,,` is accepted. So is an
  offices file that begins `network,site,note,note`, with a message that's at least true.

**2. Someone is numbered, or loses their surname, although a fuller label could mean nobody else.**
This is minor, and needs a rare pair of names and a narrow phone.

    101,Eric,Alexander,,IT,London,yes
    102,Erica,Lexington,,IT,London,yes

- Right: `FIND 1 8 32 0 3742` gives `101 E. Alex.`, which fits and can't be Erica Lexington. A name is
  shortened only as far as it has to be (NOTES.md, rule 6), and a number is the last resort.
- Seen: `101 1) E. A.` and `102 E. Lexi.`. If she's Erika, he gets `E. Alex.`.
- Likewise, Maria Nelson of IT gets `M. N./IT` and not `M. Nels.`, beside Marian Elsom of Sales.
- A test in src/model.tests expects a number in a similar case (see 8215dd9).

### For the owner to decide
Each was tried. README.md or NOTES.md names or allows it, but it could hurt someone.
1. **Two stray quotes can drop people and an unlisting, with nothing in the log.** With a `notes` column,
   one row ends in `"temp` and a later one in `monitor 24"`. Every row after the first, up to and
   including the second, is lost. John Smith's `no` row was among them, so his `yes` row was shown.
2. **A `no` row that's slightly off leaves the same person's `yes` row on the phones.** That's logged if
   it lacks a cell, has a no-break space after `no`, or has José in Latin-1. It isn't logged if its
   extension has a no-break space after it, or if it splits the name as Mary / Ann Lee and the other row
   has Mary Ann / Lee.
3. **One person with two `yes` rows that differ at all is listed and counted twice,** with nothing logged.
   `101,John,Smith,…` and `101,JOHN,SMITH,…` give `101 1) John Smith` and `101 2) JOHN SMITH`, though
   README.md calls those rows one person.
4. **A refused file keeps whatever the edit took out,** and only the log says so. A row of blank cells
   (`,`), which the staff file skips, is enough to get the offices file refused. A network that the same
   edit removed was still answered.
5. **A placeholder in the nicknames cell is now shown as a name.** With `N/A` there, key 6 finds Al Kim
   as `N/A Kim`. A cell of `Bob, Bobby` gives `Bob, Bobby Jones`.
6. **Some labels can still be confused.** Ann Kim with a Latin A and with a Cyrillic one look identical,
   and get no department. NOTES.md's open question is as it says: `R. Jones` is Ruth Ann, while Robert
   Jones is `B. Jones`.
7. **With 100,000 people, one request each from 5,000 addresses cost another phone its reply.** Its next
   try, 15 s later, was answered. NOTES.md's contrived file of nicknames took 3 s a lookup.

### Also tried, with no fault found
- 66,680 random lookups, paged through and compared with a separate model: matches, order, nicknames,
  width, and labels that are ambiguous or numbered needlessly. The one difference led to bug 2.
- 540 `no` rows with a stray quote, comma or byte in another cell. Each unlisted just its person.
- Files with a BOM, CRLF, cells of several lines, the same content twice, or an end cut off. Names in many
  alphabets, and the edges of a request's fields and size.
- Edits by rename, in place, through links, by swapping a folder, just after startup and after 40 s of
  failed reloads. Each took effect within about 3 s. Eight callers during reloads got only whole pages.
- The rate limit, and IPv4 phones on an IPv6 socket.
- 100,000 people, also as namesakes and with open quotes: under 2 s to load, and under 0.7 s a page. On an
  ordinary file, the slowest `SEEK` took about three times a `FIND` with no keys.
