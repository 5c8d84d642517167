# Notes

## Open questions
- **How is the caller's office known?** The spec has a phone send only digits and a screen size. So
  the office comes from the phone's network address, by a table that the administrator keeps.
- **Who may ask?** Only phones on those networks. There is no sign-in and no encryption.
- **Who counts as looking alike?** Any two matches, even on different pages. Otherwise the last line
  of a page could show a plain "John Smith" while another waits on the next.
- **How strongly is the office favored?** It decides the order, and never who matches.

## Rules that must always hold
1. Typing another digit never adds a person to my matches.
2. Paging through an unchanged directory shows me every match exactly once.
3. No two labels on a page are identical.
4. Unlisted staff never appear, and never affect the count or anything else that a phone is sent.
5. I can find a colleague by given name, nickname or surname, in either order, and those in my own
   office come first.
6. A page fits my screen, and a name is shortened only as far as it has to be.
7. The extension beside a label is that person's.
