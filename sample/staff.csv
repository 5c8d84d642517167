extension,given,surname,nicknames,department,site,listed
101,John,Smith,Jack,Sales,London,yes
102,John,Smith,,Engineering,London,yes
201,Robert,Jones,Bob;Rob,IT,Paris,yes
202,Joanna,Featherstone,Jo,Legal,Paris,yes
203,Jonathan,Featherstone,,Finance,Paris,yes
204,José,García Márquez,Pepe,Sales,Paris,yes
205,Robert,Jones,,Security,London,no
