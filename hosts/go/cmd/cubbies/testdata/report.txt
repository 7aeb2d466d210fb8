Family names come first (the list shows it).

LINE  GIVEN     FAMILY      NICKNAME  NOTES           LABEL
4     Emma      Nguyễn                                Emma N.
5     Robert    O'Neil      Bobby                     Robert
6     José      de la Cruz            peanut allergy  José
7     Emma      Smith                 new             Emma Sm.
8     Emma      Stone-Ray                             Emma St.
9     Sari                                            Sari
10    Jean-Luc  MARTIN                                Jean-Luc
11    Ken       Sato                                  Ken Sato
12    Ken       Sato                                  Ken Sato
15    Jones     Pat                                   Jones

Look at line 10 (Jean-Luc): the name order differs from the list's
Look at line 11 (Ken Sato): a classmate has the same name
Look at line 12 (Ken Sato): a classmate has the same name
Look at line 15 (Jones): this may not be a pupil
Skipped on line 1: Hi Dana,
Skipped on line 2: Here is the list for Room 12:
Skipped on line 14: Thanks,
