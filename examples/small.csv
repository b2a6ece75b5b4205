town,mayor,rail,worked
Ash,yes,yes,yes
Bay,yes,no,yes
Cove,no,yes,no
Dale,yes,yes,yes
Elm,no,no,yes
Fir,no,no,no
