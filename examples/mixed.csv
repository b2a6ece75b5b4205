town,mayor,rail,cuts,worked
Ash,yes,yes,no,yes
Bay,yes,no,no,yes
Cove,yes,yes,no,no
Dale,yes,yes,no,yes
Elm,no,yes,yes,yes
Fir,yes,no,no,yes
Glen,yes,yes,no,yes
Holt,no,yes,yes,no
Ivy,no,yes,yes,yes
Kent,no,no,yes,no
Lea,yes,no,yes,yes
Moor,no,no,no,no
Nook,no,no,yes,no
