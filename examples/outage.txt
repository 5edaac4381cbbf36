# Spring outage
plug A 2 3
plug A 3 5    # leak found by helium test
plug A 4 5
restore A 7 5
