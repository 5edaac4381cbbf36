# Spring outage, as the crew at the outlet counted it
from outlet-left
plug A 2 7
plug A 3 5    # leak found by helium test
plug A 4 7
restore A 7 2
