# Two offices submit at once, and then one crashes in the middle of a sheet.
offices Leeds Lyon Osaka

0 Leeds submits Coat 114: cut two of the collar, not one
0 Lyon submits Skirt 207: the hem allowance is 3 cm
150 Osaka submits Cape 31: the hood's notch is missing
151 Osaka crashes
200 Lyon submits Coat 114: the pocket sits 2 cm lower
400 Osaka restarts
