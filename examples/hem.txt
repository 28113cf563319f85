# One correction is withdrawn, and another is replaced.
offices Leeds Lyon Osaka

0 Leeds submits cut two collars
100 Lyon submits the hem allowance is 3 cm
200 Leeds withdraws #1
300 Lyon replaces #2 with the hem allowance is 4 cm
