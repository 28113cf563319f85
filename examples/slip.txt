offices Leeds Lyon Osaka
0 Leeds submits cut two collars
0 Leeds submits the hem is 30 cm
1 Leeds cancels #2
1 Leeds cancels #1
