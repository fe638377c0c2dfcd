# Patience at the Waterhole
A library for a practice game in C. It runs herds that balance thirst against unease.
