# faithful

Compares a tree with its copy, grades what the copy preserved, and explains the differences with a
few common causes.
