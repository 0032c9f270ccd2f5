# labelsets

Turns sets of log labels into compact stream numbers, and contains the damage when one label starts taking endless values.
