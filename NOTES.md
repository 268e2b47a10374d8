# Notes

## Open questions
- **What is a "linked copy"?** We take it to mean that a lot has its own rooms, circuits and points,
  which refer only to each other, and that it remembers the revision of the house type that it came
  from. It doesn't follow later revisions by itself, since that could open the walls of a finished
  house. An estimator moves each lot on.
- **Do two options that make the very same change clash?** We say yes, since the buyer would pay
  twice for it.
- **May an option build on another,** as a car charger would on an optional garage? We say no: each
  has to fit the standard plan alone. Offer "garage" and "garage with charger".

## Rules that must always hold
1. Every light keeps at least one switch.
2. Every outlet, light and switch is in a room, and on a circuit, of its own house.
3. Options that alter or remove the same thing are never accepted together, and a buyer gets every
   change of the options that are.
4. Compatible options give the same schedule in whatever order they are chosen.
5. An installed point is never dropped, moved or altered without a rework item.
6. Changing one lot, or a house type, never changes another lot's schedule.
7. Only estimators change designs, only sales staff pick options, and only electricians record work.
