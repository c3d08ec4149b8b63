# Notes

## Open questions
- **How many files are "many"?** We chose 8, counting both sets, and made it an option. A library that 8 or more of the files each hold a copy of is then dimmed, though it may well be borrowed. So boilerplate is still drawn, listed and counted, apart from the rest.
- **Must a whole chain have one renaming?** We ask that of each match, and not of a chain, since someone who edits a copy may rename `i` one way in one function and another way in the next. A chain is called "edited", and never "identical" or "renamed".
- **Do comments count?** We compare them, but apart from the code. Taking the comments out of a copy doesn't hide it, and a copied comment is found even where the code was rewritten.

## What must always hold
1. **Nothing is shown as a match unless it is one.** Symbol by symbol, the two sides are the same, apart from names.
2. **A renaming is consistent and one-to-one.** Within a match, a name never becomes two names, and two names never become one.
3. **A match never runs from one file into the next,** and nor does a chain.
4. **A line is counted once,** however many matches it's in.
5. **A copy that's long enough is never missed,** whatever its names, layout and comments were changed to.
6. **Boilerplate is dimmed, and a copy that stands next to it isn't.**
7. **No file is changed, and none is left out without a word.**
