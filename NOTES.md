# Notes

## Rules that must always hold
1. If I pay in full, I get exactly the portrait with nothing skipped.
2. My painting never runs more instructions than my fee covers.
3. My fee is declined if it's below the cheapest sketch, and never otherwise.
4. Each cut is the one, of those tried, that does the least damage for the work that it saves.
5. The same cat and the same fee always give me the same picture.
6. A sitting is over in seconds, whatever I pay.
