# Notes

## Open questions for the owner
- **What are the three schemes?** The spec doesn't give them, so they're typed on the command line. A scheme can use fixed text and runs of digits from either end of the number, but no arithmetic.
- **How are forms named?** We assume that a name begins with the member's number, perhaps after a fixed prefix, and that the desk's software asks for a form by its whole file name. So two files are copies of one form when their names are equal, byte for byte. On a disk that ignores case, that misses a copy whose name differs only in case.
- **What does the software do with a number that's too short for a scheme?** We assume that it goes on to the next scheme, and doesn't pad the number.
- **What does the software take for a file?** We assume that it follows symbolic links, and passes over anything that doesn't lead to a regular file.

## Rules that must always hold
1. Every file is classed as exactly one of reachable, hidden, misplaced or unrecognized.
2. A form is called reachable only if it's the first file that the lookup finds, so no form has two reachable copies.
3. Leading zeros in member numbers are always kept.
4. A hidden copy is called harmless only when its bytes equal those of the copy that's found first.
5. The store is never changed.
6. A survey that couldn't see everything says so, and never passes for a clean one.
7. A proposed scheme's report accounts for every form once.

## Other rules
