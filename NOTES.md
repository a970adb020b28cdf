# Notes

## Open questions
None.

## Rules that must always hold
1. Every file is classed as exactly one of reachable, hidden, misplaced or unrecognized.
2. A form is called reachable only if it's the first file that the lookup finds, so no form has two reachable copies.
3. Leading zeros in member numbers are always kept.
4. A hidden copy is called harmless only when its bytes equal those of the copy that's found first. Removing the harmless copies that a complete survey lists leaves the desk with the same bytes for every form.
5. Only `refile --apply` ever changes the store, apart from the access times that any reading updates.
6. A run that couldn't see everything says so, and never passes for a complete one. That includes one that may have missed a form because of a move that the disk shows, or a link that leads nowhere. A store that's replaced while it's being read or refiled never gets a false exit code 0.
7. A proposed scheme's report accounts for every form once.
8. A survey is never clean while two forms' names differ only in case.
9. However a refile ends, even if it's killed, no file has been overwritten or lost, every link leads where it did, and the lookup finds the same bytes for every name that it found before.
10. After a refile that exits with 0, the first scheme alone finds every form.
11. The only folders that `--prune` removes are those that this run has emptied, and never the top of the store.
12. A form never moves into a new folder whose mode or ACLs differ from its parent's.
13. A refile never takes a lost form out of a dot folder.

Rules 6 and 9 to 12 can't cover all that another program does during a run. README.md says what they miss, under "Limits".

## Other rules

### The lookup and links
- A scheme can use fixed text and runs of digits from either end of the number, but no arithmetic. If a number is too short for a scheme, the lookup goes on to the next one, and doesn't pad it.
- The lookup follows symbolic links, and passes over anything that doesn't lead to a regular file. A file of the same name that it reaches through a link counts as being in the link's place, so it can be reachable or at home.
- Each place is looked up once, so all of a form's copies are classed by the same answer, even if a link changes or fails for a moment.
- A link to something else in the store doesn't change the exit code, unless it makes a copy linked. Nor does a pipe, a socket or a device, or a link to one.
- A link that leads nowhere, loops or can't be followed is one place that couldn't be examined, even if no scheme leads through it. The lookup passes over the first two kinds, so they make no other file's line unsure. A link can't be followed if its absolute path is longer than Linux's limit of 4,095 bytes.
- What a link leads to outside the store isn't classed or counted, but it can hide a copy inside, and is compared with it. It's shown by its absolute path.
- Each name of a hard-linked file counts as a copy. The scan enters mounted disks.

### Surveys and trials
- Files are listed folder by folder, in byte order of their names. In a listed path, each byte of a backslash, a control character or invalid UTF-8 is printed as `\xhh`.
- A hidden copy that couldn't be compared is "unchecked", and never harmless. That includes one where either file changed while it was read, even in its mode or owner, or where a link has since appeared in either path.
- The summary has a count of linked copies only if there are any. Any link in the store makes a copy linked if its name differs, even one that isn't a form's name.
- If a place in the lookup can't be examined, files are classed as if it were empty. Where that could matter, the reason begins with `unsure:`, and the file is listed even if it's reachable.
- Unless its form is lost, a misplaced copy's line names the copy that's found, but the two aren't compared.
- A file is opened only to compare it, so "reachable" says nothing about its own permissions. A folder that can be listed but not searched counts as one that can't be examined.
- A trial includes misplaced forms, and passes over unrecognized files without changing its exit code. Its statistics cover only the folders that would hold a form.

### Changes during a run
- A folder also counts as changed if its mode, owner or times are set, or if it or a listed folder above it is moved or removed. The store's top also does if a folder above it is replaced or moved, even if that's put back, or if the typed path comes to lead elsewhere while the store is being read. Setting the mode or owner of a folder above looks the same as a move, if that folder's parent gains or loses an entry too. A changed folder is named once, by its absolute path, even if it couldn't be read either.
- The second look of `refile --apply` follows the typed path from where the working folder was when the run began, and exits with 2 if nothing is there. Standard error names each form that it finds away from home. Unless a refile has earned a 3 already, it then checks the folders above the store, even if it took no second look. If the look is incomplete, or one of those folders was replaced or moved, the INCOMPLETE line follows the summary.

### Refiles
- A form is at home if the first scheme finds it, even if another form's name differs only in case.
- A plan reads only what it needs. The lookup stops at its first file. A lost form's copies are compared only if no earlier reason holds it, each with the first, until one differs. One that's been compared and is written before the plan ends makes the run incomplete. With `--prune`, a plan also reads the text of every link, and is incomplete if it can't.
- A copy has changed since the plan if it's another file, or its size, modification time or change time has moved, as after a chmod. A refile's own move of another of its hard links doesn't count.
- A form's lookup has changed if it stops at another scheme or another file, or finds a form that was lost. A copy that comes or goes further down the order doesn't count.
- A new folder is made as `.refile-NAME`, and renamed to NAME once it has its mode, ACLs and owner. A kill can leave that empty folder behind, and a rerun uses it. If it holds anything, the move fails. So it does if that folder can't be given its parent's mode and ACLs, but then the next move starts afresh.
- A folder that was made for a move stays, even if the move then fails, as when the next folder down can't be made.
- The moves are synced to the disk before any folder is removed, and before the summary. The removals are synced too. Standard error says why a sync failed, but a failed sync of the removals doesn't change the exit code.
- With `--apply`, the moves that were really made decide which folders are emptied. So a folder goes if the only move into it failed, and stays, with no line, if another program took away something that it held.
- An emptied folder that another program removes first gets no line and isn't counted, and the folders above it stay. One that's changed or replaced after this run last took something out of it is `kept`, if it's empty.
- An emptied folder is removed even if it's the working folder, or the store's path was typed through it.
