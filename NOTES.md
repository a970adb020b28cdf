# Notes

## Open questions
None.

## Rules that must always hold
1. Every file is classed as exactly one of reachable, hidden, misplaced or unrecognized.
2. A form is called reachable only if it's the first file that the lookup finds, so no form has two reachable copies.
3. Leading zeros in member numbers are always kept.
4. A hidden copy is called harmless only when its bytes equal those of the copy that's found first. Removing the harmless copies that a complete survey lists leaves the desk with the same bytes for every form.
5. Only `refile --apply` ever changes the store, apart from the access times that any reading updates.
6. A run that couldn't see everything says so, and never passes for a complete one. That includes one that may have missed a form because of a move that the disk shows, or a link that leads nowhere.
7. A proposed scheme's report accounts for every form once.
8. A survey is never clean while two forms' names differ only in case.
9. However a refile ends, even if it's killed, no file has been overwritten or lost, every link leads where it did, and the lookup finds the same bytes for every name that it found before.
10. After a refile that exits with 0, the first scheme alone finds every form.
11. The only folders that `--prune` removes are those that this run has emptied, and never the top of the store.
12. Without `--prune`, a refile leaves every folder that it empties, and says nothing about them.
13. A form never moves into a new folder whose mode or ACLs differ from its parent's.
14. A store that's replaced while it's being read or refiled never gets a false exit code 0.
15. A refile never takes a lost form out of a dot folder.

## Other rules
- A scheme can use fixed text and runs of digits from either end of the number, but no arithmetic.
- If a number is too short for a scheme, the lookup goes on to the next one, and doesn't pad it.
- The lookup follows symbolic links, and passes over anything that doesn't lead to a regular file. A file of the same name that it reaches through a link counts as being in the link's place.
- A link isn't a form, whatever its name. It's always classed as unrecognized, and a trial doesn't count a form that exists only as a link.
- A link to something else in the store doesn't change the exit code, unless it makes a copy linked. Nor does a pipe, a socket or a device, or a link to one.
- A link that leads nowhere, or loops, is one place that couldn't be examined, even if no scheme leads through it. The lookup passes over it, so no other file's line is marked unsure.
- A link that can't be followed makes a run incomplete, even if no scheme leads through it. That includes one whose absolute path is longer than Linux's limit of 4,095 bytes.
- What a link leads to outside the store isn't classed or counted, but it can hide a copy inside, and is compared with it. It's shown by its absolute path.
- Each name of a hard-linked file counts as a copy. The walk enters mounted disks, but a folder that's mounted twice isn't supported.
- A hidden copy that couldn't be compared is "unchecked", and never harmless. That includes one where either file changed while it was read, even in its mode or owner, or where a link has since appeared in either path.
- The summary has a count of linked copies only if there are any. Any link in the store makes a copy linked if its name differs, even one that isn't a form's name.
- If a place in the lookup can't be examined, files are classed as if it were empty. Where that could matter, the reason begins with `unsure:`, and the file is listed even if it's reachable.
- A misplaced form is "lost" if the lookup finds no copy of it. Otherwise its line names the copy that's found, but the two aren't compared.
- A file is opened only to compare it, so "reachable" says nothing about its own permissions. A folder that can be listed but not searched counts as one that can't be examined.
- A folder also counts as changed during the run if its mode, owner or times are set, since that looks the same as a move whose time was put back. So does one that's moved or removed after it was listed, and each listed folder below it. They're named by their absolute paths.
- The store's top counts as changed if a folder above it is replaced or moved, even if that's put back, or if the path that was typed comes to lead elsewhere while the store is being read. Setting the mode or owner of a folder above looks the same as a move, if that folder's parent gains or loses an entry too.
- If a folder above the store is replaced or moved during a refile's moves, the INCOMPLETE line follows the summary, and it exits with 3. A refile that has earned a 3 already doesn't check for that.
- A folder that changed is named just for that, even if it couldn't be read either.
- Each place is looked up once, so all of a form's copies are classed by the same answer, even if a link changes or fails for a moment.
- Files are listed folder by folder, in byte order of their names. In a listed path, each byte of a backslash, a control character or invalid UTF-8 is printed as `\xhh`.
- A trial includes misplaced forms, and passes over unrecognized files without changing its exit code. Its statistics cover only the folders that would hold a form.
- A form is at home if the first scheme finds it through a link, or finds it though another form's name differs only in case.
- A refile's plan reads only what it needs. The lookup stops at its first file. A lost form's copies are compared only if no earlier reason holds it, each with the first, until one differs. One that's been compared and is written before the plan ends makes the run incomplete.
- A copy has changed since the plan if it's another file, or its size, modification time or change time has moved, as after a chmod. A refile's own move of another of its hard links doesn't count.
- A form's lookup has changed if it stops at another scheme or another file, or finds a form that was lost. A copy that comes or goes further down the order doesn't count.
- A new folder is made as `.refile-NAME`, and renamed to NAME once it has its mode, ACLs and owner. A kill can leave that empty folder behind, and a rerun uses it. If it holds anything, the move fails. So it does if that folder can't be given its parent's mode and ACLs, but then the next move starts afresh.
- A folder that was made for a move stays, even if the move then fails, as when the next folder down can't be made.
- A refile syncs its moves to the disk before its summary. If that fails, standard error says why, and it exits with 3.
- Before `refile --apply` exits with 0, it looks over the store again. If a form is away from home by then, standard error names it, and it exits with 1. If that look is incomplete, the INCOMPLETE line follows the summary, and it exits with 3.
- That look is of whatever the typed path leads to by then, starting from where the working folder was when the run began. If nothing is there, the refile exits with 2.
- With `--apply`, the moves that were really made decide which folders are emptied. So a folder goes if the only move into it failed, and stays, with no line, if another program took away something that it held.
- An emptied folder that another program removes first gets no line and isn't counted, and the folders above it stay. One that's changed or replaced after this run last took something out of it is `kept`, if it's empty.
- Folders are removed only after the moves have been synced. If that sync fails, they're `kept`. The removals are synced too. If that fails, standard error says why, but the exit code stays the same.
- With `--prune`, a plan also reads the text of every link, and is incomplete if it can't.
- An emptied folder is removed even if it's the working folder, or the store's path was typed through it.
- Rules 9, 10, 11, 13 and 14 can't cover all that another program does during a refile. README.md gives those limits, under "Refiling while the desk is at work".
