# Buckets from Three Eras

A retirement fund's desk files scanned forms in folders that are chosen from each member's number, and its way of choosing has changed twice. `buckets` finds the forms that the desk's software can no longer reach, and moves forms into today's folders so that the old ways can be retired. Only `buckets refile --apply` changes anything.

`stet build` writes the program to tmp/main. Copy it onto your PATH as `buckets`.

## Forms, schemes and the lookup
The *store* is the folder that holds all of the scans. A *form* is a regular file there whose name begins with its member's number, as 0012345-w4.pdf does. Files with the same name are *copies* of one form.

A *scheme* says which folder a form belongs in. It's written as that folder's path, with a field in braces wherever digits go.

| Scheme | Folder for member 0012345 |
|-|-|
| `{first:2}/{first:3-4}` | 00/12 |
| `new/{last:2}/{last:3-4}` | new/45/23 |
| `m{number}` | m0012345 |
| `.` | the top of the store |

The *lookup* is how the desk's software finds a form. It tries the schemes in order, and takes the first file that it finds. A form's *home* is its place under the first scheme, and a form is *lost* if the lookup finds no copy of it.

## From a survey to retiring a scheme
The examples use this small store, and each follows on from the last.
```console
$ mkdir -p store/45 store/00/12 store/00/77 store/77/10
$ echo signed | tee store/45/0012345-w4.pdf > store/00/12/0012345-w4.pdf
$ echo draft > store/0012345-w4.pdf
$ touch store/00/77/0077146-w4.pdf store/77/10/0077145-w4.pdf store/Thumbs.db
```

### 1. Survey the store
Give all of the desk's schemes, in the order that its software tries them.
```console
$ buckets survey store {last:2} {first:2}/{first:3-4} .
hidden	00/12/0012345-w4.pdf	harmless, same bytes as 45/0012345-w4.pdf
hidden	0012345-w4.pdf	differs from 45/0012345-w4.pdf
misplaced	77/10/0077145-w4.pdf	lost, the lookup finds no copy
unrecognized	Thumbs.db	no member number in its name
6 files
  2 reachable (1 by scheme 1, 1 by scheme 2, 0 by scheme 3)
  2 hidden (1 harmless, 1 different, 0 unchecked)
  1 misplaced (1 lost)
  1 unrecognized
```
A file's line has its class, its path and a reason, with tabs between them.
- A **reachable** file is the first that the lookup finds for its name. `--all` lists these too.
- A **hidden** file is one that a scheme leads to, though an earlier scheme finds another copy. It's *harmless* if the two have the same bytes, unless a link with another name leads to it. Then it's counted as *linked*, since it may be another form's only copy.
- A **misplaced** file is one that no scheme leads to.
- An **unrecognized** file is one that isn't a form.

If a run couldn't see everything, it ends with a line that begins with `INCOMPLETE`.

**Remove a harmless copy only on the word of a complete survey,** and first read [what any run can miss](#what-any-run-can-miss). If a folder is mounted twice, or a copy changes unnoticed, you could lose a form.

### 2. Try any proposed schemes
If the first scheme has yet to be chosen, a trial shows how crowded each candidate's folders would get. You can give several, and each is tried by itself, as if one copy of every form were filed by it.
```console
$ buckets trial store {last:2}
3 forms of 3 members, among 6 files

scheme {last:2}
  3 forms in 2 folders
  forms per folder: fewest 1, median 1.5, mean 1.5, most 2
  most forms: 45 (2), 46 (1)
  most subfolders: . (2)
```
`--top N` names the N fullest folders, in place of 3.

### 3. Plan a refile
`refile` prints a plan for each form that the lookup doesn't find at home. Add `--prune` if the folders that the moves empty should go.
```console
$ buckets refile store {last:2} {first:2}/{first:3-4} . --prune
move	77/10/0077145-w4.pdf	45/0077145-w4.pdf
move	00/77/0077146-w4.pdf	46/0077146-w4.pdf
remove	00/77
remove	77/10
remove	77
3 forms
  1 at home
  2 to move (1 to recover)
  0 held
  3 folders to remove
```
The copy that moves is the one that the lookup finds, and the others stay. A lost form is *recovered* by moving one of its copies. A form that can't safely move is *held*, and its line says why.

**Check the plan against your command line, since a slip can end with exit code 0.** If you mistype a scheme or leave one out, the lookup misses its forms, and another copy may move home than the one that the desk gets today. Any file whose name has a member number can move, even from a folder such as an inbox.

### 4. Make the moves
Run the same command with `--apply`, as root or as the desk's user. It's safest while the desk is idle.
```console
$ buckets refile store {last:2} {first:2}/{first:3-4} . --prune --apply
moved	77/10/0077145-w4.pdf	45/0077145-w4.pdf
moved	00/77/0077146-w4.pdf	46/0077146-w4.pdf
removed	00/77
removed	77/10
removed	77
3 forms
  1 at home
  2 moved (1 recovered)
  0 held
  3 folders removed
```
If it's stopped, run it again. Settle any held forms and failed moves, and repeat until it exits with 0. The first scheme alone then finds every form.

### 5. Retire the old schemes
**Don't delete an old scheme's folders on a refile's word.** They may still hold copies that differ from the one at home, unrecognized files, and files that a link at home leads to. A name that exists only as a link isn't a form, so it isn't refiled, and changes no exit code.

Run the survey of step 1 again, and go through what it lists. Here the lost form is gone from the list, but someone has to decide what becomes of the hidden draft. Then take the old schemes out of the desk's software.

## Details

### Names
For names like M0012345.pdf, give any command `--prefix M`. With `--digits 7`, which can be repeated, numbers of other lengths aren't recognized, and a survey says how many digits they have. That catches names that have lost their zeros.

If two forms' names differ only in the case of the letters A to Z, as 0042.PDF and 0042.pdf do, a survey lists every copy of either, and ends its reason with `; another form's name differs only in case`. Unrecognized files and folders' names play no part in that.

### Moves
A moved file keeps its name, bytes, owner, mode and modification time. A new folder gets its parent's whole mode and both of its POSIX ACLs, if the disk has those, and its parent's owner and group where that's allowed.

A lost form is recovered from the first copy that a survey lists that's below no *dot folder*. That's a folder inside the store whose name begins with a dot, such as .Trash-1000 or .git.

A form is `held` for the first of these reasons that applies.

| Reason | Meaning |
|-|-|
| only in dot folders | It's lost, and every copy is below a dot folder. The first is named. |
| another form's name differs only in case | Settle which name is right first. |
| the number is too short | The first scheme has no folder for it. |
| its copies differ | It's lost, and its copies' bytes aren't all equal. Those in dot folders count. |
| a link leads here | A symbolic link in the store resolves to the chosen copy. |
| HOME is blocked | Something is there, or something on the way isn't a real folder. A link isn't one. |

Nothing moves if a trial would be incomplete, or the plan needs something that can't be read or that changes meanwhile. A move is listed as `failed` if its copy or its form's lookup has changed since the plan, its home has become blocked, it would cross disks, or the system refuses. It also fails if a new folder can't be given its parent's mode and ACLs, and that folder isn't left behind. The other moves go on.

Before `refile --apply` exits with 0, it takes a *second look* at whatever the store's path leads to by then, such as a restored backup. It exits with 1 instead if a form is away from home there, or with 3 if that look is incomplete.

### Pruning
With `--prune`, a refile removes each *emptied* folder after its last move, deepest first. That's one that held something before the run, and that this run's moves leave with nothing in it but other folders that it removes. So a folder that was empty already stays, with those above it, and so do one that a form moves into and the top of the store. A folder that still holds something gets no line.

An emptied folder that has to stay is listed as `kept`, with one of these reasons. It isn't counted, the folders above it stay and get no line, and the exit code doesn't change.

| Reason | Meaning |
|-|-|
| a link leads here | A symbolic link in the store leads to it, or through it as old/../42 does. Only this reason shows in a plan. |
| the moves couldn't be synced | A power cut could still put a form back in it. |
| it may have changed since it was emptied | Another program changed or replaced it, or the disk wouldn't say. |
| access is denied, or another of the system's | The system refused. |

### Exit codes
| Code | Meaning |
|-|-|
| 0 | The run is *clean*: nothing needs attention. For a refile, every form is at home. |
| 1 | A survey found a misplaced form, a hidden copy that differs or is linked, a regular file that it doesn't recognize, or two forms whose names differ only in case. Or a proposed scheme has no folder for some form. Or a refile leaves a form away from home. |
| 2 | The command line is wrong, the store can't be opened, or the output was lost. |
| 3 | The run is *incomplete*: something couldn't be read, a link leads nowhere or leaves the store, a folder gained, lost or renamed an entry during the run, the store was replaced while it was being read, or a folder above it was replaced. Standard error says what. Or a refile's move failed, or couldn't be synced to the disk. |
| 141 | A survey's reader stopped early, as `head` does. A trial or a refile exits with 2 for that. |

### Speed
With a million forms and a warm cache, a survey takes about 5 s and 200 MB. A refile that moves half of them takes about 30 s and 500 MB. Each new folder is synced, so 100,000 moves that each need one take about 30 s too, and longer on a slow disk.

## Limits

### What any run can miss
- **A change during a run is noticed only if the disk's sizes or timestamps show it.** They may miss one within a tick of the disk's clock of that file's or folder's last change (a few milliseconds, or 2 s on FAT), or any on a disk that caches folders' times or doesn't keep them, as a network share may. They may also miss a write that's made through a memory mapping or is already under way. Nor do they show that a folder above the store was moved away and back, if its own entries changed too. If that could matter, use a snapshot or an idle store.
- **The program looks with the rights of whoever runs it.** A form that's reachable or at home for root may be in a folder that the desk can't enter.
- **A folder that's mounted twice in the store isn't supported.** Its files can pass for harmless copies of themselves, and removing one would remove both.
- **Names are matched byte for byte,** and so are folders' names. A desk or a disk that ignores case may find another file first than the survey does, so settle any names that differ only in case beforehand.
- **A harmless copy may have a link of the same name that leads to it.** Removing the copy breaks that link, which makes later runs incomplete.

### Refiling
- **Mistakes in the naming options aren't reported.** `--digits 7 8` takes 8 as the first scheme. A refile says nothing of unrecognized files, so without the right `--prefix` it reports 0 forms.
- **Moves fail if the store is named through a link inside it,** or as /dev/fd/N, with `access is denied`. Give its real path.
- **Any unreadable folder stops a refile,** even lost+found. So it takes root to refile a store at the top of its own disk.
- **A move doesn't mind who can enter the folders that already exist.** It can put a form where the desk can't get at it, or take one from a private folder to an open one.
- **Only POSIX ACLs are copied or checked,** and not other kinds, such as NFSv4's. Under a set-group-ID folder that has ACLs, making a folder may take root or a member of its group.
- **Any empty folder called `.refile-NAME` may be renamed to NAME,** as one that a stopped refile left, even if a link leads to it.
- **Moves on a disk that's mounted inside the store may not be synced.** Run `sync` afterward.
- **Moving and pruning can break a link that's outside the store, or that's made after the plan.** A new link stops a move only if it changes that form's lookup.
- **A rerun doesn't prune the folders that an earlier run emptied,** or those above them, since it can't tell them from folders that are meant to be empty. That happens if the earlier run was stopped, lacked `--prune` or kept them, or if a power cut during it brought them back. Remove them by hand. A plan with `--prune` lists them, if you save it first.

### Refiling while the desk is at work
- **A refile takes no lock.** A folder that changes during the plan stops it, so a busy store may take several tries. Its second look can't speak for forms that are filed later, or for a later restore.
- **A lookup that overlaps a move can miss the form,** or get a copy from a later scheme, if it tries the home just before the move and the old place just after. A program that saves to a path that it found earlier will make a hidden copy there, which a refile doesn't report.
- **Each move is checked just before it's made, but not in the same step.** A change to the copy or the lookup in between is missed, as is one to a folder's mode or ACLs once the new folder has been made. A lost form's other copies aren't compared again after the plan.
- **Some disks have no rename that refuses to replace a file.** If such a disk has hard links, as NFS does, a move is a link and then a removal. There a kill can leave both names, and a file that's saved at the old one in between is lost. Only on a disk that has neither can a file that arrives at the home be overwritten.
- **`--prune` checks each folder just before it removes it, but not in the same step.** It never removes one that holds anything. But an empty folder that takes an emptied one's place can go instead, if it comes in between, or just as the last entry is taken out. A program that's about to save in an emptied folder may find it gone.

## What's proved, and what's tested
Each command begins with a *scan*, which lists the store's files, folders and links. The proofs go by what the program saw, so they hold only within the limits above, and they stop before anything is printed.

### Proved of surveys and trials
- **Each file gets exactly one class, just as step 1 defines them,** with the schemes in the order that they were typed, and the four totals add up. Unless its reason begins with `unsure:`, its class holds whatever the unreadable places contain.
- **No form has two reachable copies,** however the disk changes or fails during the survey.
- **Leading zeros are kept,** from a file's name to the paths that a survey tries and the folders that a trial counts. A scheme's fields copy exactly the digits that they name, and one with `{number}` never puts 42 and 042 in one folder.
- **A hidden copy is called harmless only if all its bytes equal the first copy's,** and is said to differ only if they don't. That supposes that neither changes while it's read, so their sizes and times are checked around every comparison.
- **A run is incomplete** if the scan recorded a failure, a link couldn't be followed, led nowhere or led to a file or folder outside the store, a folder looks different when it's checked again, or the store isn't found in its place. A survey also is if a class is unsure or a hidden copy couldn't be compared.
- **A complete survey is clean** just when every file is reachable, a harmless copy, a link, a pipe, a socket or a device, and no two forms' names differ only in case. It picks out just the copies of such forms.
- **A trial counts each form once for each scheme,** in its own folder or as having none.

### Proved of refiles
- **Only `refile --apply` changes any file.** It can only make folders, remove empty ones, set modes, owners, times and extended attributes (for ACLs), rename without replacing, and sync. The runtime also refuses any change outside the store.
- **Only the plan's moves are tried,** and none unless the scan and the plan recorded no failure, and each folder looked the same afterward.
- **A planned move takes the copy that the lookup finds, if there is one, to its home.** No link in the store leads to that copy, and no file or link is at its home or on the way. A lost form moves only if each copy that was found compared equal to the first, and never from a dot folder.
- **A new folder's mode and ACLs are checked each time that one is made.** It gets its name only after they've been read back and found to be the ones wanted.
- **A refile is clean only if each form was at home, or was renamed to it.** With `--apply`, the second look also has to see everything, and every form at home, and no folder above the store may be seen to have moved.
- **A folder is pruned only with `--prune`,** and only if this run has moved home every file below it, and neither it nor any subfolder was empty to begin with.

### Only tested
- **In every command,** it's only tested that the scan lists everything with its right kind and records all that it couldn't read, and that no run is called incomplete without cause. So are parsing schemes, finding what's behind a link or in an unreadable folder, noticing a changed folder or a replaced store, the printed lines, and the number that each outcome exits with.
- **In surveys and trials,** it's only tested that copies are opened from the folder that was scanned, and that a linked copy isn't harmless. So are a trial's counts of members and subfolders, its statistics, and whether it needs attention.
- **In refiles,** it isn't proved as a whole that nothing is lost, every link is kept, and the lookup still finds the same bytes. The choice among a lost form's copies is only tested, as are holding a form for its case or for a folder at its home, the reason given for a hold, and the checks before each move. So is that a move does nothing but rename its copy and make folders, that those get their parents' owners, modes and ACLs, and that the second look is of the right folder.
- **In pruning,** it's only tested that every emptied folder goes, and in what order, that the top and the folders that links need stay, that another program's changes are noticed, and that `--prune` changes nothing else.

The tests compare the program with a simple model, on generated stores with links, pipes and schemes in any order. They remove every harmless copy from such stores, and lock folders in each way. Before each of a survey's calls to the system in turn, they fail the disk, change a copy or a link, move a form or a folder, or replace the store or a folder above it. Before each of a refile's calls, they try a kill, a power cut, a failing disk, a second refile and a file that arrives at the home.

Moves across disks are tried only on a simulated disk. Scripts try the program on a real one. The script for ACLs and set-group-ID runs it as root with and without its capabilities, and needs Python, root and setpriv.
