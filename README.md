# Buckets from Three Eras

`buckets` surveys a store of scanned forms that are filed in folders by member number, and finds those that the desk's lookup can no longer reach. It also tries proposed schemes on the real numbers, and refiles the forms under the first scheme. Only `refile --apply` changes the store. Before you remove a copy on its word, see [Removing copies](#removing-copies).

`stet build` writes the program to tmp/main. Copy it onto your PATH as `buckets`.

## Schemes and names
A scheme is a folder's path, with a field in braces wherever digits go.

| Scheme | Folder for member 0012345 |
|-|-|
| `{first:2}/{first:3-4}` | 00/12 |
| `new/{last:2}/{last:3-4}` | new/45/23 |
| `m{number}` | m0012345 |
| `.` | the top of the store |

A form's name begins with its member's number, as in 0012345-w4.pdf, and files with the same name are copies of one form. For names like M0012345.pdf, give any command `--prefix M`. With `--digits 7`, which can be repeated, numbers of other lengths aren't recognized, and a survey says how many digits they have. That catches names that have lost their zeros.

## Surveying a store
Give the schemes in the order that the desk's software tries them.
```console
$ mkdir -p store/45 store/00/12 store/77/10
$ echo signed | tee store/45/0012345-w4.pdf > store/00/12/0012345-w4.pdf
$ echo draft > store/0012345-w4.pdf
$ touch store/77/10/0077145-w4.pdf store/Thumbs.db
$ buckets survey store {last:2} {first:2}/{first:3-4} .
hidden	00/12/0012345-w4.pdf	harmless, same bytes as 45/0012345-w4.pdf
hidden	0012345-w4.pdf	differs from 45/0012345-w4.pdf
misplaced	77/10/0077145-w4.pdf	lost, the lookup finds no copy
unrecognized	Thumbs.db	no member number in its name
5 files
  1 reachable (1 by scheme 1, 0 by scheme 2, 0 by scheme 3)
  2 hidden (1 harmless, 1 different, 0 unchecked)
  1 misplaced (1 lost)
  1 unrecognized
```
A file's line has its class, its path and a reason, with tabs between them. `--all` lists the reachable files too.

- **reachable:** it's the first file that the lookup finds for its name.
- **hidden:** a scheme leads to it, but an earlier one finds another copy. It's *harmless* if the two have the same bytes, unless a link with another name leads to it. Then it's counted as *linked*, since it may be another form's only copy.
- **misplaced:** no scheme leads to it.
- **unrecognized:** its name has no member number of a length that's allowed, or it isn't a regular file.

If two forms' names differ only in the case of the letters A to Z, as 0042.PDF and 0042.pdf do, every copy of either is listed, even a reachable one. Its reason ends with `; another form's name differs only in case`. Unrecognized files and folders' names play no part in that.

## Removing copies
Remove a harmless copy only on the word of a complete survey, and mind these limits.
- **A folder that's mounted twice in the store isn't supported.** Its files can pass for harmless copies of themselves, and removing one would remove both.
- **Names are matched byte for byte,** and so are folders' names. A desk or a disk that ignores case may find another file first than the survey does, so settle any names that differ only in case beforehand.
- **A harmless copy may have a link of the same name that leads to it.** Removing the copy breaks that link, which makes later runs incomplete.
- **A change during a run is noticed only if the disk's timestamps show it.** They may not show one within a tick of the disk's clock of the same folder's last change (a few milliseconds, or 2 s on FAT), or any on a disk that caches folders' times or doesn't keep them, as a network share may. Nor do they show that a folder above the store was moved away and back, if its own entries changed too. If that could matter, survey a snapshot or an idle store.

## Trying proposed schemes
Each scheme is tried by itself, as if one copy of every form were filed by it.
```console
$ buckets trial store {last:2} {first:2}/{first:3-4}
2 forms of 2 members, among 5 files

scheme {last:2}
  2 forms in 1 folder
  forms per folder: fewest 2, median 2, mean 2.0, most 2
  most forms: 45 (2)
  most subfolders: . (1)

scheme {first:2}/{first:3-4}
  2 forms in 2 folders
  forms per folder: fewest 1, median 1, mean 1.0, most 1
  most forms: 00/12 (1), 00/77 (1)
  most subfolders: 00 (2), . (1)
```
`--top N` names the N fullest folders, in place of 3.

## Refiling
A form's *home* is its place under the first scheme. `refile` prints a plan for each form that the lookup doesn't find there, and `--apply` makes the moves.
```console
$ buckets refile store {last:2} {first:2}/{first:3-4} .
move	77/10/0077145-w4.pdf	45/0077145-w4.pdf
2 forms
  1 at home
  1 to move (1 to recover)
  0 held
$ buckets refile store {last:2} {first:2}/{first:3-4} . --apply
moved	77/10/0077145-w4.pdf	45/0077145-w4.pdf
2 forms
  1 at home
  1 moved (1 recovered)
  0 held
```
One copy moves: the one that the lookup finds, or for a lost form the first that a survey lists that's below no *dot folder*. That's a folder inside the store whose name begins with a dot, such as .Trash-1000 or .git. **Other folders, such as an inbox, aren't spared:** any file in them whose name has a member number is a form, so read the plan. Other copies stay, as do emptied folders unless you give `--prune`. A moved file keeps its name, bytes, owner, mode and modification time.

A new folder gets its parent's whole mode and both of its POSIX ACLs, if the disk has those. Otherwise the move fails, and that folder isn't left behind. It also gets its parent's owner and group where that's allowed, so refile as root or as the desk's user. Under a set-group-ID folder that has ACLs, it may take root or a member of the folder's group. Other kinds of ACL, such as NFSv4's, aren't copied or checked.

A form is `held` instead, for the first of these reasons that applies.

| Reason | Meaning |
|-|-|
| only in dot folders | It's lost, and every copy is below a dot folder. The first is named. |
| another form's name differs only in case | Settle which name is right first. |
| the number is too short | The first scheme has no folder for it. |
| its copies differ | It's lost, and its copies' bytes aren't all equal. Those in dot folders count. |
| a link leads here | A symbolic link in the store resolves to the chosen copy. |
| HOME is blocked | Something is there, or something on the way isn't a real folder. A link isn't one. |

Nothing moves if a trial would be incomplete, or the plan needs something that can't be read or that changes meanwhile. A move is listed as `failed` if its copy or its form's lookup has changed since the plan, its home has become blocked, it would cross disks, a new folder can't be given its parent's mode and ACLs, or the system refuses. The others go on. If a refile is stopped, run it again to finish the job.

### Before you refile
- **Check the command line against the plan,** since a slip can end with exit code 0. A mistyped scheme finds nothing, so another copy may move home than the one that the desk gets. `--digits 7 8` takes 8 as the first scheme. A refile says nothing of unrecognized files, so without the right `--prefix` it reports 0 forms.
- **Moves fail if the store is named through a link inside it,** or as /dev/fd/N, with `access is denied`. Give its real path.
- **A move doesn't mind who can enter the folders that already exist.** It can put a form where the desk can't get at it, or take one from a private folder to an open one.
- **Any unreadable folder stops a refile,** even lost+found. So it takes root to refile a store at the top of its own disk.
- **Any empty folder called `.refile-NAME` may be renamed to NAME,** as one that a stopped refile left, even if a link leads to it.
- **Moves on a disk that's mounted inside the store may not be synced.** Run `sync` afterward.

### Clearing away emptied folders
With `--prune`, a refile removes each *emptied* folder after its last move. That's one that held something before the run, and that this run's moves leave with nothing in it but other folders that it removes. So a folder that was empty already stays, with those above it, and so do one that a form moves into and the top of the store.
```console
$ mkdir -p store/00/77 store/inbox
$ touch store/00/77/0077146-w4.pdf
$ buckets refile store {last:2} {first:2}/{first:3-4} . --prune
move	00/77/0077146-w4.pdf	46/0077146-w4.pdf
remove	00/77
3 forms
  2 at home
  1 to move (0 to recover)
  0 held
  1 folder to remove
$ buckets refile store {last:2} {first:2}/{first:3-4} . --prune --apply
moved	00/77/0077146-w4.pdf	46/0077146-w4.pdf
removed	00/77
3 forms
  2 at home
  1 moved (0 recovered)
  0 held
  1 folder removed
```
Folders are listed deepest first. One that still holds something, as after a failed move, gets no line. An emptied folder that has to stay is listed as `kept`, with one of these reasons. It isn't counted, the folders above it stay and get no line, and the exit code doesn't change.

| Reason | Meaning |
|-|-|
| a link leads here | A symbolic link in the store leads to it, or through it as old/../42 does. Only this reason shows in a plan. |
| the moves couldn't be synced | A power cut could still put a form back in it. |
| it may have changed since it was emptied | Another program changed or replaced it, or the disk wouldn't say. |
| access is denied, or another of the system's | The system refused. |

**A rerun doesn't remove the folders that a stopped refile had already emptied,** or those above them, since it can't tell them from folders that are meant to be empty. The same goes for those that were kept, or emptied without `--prune`, and for any that a power cut during the run brings back. Remove them by hand. The plan lists them, if you save it first.

### Retiring an old scheme
1. Run `refile` with all of the desk's schemes, in its order, and read the plan. If you leave one out, its forms count as lost, and the copy that moves home may not be the one that the desk gets today.
2. Run it with `--apply`, and with `--prune` each time if the emptied folders should go. Settle the held forms and the failed moves, and repeat until it exits with 0. The first scheme alone then finds every form.
3. Run `survey` with all of the schemes, and go through what it lists.
4. Take the old scheme out of the desk's software.

**Don't delete the old scheme's folders on a refile's word.** They may still hold copies that differ from the one at home, unrecognized files, and files that a link at home leads to. A name that exists only as a link isn't a form, so it isn't refiled, and changes no exit code. See [Removing copies](#removing-copies).

### Refiling while the desk is at work
A refile takes no lock, so an idle store is safest. Otherwise, mind these limits, and those under [Removing copies](#removing-copies).
- **A lookup that overlaps a move can miss the form,** or get a copy from a later scheme, if it tries the home just before the move and the old place just after. A program that saves to a path that it found earlier will make a hidden copy there, which a refile doesn't report.
- **Each move is checked just before it's made, but not in the same step.** A change to the copy or the lookup in between is missed, as is one to a folder's mode or ACLs once the new folder has been made. A file that arrives at the home is still never overwritten, except on a disk that has neither hard links nor a rename that refuses to replace. On one that has only the first, such as NFS, a move is a link and then a removal. There a kill can leave both names, and a file that's saved at the old one in between is lost.
- **A link that's made after the plan can be broken by a move,** unless it changes that form's lookup. So can any link outside the store. A lost form's other copies aren't compared again after the plan.
- **`--prune` checks each folder just before it removes it, but not in the same step.** It never removes one that holds anything. But an empty folder that takes an emptied one's place can go instead, if it comes in between, or just as the last entry is taken out. A program that's about to save in an emptied folder may find it gone, and a link to one is broken if it's made after the plan or is outside the store.
- **A folder that changes during the plan stops the refile,** so a busy store may take several tries. Before it exits with 0, it looks over the store again, and exits with 1 if a form is away from home by then, or with 3 if that look is incomplete. That look is of whatever the store's path leads to by then, such as a restored backup. It can't speak for forms that are filed later, or a later restore.

## Exit codes
| Code | Meaning |
|-|-|
| 0 | Nothing needs attention. For a refile, every form is at home. |
| 1 | A survey found a misplaced form, a hidden copy that differs or is linked, a regular file that it doesn't recognize, or two forms whose names differ only in case. Or a proposed scheme has no folder for some form. Or a refile leaves a form away from home. |
| 2 | The command line is wrong, the store can't be opened, or the output was lost. |
| 3 | The report is incomplete: something couldn't be read, a link leads nowhere or leaves the store, a folder gained, lost or renamed an entry during the run, the store was replaced while it was being read, or a folder above it was replaced. Standard error says what. Or a refile's move failed, or couldn't be synced to the disk. |
| 141 | A survey's reader stopped early, as `head` does. A trial or a refile exits with 2 for that. |

## What's proved, and what's tested
Each command begins with a *scan*, which lists the store's files, folders and links. A run is *clean* if it earns exit code 0, and *incomplete* if it earns 3. The proofs share three gaps.
- **They go by what the program saw.** It's only tested that the scan lists everything, with its right kind, and records all that it couldn't read. So is finding what's behind a link or in an unreadable folder.
- **They know nothing of the desk's permissions.** The program looks with the rights of whoever runs it, so a form that's reachable or at home for root may be in a folder that the desk can't enter.
- **They stop before anything is printed.** The lines of reports and plans, and the number that each outcome exits with, are only tested.

### Proved of surveys and trials
- **Each file gets exactly one class,** and the four totals add up. It's unrecognized just when it isn't a regular file or its name has no member number.
- **Any other file is reachable, hidden or misplaced just as defined above,** with the schemes in the order that they were typed. Unless its reason begins with `unsure:`, its class holds whatever the unreadable places contain.
- **No form has two reachable copies,** however the disk changes or fails during the survey.
- **Leading zeros are kept,** from a file's name to the paths that a survey tries and the folders that a trial counts. A scheme's fields copy exactly the digits that they name, and one with `{number}` never puts 42 and 042 in one folder. Parsing a scheme's text into its fields is only tested.
- **A hidden copy is called harmless only if all its bytes equal the first copy's,** and is said to differ only if they don't. That supposes that neither changes while it's read, so their sizes, modification times and change times are checked around every comparison. A write that moves none of those would be missed: one through a memory mapping, one already under way, or one within a tick of the disk's clock of the last. That each is opened from the folder that the scan walked is only tested. So is the rule that a linked copy isn't harmless.
- **A survey or trial is incomplete if anything went unseen:** the scan recorded a failure, or a link couldn't be followed, led nowhere, or led to a file or folder outside the store. A survey also is if a class is unsure or a hidden copy couldn't be compared. That no run is called incomplete without cause is only tested.
- **A survey or trial is incomplete unless each folder looks the same when it's checked again, and the store is found in its place.** How a replaced store is noticed is only tested. So is that the check compares the folder's size, modification time and change time, from before it's listed to after the last of the reading. A change that moves none of the three is missed.
- **A complete survey is clean just when every file is reachable, a harmless copy, a link, a pipe, a socket or a device, and no two forms' names differ only in case.** The files that are picked out for their case are just the copies of such forms.
- **A trial counts each form once for each scheme,** however many copies it has, in its own folder or as having none. The counts of members and subfolders, the statistics and whether a trial needs attention are only tested.

### Proved of refiles
- **Only `refile --apply` changes any file.** It can only make folders, remove empty ones, set modes, owners, times and extended attributes (for ACLs), rename without replacing, and sync. The runtime also refuses any change outside the store.
- **Nothing moves unless the scan saw everything,** choosing the moves recorded no failure, and each folder looked the same after the plan.
- **Only the plan's moves are tried.** That a move does nothing but rename its copy and make the folders for its home is only tested.
- **A planned move takes the copy that the lookup finds, if there is one, to its home.** No link in the store leads to that copy, and no file or link is at its home or on the way. A lost form moves only if each copy that was found compared equal to the first, and never from a dot folder. Which of its other copies is chosen is only tested. So are holding a form for its case or for a folder at its home, and that the reason given for a hold is right.
- **A new folder's mode and ACLs are checked each time that one is made.** It gets its name only after they've been read back and found to be the ones wanted. That those are its parent's, and reading and setting them, are only tested.
- **A refile is clean only if each form was at home, or was renamed to it.** With `--apply`, a second look also has to see everything, and every form at home, and no folder above the store may be seen to have moved. That it looks at the right folder, and would see such a move, is only tested.
- **A folder is pruned only with `--prune`, and only if this run has emptied it.** That is, this run has moved home every file below it, and neither it nor any subfolder was empty to begin with. The rest is only tested: that every emptied folder goes, and in what order, that the top and the folders that links need stay, noticing another program's changes, and that `--prune` changes nothing else.

### Only tested
That a refile loses nothing, keeps every link, and leaves the lookup with the same bytes isn't proved as a whole. Nor are the checks before each move, or new folders' owners. The tests put a kill, a power cut, a failing disk, a second refile or a file that arrives at the home before each of a refile's calls to the system in turn. Moves across disks are tried only on a simulated disk. ACLs and set-group-ID are tried on a real one, as root with and without its capabilities, by a script that needs Python, root and setpriv.

The tests also compare the program with a simple model, on generated stores with links, pipes and schemes in any order, and remove every harmless copy from such stores. They lock folders in each way. Before each of a survey's calls in turn, they fail the disk, change a copy or a link, move a form or a folder, or replace the store or a folder above it. Scripts try the program on a real disk.

## Speed
Measured by hand with a warm cache, a survey of a million files, with 100,000 pairs of 2 KB copies, took about 3 s and 180 MB. With a million forms behind linked folders, it took about 3 s and 310 MB, and with 300,000 that each had a link of their own, 7 s and 175 MB. One of 200,000 forms, each in its own folder, took 2.4 s and 60 MB. Refiling a million forms took 4 s to plan, and 22 s and 510 MB with its 515,000 moves. Each new folder is synced, so 100,000 moves that each needed one took 31 s, and would take longer on a slower disk. With `--prune`, a million moves that emptied 10,100 folders took 47 s and 630 MB, and 200,000 that each emptied one took 21 s, against 14 s without it.
