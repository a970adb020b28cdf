# Buckets from Three Eras

`buckets` surveys a store of scanned forms that are filed in folders by member number, and finds those that the desk's lookup can no longer reach. It also tries proposed schemes on the real numbers. It only reads. Before you remove a copy on its word, see [Removing copies](#removing-copies).

`stet build` writes the program to tmp/main. Copy it onto your PATH as `buckets`.

## Schemes and names
A scheme is a folder's path, with a field in braces wherever digits go.

| Scheme | Folder for member 0012345 |
|-|-|
| `{first:2}/{first:3-4}` | 00/12 |
| `new/{last:2}/{last:3-4}` | new/45/23 |
| `m{number}` | m0012345 |
| `.` | the top of the store |

A form's name begins with its member's number, as in 0012345-w4.pdf, and files with the same name are copies of one form. For names like M0012345.pdf, give either command `--prefix M`. With `--digits 7`, which can be repeated, numbers of other lengths aren't recognized. That catches names that have lost their zeros.

## Surveying a store
Give the schemes in the order that the desk's software tries them.
```console
$ mkdir -p store/45 store/00/12 store/77/10
$ echo signed | tee store/45/0012345-w4.pdf > store/00/12/0012345-w4.pdf
$ echo draft > store/0012345-w4.pdf
$ touch store/77/10/0077145-w4.pdf store/Thumbs.db
$ buckets survey store {last:2} {first:2}/{first:3-4} .
hidden	00/12/0012345-w4.pdf	harmless, same bytes as 45/0012345-w4.pdf
hidden	0012345-w4.pdf	differs from 45/0012345-w4.pdf
misplaced	77/10/0077145-w4.pdf	lost, the lookup finds no copy
unrecognized	Thumbs.db	no member number in its name
5 files
  1 reachable (1 by scheme 1, 0 by scheme 2, 0 by scheme 3)
  2 hidden (1 harmless, 1 different, 0 unchecked)
  1 misplaced (1 lost)
  1 unrecognized
```
A file's line has its class, its path and a reason, with tabs between them. `--all` lists the reachable files too.

- **reachable:** it's the first file that the lookup finds for its name.
- **hidden:** a scheme leads to it, but an earlier one finds another copy. It's *harmless* if the two have the same bytes, unless a link with another name leads to it. Then it's counted as *linked*, since it may be another form's only copy.
- **misplaced:** no scheme leads to it.
- **unrecognized:** its name has no member number, or it isn't a regular file.

If two forms' names differ only in the case of the letters A to Z, as 0042.PDF and 0042.pdf do, every copy of either is listed, even a reachable one. Its reason ends with `; another form's name differs only in case`. Unrecognized files and folders' names play no part in that.

## Removing copies
Remove a harmless copy only on the word of a complete survey, and mind these limits.
- **A folder that's mounted twice in the store isn't supported.** Its files can pass for harmless copies of themselves, and removing one would remove both.
- **Names are matched byte for byte,** and so are folders' names. A desk or a disk that ignores case may find another file first than the survey does, so settle any names that differ only in case beforehand.
- **A change during a run is noticed only if the disk's timestamps show it.** They may not show one within a tick of the disk's clock of the same folder's last change (a few milliseconds, or 2 s on FAT), or any on a disk that caches folders' times or doesn't keep them, as a network share may. If that could matter, survey a snapshot or an idle store.

## Trying proposed schemes
Each scheme is tried by itself, as if one copy of every form were filed by it.
```console
$ buckets trial store {last:2} {first:2}/{first:3-4}
2 forms of 2 members, among 5 files

scheme {last:2}
  2 forms in 1 folder
  forms per folder: fewest 2, median 2, mean 2.0, most 2
  most forms: 45 (2)
  most subfolders: . (1)

scheme {first:2}/{first:3-4}
  2 forms in 2 folders
  forms per folder: fewest 1, median 1, mean 1.0, most 1
  most forms: 00/12 (1), 00/77 (1)
  most subfolders: 00 (2), . (1)
```
`--top N` names the N fullest folders, in place of 3.

## Exit codes
| Code | Meaning |
|-|-|
| 0 | Nothing needs attention. |
| 1 | A survey found a misplaced form, a hidden copy that differs or is linked, a regular file that it doesn't recognize, or two forms whose names differ only in case. Or a proposed scheme has no folder for some form. |
| 2 | The command line is wrong, the store can't be opened, or the output was lost. |
| 3 | The report is incomplete: something couldn't be read, a link leads nowhere or leaves the store, or a folder gained, lost or renamed an entry during the run. Standard error says what. |
| 141 | A survey's reader stopped early, as `head` does. A trial exits with 2 for that. |

## What's proved, and what's tested
- **No file is changed.** The compiler checks that the program's only file operations are reads.
- **Each file that the scan lists gets exactly one class,** and the four totals add up. It's unrecognized just when it isn't a regular file or its name has no member number. That the scan lists every file, with its right kind, is only tested.
- **Any other file is reachable, hidden or misplaced just as defined above,** by what was seen at each scheme's place, in the order that the schemes were typed. Unless it's marked unsure, its class holds whatever the unreadable places contain. Finding what's at a place behind a link or an unreadable folder, and noticing a folder that can't be searched, are only tested.
- **No form has two reachable copies,** however the disk changes or fails during the survey.
- **Leading zeros are kept,** from a file's name to the paths that a survey tries and the folders that a trial counts. The number is every digit at its place in the name, and a scheme's fields copy exactly the digits that they name. A scheme with `{number}` never puts 42 and 042 in one folder. Parsing a scheme's text into its fields is only tested.
- **A hidden copy is called harmless only if it and the first copy were both opened, and all their bytes were equal.** It's said to differ only if they weren't, and neither verdict trusts the sizes that the disk reports. That supposes that neither changes while it's read, so both files' sizes, modification times and change times are checked around every comparison. A write that moves none of those would be missed: one through a memory mapping, one already under way, or one within a tick of the disk's clock of the last. Joining a file's path to the store's, to open it, is only tested. So is the rule that a linked copy isn't harmless.
- **A survey is incomplete if anything went unseen:** the scan recorded a failure, a link that it recorded couldn't be followed or at that moment led nowhere or to a file or folder outside the store, a class is unsure, or a hidden copy is unchecked. The first two hold for a trial too. That the scan records every link and all that it couldn't read, and that a run is incomplete only when something went unseen, are only tested.
- **A survey or trial is incomplete unless each folder that the scan stamped is found with the same stamp again.** The rest is only tested: that a stamp is the folder's size, modification time and change time, that every folder gets one before it's listed, and that they're checked after the last of the reading. A change that moves none of the three is missed.
- **A complete survey is clean just when every file is reachable, a harmless copy, a link or a special file, and no two forms that the scan lists have names that differ only in case.** The files that are picked out for their case are just the copies of such forms.
- **A trial counts each form that the scan lists once,** however many copies it has, in its own folder or as having none, for every scheme that was typed. The counts of members and subfolders, the statistics and whether a trial needs attention are only tested.

The proofs stop before anything is printed. The reports' lines, and the number that each outcome exits with, are only tested. The tests include a simple model on generated stores with links, pipes and schemes in any order, the removal of every harmless copy from such a store, folders locked in each way, a disk that fails at each call in turn, a copy or a link that's changed, or a form or a folder that's moved, before each call in turn, and scripts on a real disk.

Measured by hand with a warm cache, a survey of a million files, with 100,000 pairs of 2 KB copies, took about 3 s and 180 MB. With every form behind a link, it took about 10 s and 380 MB. One of 200,000 forms, each in its own folder, took 2.4 s and 60 MB.
