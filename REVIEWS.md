# Reviews

## 2027-01-08, at 69479b0
Three bugs, all in `refile --apply`. The first matters, and the other two need an unusual setup. No file was lost or overwritten in any try.

### Bugs
**1. In a store with an ACL, a refile can lock the desk out of its forms, or let others delete them, and exit with 0.**
- **Input:** `store` has the access ACL `user::rwx,user:desk:rwx,group::r-x,mask::rwx,other::---`, as `chmod 750` and `setfacl -m u:desk:rwx` leave it, and no default ACL. The desk is neither its owner nor in its group. The desk can read store/old/0042.pdf, and the group can't remove it. As root, run `refile store {last:2} old --apply`.
- **Right answer:** the desk still finds the form (rules 9 and 10), and the group still can't remove it. Failing that, the run says so. README.md says to refile as root, and gives no limit about ACLs.
- **What it did:** it printed `moved old/0042.pdf 42/0042.pdf`, with no warning, and exited with 0. The new folder 42 had mode 770 and no ACL. Opening the form with the ACL user's rights gave `Permission denied`, though root's survey called it reachable. In a second try, with just the group's rights, `rm store/42/0042.pdf` worked. The folder does get its parent's mode, as the ticket asks, but the ticket's purpose is that the desk can use it.
- **To repeat it with one user:** let uid 0 or gid 0 play the desk or the group, give the folders another owner, and run `cat` or `rm` under `setpriv --bounding-set=-all --inh-caps=-all`.

**2. With `--prune`, the second look misses a store that's replaced by way of a link.**
- **Input:** `store` is a link to `t`, which holds a/0041.pdf and b/0042.pdf. Run `refile store {last:2} --apply --prune`, and hold it after its first move, by giving it a full pipe for its output. Meanwhile run `cp -a t u; ln -sfn u store`.
- **Right answer:** not exit code 0, since the first scheme doesn't find store/b/0042.pdf (rule 10). Without `--prune`, or if `store` is a real folder that's replaced, it names that form and exits with 1.
- **What it did:** it exited with 0, with nothing on standard error. A survey of `store` then called the form lost.

**3. No move works if the store is named through a link that's inside it.**
- **Input:** store/old/0042.pdf, `ln -s . store/current`, and `refile store/current {last:2} old --apply`.
- **Right answer:** the move that the plan for that path lists, and exit code 0, as when the store is typed as `store`.
- **What it did:** it printed `failed old/0042.pdf access is denied`, even as root, and exited with 3. Standard error said `Limits: denied a write to …`, and told the user to change `may edit` in package.stet. Nothing was harmed.

### For the owner to decide
These follow the rules as they're written, but could hurt a user. Each was seen, unless it says otherwise.
- **Should a refile leave some folders alone?** Any file whose name begins with a digit is a form, wherever it is. A refile moved objects out of a .git folder, which corrupted the repository. It also brought a deleted form back from .Trash-1000, took inbox/0043.pdf.part and reports/2026-annual.pdf, and merged in another fund's store from a subfolder. `--prune` then removed those folders, the inbox too. The plan lists all of this, but nothing can leave a folder out, and `--digits` helps only with some names.
- **Should a move mind who can enter the two folders?** A refile as root moved a form into an existing folder that the desk couldn't enter, and exited with 0. It also moved one from below a folder of mode 700 into one of mode 755.
- **Should a name that exists only as a link need attention?** With old/0043.pdf as a link to ../42/0042.pdf, both refile and survey exit with 0, yet retiring the scheme `old` takes 0043.pdf from the desk.
- **Is a copy harmless if a link of the same name leads to it?** old/0042.pdf is called harmless though fav/0042.pdf leads to it. Removing it would break that link, which makes later runs incomplete.
- **Is it all right that pruning can break a link from outside the store?** It did, with exit code 0, as README.md warns.
- **Should a refile take over any empty `.refile-NAME` folder?** It does, even if a link leads there, which breaks the link (rule 9). The run did then exit with 3, and such a link is unlikely.
- **Must moves on a disk that's mounted inside the store be synced?** With 82 folders to sync, strace showed one `syncfs`, on the store's top. So moves within another disk there seem to go unsynced, before the summary and before pruning. I couldn't mount a disk to see it.

### What was tried
- 6,000 random stores with links, hard links, names that differ in case and empty folders, against a separate model in Python: the classes, removing the harmless copies, the plan, the moves, the pruning and its order. All agreed.
- Odd names for the store and its files, including invalid UTF-8 and newlines, options in other orders, a store typed through a folder that's pruned, and extreme fields in a trial.
- Folders removed, replaced or filled during a refile, two refiles at once, four kills and a rerun, a closed output, and a reader that stalled for 70 s.
- Refused moves and removals on a real disk, and ten kinds of failure injected into system calls.
- 215,000 forms, with an era behind a link (1 s to survey, 9 s to refile and prune), 50,000 links, and 30,000 hard links to one file. Folders nested 1,500 deep took 1 s. At 3,000 deep, a survey took 49 s and a refile over 100 s, but no real store is like that.

## 2027-01-08, a second review, at 2908998
Two more bugs, and both need an unusual setup. The code hasn't changed since the review above, so its bugs and questions stand.

### Bugs
**1. If a folder above the store is replaced during a survey, a copy that differs can be called harmless, with exit code 0.**
- **Input:** d/s holds 41/0041.pdf, 42/0042.pdf, old/0041.pdf and old/0042.pdf, all with the same text. Run `truncate -s 8G d/s/*/0041.pdf` to slow the survey, `cp -a d e`, and `echo other > d/s/old/0042.pdf`. From inside d/s, run `survey . {last:2} old`. Half a second later, run `mv d d.old; mv e d`, as a restore might.
- **Right answer:** `differs from 42/0042.pdf` (SPEC.md and rule 4), or else exit code 3, since NOTES.md counts each listed folder below a moved one as changed. It does exit with 3 if `s` itself is replaced.
- **What it did:** it printed `hidden old/0042.pdf harmless, same bytes as 42/0042.pdf`, with no warning, and exited with 0. In that same shell, `cmp old/0042.pdf 42/0042.pdf` said that they differ, so removing the copy would have lost its only version.
- **With the store typed as `d/s`,** and a lost form added at e/s/x/0043.pdf, it also exited with 0. Yet a survey of either tree by itself exits with 1.

**2. A refile by the store's owner can drop set-group-ID from new folders, which can lock the store's group out of the moved forms, with exit code 0.**
- **Input:** `store` has mode 3770 (set-group-ID and sticky), and holds old/0042.pdf. Its owner isn't in its group, as with `desk:scanners`. As that owner, run `refile store new/{last:2} old --apply`.
- **Right answer:** new and new/42 have mode 3770 and the store's group. README.md says that a new folder gets its parent's mode, and its group where that's allowed, if you refile as the desk's user. It's allowed here: the same user's `mkdir` keeps the bit and the group, and so does a refile of a store of mode 2770.
- **What it did:** it printed `moved old/0042.pdf new/42/0042.pdf`, with no warning, and exited with 0. Both folders had mode 1770, and new/42 had the user's own group. With just the store's group's rights, the form then gave `Permission denied`.
- **Without the sticky bit,** a store of mode 2775 with the default ACL `user::rwx,group::rwx,other::---` lost the bit and the group in the same way.
- **To repeat it with one user:** run `chown -R 0:8 store` before the `chmod`, and refile under `setpriv --bounding-set=-all --inh-caps=-all`.

### For the owner to decide
These follow the rules as they're written, but could hurt a user. Each was seen.
- **Should a refile warn of a later scheme that finds nothing?** With the signed form at old/0042.pdf and a draft at 0042.pdf, the typo in `refile store {last:2} olld . --apply` moved the draft home, and exited with 0. The desk then gets the draft. README.md warns about leaving a scheme out, but the program says nothing.
- **Should `--digits 7 8` be refused?** In `refile store --digits 7 8 {last:2} --apply`, the 8 is taken as the first scheme. It moved a form from its right folder into 8/, where the desk doesn't look, and exited with 0. The plan does show this.
- **Should a refile say how many files it didn't recognize?** If `--prefix M` is forgotten, it prints `0 forms` and exits with 0, which is the signal to go on with retiring a scheme. Only a survey shows what was left behind.
- **Should a refile exit with 0 if a moved form's old name comes back?** A newer version that was saved there during the run stayed hidden behind the older one, with no warning, though the second look came after it.
- **Should `--apply` warn on a disk like NFS, where a move is a link and then a removal?** A newer version that was saved between the two was deleted, as README.md says, and the run exited with 0. I imitated such a disk with strace.
- **Should an unreadable lost+found stop a refile?** It does, with exit code 3. So the desk's user can't refile a store that's at the top of its own ext4 disk, though README.md offers that user as a choice.
- **Is it all right that a write through a memory mapping goes unnoticed?** A copy that was changed in that way during its comparison was called harmless, with exit code 0, as README.md warns.

### What was tried
- 12,000 random stores whose links have odd text (`..` after a link, trailing slashes, and ways out of the store and back), against the kernel's own answers: the classes, removing the harmless copies, and rules 9 and 10 after a pruning refile. All agreed, as did 300 random trials' statistics with a separate model.
- Other disks and older kernels, imitated with strace: no rename that refuses to replace, no `openat2`, no syncing of folders, and no `chown`. Each refile finished or said that it had failed. On the first of those, nothing was lost when the old name couldn't be removed, or had already gone.
- Ctrl-C, SIGTERM and SIGHUP during the moves and the pruning, closed and non-blocking outputs, a file lease, and limits of 6 to 20 open files.
- Times in 1601 and in the year 3,000,000, the largest user ID, folders above the store that can't be listed, a scheme that isn't UTF-8, stores named like commands or options, and near misses of `--apply`. A store typed as /dev/fd/7 fails safely, with the same `access is denied` as in bug 3 above.
- 100,000 copies of one form, 100,000 names that differ only in case, 101 schemes, and 200,000 forms refiled out of one folder and back. None took over 12 s.
- Not tried, since I can't mount a disk here: real NFS, a disk that ignores case, and a folder that's mounted twice.
