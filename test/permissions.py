#!/usr/bin/env python3
# Checks the modes and ACLs of the folders that the built program, $PROGRAM, makes. The simulated
# disk has no ACLs, nor Linux's rules for set-group-ID. It starts in an empty folder.
import itertools
import os
import shutil
import struct
import subprocess
import sys

ACCESS, DEFAULT = "system.posix_acl_access", "system.posix_acl_default"
DESK, OUR_GROUP, OTHER_GROUP = 7, os.getgid(), 8

# Without its capabilities, root has only the rights of any other user.
AS_ROOT = []
AS_USER = ["setpriv", "--bounding-set=-all", "--inh-caps=-all", "--clear-groups"]


def acl(owner, group, other, desk=None):
    """Returns an ACL as Linux stores it: a version, and then each entry's tag, rights and ID."""
    entries = [(0x01, owner, -1), (0x04, group, -1), (0x20, other, -1)]
    if desk is not None:
        entries += [(0x02, desk, DESK), (0x10, desk | group, -1)]
    return struct.pack("<I", 2) + b"".join(struct.pack("<HHi", *entry) for entry in sorted(entries))


DESK_MAY_WRITE = acl(7, 5, 0, desk=7)
DESK_MAY_READ = acl(7, 7, 5, desk=5)
NO_OTHERS = acl(7, 7, 0)


def make_folder(path, mode, group=OUR_GROUP, access=None, default=None):
    os.makedirs(path, exist_ok=True)
    os.chown(path, -1, group)
    for name, value in [(ACCESS, access), (DEFAULT, default)]:
        os.setxattr(path, name, value or b"")
    os.chmod(path, mode)


def make_store(*args, **kwargs):
    shutil.rmtree("store", ignore_errors=True)
    os.makedirs("store/old")
    open("store/old/0042.pdf", "w").close()
    make_folder("store", *args, **kwargs)


def describe(path):
    stat = os.stat(path)
    acls = {name: os.getxattr(path, name).hex() for name in os.listxattr(path) if "acl" in name}
    return oct(stat.st_mode), stat.st_gid, acls


def refile(user):
    command = [os.environ["PROGRAM"], "refile", "store", "new/{last:2}", "old", "--apply"]
    return subprocess.run(user + command, capture_output=True, text=True, timeout=60)


def check_moved(result, group=None):
    assert result.returncode == 0 and os.path.exists("store/new/42/0042.pdf"), result
    mode, stores_group, acls = describe("store")
    expected = mode, stores_group if group is None else group, acls
    for path in ["store/new", "store/new/42"]:
        assert describe(path) == expected, (path, describe(path), expected)


def check_failed(result):
    why = "new couldn't be given its parent's mode and ACLs"
    assert result.returncode == 3, result
    assert result.stdout.startswith(f"failed\told/0042.pdf\t{why}\n"), result
    assert os.listdir("store") == ["old"] and os.listdir("store/old") == ["0042.pdf"]


def is_mkdir_enough():
    """Whether a new folder matches the store, once it's rid of an ACL that the store lacks."""
    umask = os.umask(0)
    os.mkdir("store/trial", os.stat("store").st_mode)
    os.umask(umask)
    if ACCESS not in os.listxattr("store"):
        os.setxattr("store/trial", ACCESS, b"")
    is_enough = describe("store/trial") == describe("store")
    os.rmdir("store/trial")
    return is_enough


try:
    make_store(0o770, OTHER_GROUP, DESK_MAY_WRITE)
    subprocess.run(AS_USER + ["true"], check=True)
except (OSError, subprocess.CalledProcessError) as error:
    with open(os.environ["SKIP_FILE"], "w") as skip:
        skip.write(f"it needs root, setpriv and a disk with ACLs: {error}")
    sys.exit()

# The desk gets in only by the store's ACL.
make_store(0o770, access=DESK_MAY_WRITE)
check_moved(refile(AS_ROOT))

# The store's owner isn't in its group.
make_store(0o3770, OTHER_GROUP)
check_moved(refile(AS_USER))

# Whatever the parent has, the new folders have it too, or else the form stays where it is.
for user, mode, group, access, default in itertools.product(
    [AS_ROOT, AS_USER],
    [0o700, 0o775, 0o1777, 0o2770, 0o2775, 0o3770, 0o4750, 0o7770],
    [OUR_GROUP, OTHER_GROUP],
    [None, DESK_MAY_WRITE],
    [None, DESK_MAY_WRITE, DESK_MAY_READ, NO_OTHERS],
):
    make_store(mode, group, access, default)
    if user == AS_ROOT or group == OUR_GROUP or is_mkdir_enough():
        check_moved(refile(user))
    elif mode & 0o2000:
        # Linux drops set-group-ID if a user outside the group sets the mode or the access ACL.
        check_failed(refile(user))
    else:
        check_moved(refile(user), OUR_GROUP)  # This user may not give the folder the other group.

# A stopped refile's draft may have what its parent had then.
for user, parents, drafts in itertools.product(
    [AS_ROOT, AS_USER],
    itertools.product([None, DESK_MAY_WRITE], repeat=2),
    itertools.product([None, DESK_MAY_READ], repeat=2),
):
    make_store(0o2770, OUR_GROUP, *parents)
    make_folder("store/.refile-new", 0o1775, OUR_GROUP, *drafts)
    check_moved(refile(user))
