"""What the Python scripts share: whom to trust, and how to run the built program."""
import os
import subprocess
import tempfile
from pathlib import Path

ME, FRIEND, STRANGER, PASSERBY = os.getuid(), 60001, 60002, 60003
MY_GROUP, FRIENDS, STRANGERS = os.getgid(), 60011, 60012
IS_ROOT = ME == 0  # Nobody else can give a file away.
HELD_BACK = "Held back until the way to it is mended and audited again:"

# Whoever owns the folders that a script works below is trusted, so that only what it makes is judged.
# Its own group isn't, so that it can make a weak folder without being root.
OPEN_FOLDER = Path("/tmp").resolve()
ABOVE = [folder.stat() for top in (Path.cwd(), OPEN_FOLDER) for folder in [top, *top.parents]]
TRUSTED_USERS = {0, ME, FRIEND} | {folder.st_uid for folder in ABOVE}
TRUSTED_GROUPS = {FRIENDS} | ({folder.st_gid for folder in ABOVE} - {MY_GROUP})


def audit_command(*arguments):
    trust = [f"-u{user}" for user in TRUSTED_USERS] + [f"-g{group}" for group in TRUSTED_GROUPS]
    return [os.environ["PROGRAM"], *trust, *arguments]


def audit(*arguments, input="", timeout=None):
    """Runs the program on text or bytes. Its output is decoded strictly, and otherwise left as it is."""
    run = subprocess.run(
        audit_command(*arguments), input=os.fsencode(input), capture_output=True, timeout=timeout,
    )
    run.stdout = run.stdout.decode()
    return run


def open_scratch_folder():
    """No search of PATH ends below a private folder, such as the one that scripts start in."""
    folder = tempfile.TemporaryDirectory(dir=OPEN_FOLDER)
    os.chmod(folder.name, 0o755)
    return folder
