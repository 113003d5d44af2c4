"""What the Python scripts share. They run the built program, $PROGRAM, in an empty folder."""
import os
import resource
import subprocess
from collections import namedtuple

PROGRAM = os.environ["PROGRAM"]

Result = namedtuple("Result", "code stdout stderr")


def run(*arguments, **options):
    done = subprocess.run([PROGRAM, *arguments], input=b"", capture_output=True, **options)
    return Result(done.returncode, done.stdout, done.stderr)


def output_of(*arguments):
    """Runs a command that has to exit with 0."""
    result = run(*arguments)
    assert result.code == 0, result
    return result.stdout


def erase_halfway(store, keys):
    """Runs an erasure that can't write to the second half of the page file, and so stops."""
    limit = os.path.getsize(f"{store}/notes.pages") // 2

    def forbid_writes_to_second_half():
        resource.setrlimit(resource.RLIMIT_FSIZE, (limit, limit))

    result = run("erase", store, *keys, preexec_fn=forbid_writes_to_second_half)
    assert (result.code, result.stdout) == (4, b""), result
