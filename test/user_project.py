"""Builds programs as a user would, in a project of their own that has added this package."""

import subprocess
import sys
import tempfile
from contextlib import contextmanager
from pathlib import Path

PACKAGE = Path(__file__).resolve().parent.parent


def expect(actual, expected, what):
    if actual != expected:
        sys.exit(f"{what}: expected {expected!r}, but got {actual!r}")


class Project:
    def __init__(self, folder):
        self.folder = folder

    def write(self, name, text):
        path = self.folder / name
        path.parent.mkdir(exist_ok=True)
        path.write_text(text)

    def start(self, *command):
        return subprocess.run(command, cwd=self.folder, capture_output=True, text=True)

    def output_of(self, *command):
        """Returns the lines that a command prints. It has to succeed."""
        ended = self.start(*command)
        if ended.returncode != 0:
            sys.exit(f"`{' '.join(command)}` failed:\n{ended.stdout}{ended.stderr}")
        return ended.stdout.splitlines()

    def build(self, source, *flags):
        """Makes this the main program, and builds it as tmp/main."""
        self.write("src/main.stet", source)
        self.output_of("stet", "build", "src/main.stet", "-o", "tmp/main", *flags)


@contextmanager
def new_project(package_name="you/multiindex"):
    with tempfile.TemporaryDirectory() as folder:
        project = Project(Path(folder))
        project.write("package.stet", (PACKAGE / "package.stet").read_text())
        project.output_of("stet", "add", str(PACKAGE), package_name)
        yield project
