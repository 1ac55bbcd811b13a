#!/usr/bin/env python3
"""Proves each sample of proofs in a user's project, which has none of this one's saved proofs.

The ordinary search has to be enough, with no cache. A proof that only a thorough one finds may be
lost in a project that's a little different.

Users keep the samples as they copied them, so earlier ones have to prove too. Those are read from
this repository's history.
"""

import re
import subprocess
import sys
from pathlib import Path

sys.path.insert(0, str(Path(__file__).resolve().parent.parent / "test"))

from user_project import PACKAGE, new_project

# The last commit before the package's terms and samples were reorganized.
EARLIER = "d9463be"


def samples():
    """Yields each sample's name and its source."""
    for path in sorted(PACKAGE.glob("proved*.stet")):
        yield path.name, path.read_text()
    for name in ["proved.stet", "proved_floats.stet", "proved_multi.stet"]:
        command = ["git", "show", f"{EARLIER}:{name}"]
        yield f"{name} at {EARLIER}", subprocess.check_output(command, cwd=PACKAGE, text=True)


def prove(sample, package_name, module, *flags):
    source = sample.replace("import ./multiindex", f"import {package_name}")
    maker = re.search(r"^pub fn (no_\w+)\(\)", source, flags=re.M)[1]
    main = f"import ./{module}\n\nfn main() {{ _ = {module}.{maker}() }}\n"
    with new_project(package_name) as project:
        project.write(f"src/{module}.stet", source)
        project.write("src/main.stet", main)
        project.output_of("stet", "prove", "--fresh", *flags)


# Even the names can change the course of a search, so they differ between the two runs.
for name, sample in samples():
    prove(sample, "you/multiindex", "sample")
    prove(sample, "acme/multiindex", name.split(".")[0], "--thorough")
    print(f"{name} is proved.", flush=True)
