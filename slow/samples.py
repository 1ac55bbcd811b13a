#!/usr/bin/env python3
"""Proves each sample of proofs in a user's project, which has none of this one's saved proofs.

The ordinary search has to be enough, with no cache. A proof that only a thorough one finds may be
lost in a project that's a little different.
"""

import re
import sys
from pathlib import Path

sys.path.insert(0, str(Path(__file__).resolve().parent.parent / "test"))

from user_project import PACKAGE, new_project


def prove(sample, package_name, module, *flags):
    source = sample.read_text().replace("import ./multiindex", f"import {package_name}")
    maker = re.search(r"^pub fn (no_\w+)\(\)", source, flags=re.M)[1]
    main = f"import ./{module}\n\nfn main() {{ _ = {module}.{maker}() }}\n"
    with new_project(package_name) as project:
        project.write(f"src/{module}.stet", source)
        project.write("src/main.stet", main)
        project.output_of("stet", "prove", "--fresh", *flags)


# Even the names can change the course of a search, so they differ between the two runs.
for sample in sorted(PACKAGE.glob("proved*.stet")):
    prove(sample, "you/multiindex", "sample")
    prove(sample, "acme/multiindex", sample.stem, "--thorough")
    print(f"{sample.name} is proved.")
