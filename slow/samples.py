#!/usr/bin/env python3
"""Proves the sample of proofs in a user's project, which has none of this one's saved proofs."""

import sys
from pathlib import Path

sys.path.insert(0, str(Path(__file__).resolve().parent.parent / "test"))

from user_project import PACKAGE, new_project

with new_project() as project:
    source = (PACKAGE / "proved.stet").read_text()
    project.write("src/sample.stet", source.replace("import ./multiindex", "import you/multiindex"))
    project.write("src/main.stet", "import ./sample\n\nfn main() { _ = sample.no_accounts() }\n")
    project.output_of("stet", "prove", "--thorough")
