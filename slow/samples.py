#!/usr/bin/env python3
"""Proves each sample of proofs in a user's project, which has none of this one's saved proofs.

The ordinary search has to be enough, with no cache. A proof that only a thorough one finds may be
lost in a project that's a little different.
"""

import re
import sys
from pathlib import Path

sys.path.insert(0, str(Path(__file__).resolve().parent.parent / "test"))

from user_project import PACKAGE, new_project

for sample in sorted(PACKAGE.glob("proved*.stet")):
    source = sample.read_text().replace("import ./multiindex", "import you/multiindex")
    maker = re.search(r"^pub fn (no_\w+)\(\)", source, flags=re.M)[1]
    with new_project() as project:
        project.write("src/sample.stet", source)
        project.write("src/main.stet", f"import ./sample\n\nfn main() {{ _ = sample.{maker}() }}\n")
        project.output_of("stet", "prove", "--fresh")
        project.output_of("stet", "prove", "--thorough")
    print(f"{sample.name} is proved.")
