#!/usr/bin/env python3
"""Checks that a program that has recorded its saved types has nothing to confirm or give up.

recorded_types/ is the folder saved/ that `stet accept` wrote for this program, with the first
version of the package that could save. Don't write it again: users have one like it.
"""

import shutil

from user_project import PACKAGE, expect, new_project

SAVED = '{"rows":[{"id":2,"record":{"email":"a"}}],"next_id":4}'

PROGRAM = """\
import json { Json }
import you/multiindex { Collection, Saved }

data Account is Json { email: Text }
data NoIndexes {}

fn main() {
  saved = json.READER<Saved<Account>>("{Env.args()[0]}")
  Console.print(json.encode(Collection<Account, NoIndexes>.load(saved, NoIndexes {}).save()))
}
"""

with new_project() as project:
    shutil.copytree(PACKAGE / "test/recorded_types", project.folder / "saved")
    for reader in ["decode", "decode_saved"]:
        project.build(PROGRAM.replace("READER", reader), "--dev")
        expect(project.output_of("tmp/main", SAVED), [SAVED], f"What's read by json.{reader}")
        answer = project.start("stet", "accept").stderr.splitlines()
        expect(answer[0], "The saved types are already recorded.", "`stet accept`")
